// How the sheets lie on paper, which takes a real browser.
import test_tabs { BrowserTab, css }
import ../rules/builders { with_one_sitting }
import ../rules/sketch { exam_in }
import ../rules/student { Student }
import ../views/visit { open_with }

with test_tabs

// A4 inside its margins, in pixels.
const page_width = 703
const page_height = 1031.0

// A full sheet of students, of whom only the first has this name.
fn printed(printout: Str, prefix: Str, name: Str) -> BrowserTab {
  var exam = exam_in([List.filled(5, "ab ab ab ab ab")], [0, 0])
  exam.rule.reach = :sideways
  for number in 10..35 {
    given = if number == 10 { name } else { "Asha Rao" }
    expect exam.enroll(Student { roll: "{prefix}{number}", name: given, class: 1 })
  }

  tab = open_with(with_one_sitting(exam))
  tab.resize(page_width, 1000)
  for control in ["Print", printout] { tab.click(control) }
  tab.set_printing(true)
  tab
}

test "one long name doesn't push an attendance sheet off its page" {
  tab = printed("Attendance sheets", "2027/10A/0", "VENKATA SATYANARAYANA MURTHY")
  expect tab.bounding_box(css(".sheet")).height <= page_height
}

test "no roll number or seat is broken across lines, whatever the names are" {
  set_time_limit(120s)

  // What to measure, and how many pixels it has room for with one line of text.
  (printout, target, one_line) =
    each(("Attendance sheets", "thead tr, tbody tr + tr", 30.0), ("Door lists", ".place b", 17.0))
  prefix = each("9B-", "2027/10A/0", "2027-2028/10-0")
  tab = printed(printout, prefix, each("Venkata Satyanarayana ".repeat(4), "W".repeat(60)))
  heights = tab.bounding_boxes(css(target)).map(box => box.height)
  expect heights.size >= 25 and heights.all(height => height <= one_line)
  expect not tab.overflows_horizontally(css("html"))
}
