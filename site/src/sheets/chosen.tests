// The sheets that are for a sitting, with answers that were worked out by hand.
import test_tabs { BrowserTab, css }
import ../rules/builders { sit }
import ../rules/exam { Exam }
import ../rules/samples { exam_week }
import ../rules/sitting { Draft }
import ../rules/sketch { exam_in }
import ../rules/student { Student }
import ../views/scheduling { add_sitting, change_date }
import ../views/visit { open_with, saved_exam }

with test_tabs

fn printing(exam: Exam, sheets: Str) -> BrowserTab {
  tab = open_with(exam)
  for control in ["Print", sheets] { tab.click(control) }
  tab
}

// Each sheet's title, its sitting and its roll numbers.
fn attendance(tab: BrowserTab) -> List<Text> {
  List.filled_by(tab.count(css(".sheet")), at => {
    tab.texts(css(".sheet:nth-of-type({at + 1}) :is(.running-title > *, tbody th)")).join("|")
  })
}

fn eighth(title: Str = "Mar 8, 2027") -> List<Text> {
  [
    "Room 1: Mathematics|{title}|9A01|9A02|9A03|9A04",
    "Room 1: Physics|{title}|11A01|11A02|11A03|11A04",
    "Room 2: Mathematics|{title}|9A05",
    "Room 2: Physics|{title}|11A05",
  ]
}

const tenth: List<Text> = [
  "Room 1: Hindi|Mar 10, 2027|9A01|9A03|9A04",
  "Room 1: Sanskrit|Mar 10, 2027|9A02",
  "Room 2: Sanskrit|Mar 10, 2027|9A05",
  "Room 2: Accountancy|Mar 10, 2027|11B01|11B02",
]

// 11B01 has no seat after English is added, and nor has 11B02 after Art is.
fn with_english() -> Exam {
  var exam = exam_week()
  sit(edit exam, 12, [Draft { name: "English", classes: [2, 3] }])
  exam.lock()
  exam
}

fn with_art() -> Exam {
  var exam = with_english()
  sit(edit exam, 13, [Draft { name: "Art", rolls: ["9A01", "11B02"] }])
  exam
}

test "attendance sheets are for all the sittings in order, or for the chosen one" {
  tab = printing(exam_week(), "Attendance sheets")
  expect attendance(tab) == eighth() + tenth
  tab.click("Date sheet")
  change_date(tab, "Mar 8, 2027", "2027-03-11")
  tab.click("Print")
  expect attendance(tab) == tenth + eighth(title: "Mar 11, 2027")
  tab.type("Sittings to print", "Mar 10, 2027")
  expect attendance(tab) == tenth
}

test "door lists have everyone, by class, whichever sitting is chosen" {
  tab = printing(exam_week(), "Attendance sheets")
  tab.type("Sittings to print", "Mar 8, 2027")
  tab.click("Door lists")
  expect tab.count(css(".names li")) == 12
  expect tab.texts(css(".names h3"))
    == ["Class 9", "11 Science", "Class 9", "11 Science", "11 Commerce"]
  expect tab.texts(css(".when span")) == ["Mar 8, 2027 to Mar 10, 2027"; 2]
}

test "classes that share a paper are on one attendance sheet" {
  tab = printing(with_english(), "Attendance sheets")
  tab.type("Sittings to print", "Mar 12, 2027")
  tab.type("Rooms to print", "Room 2")
  expect attendance(tab) == ["Room 2: English|Mar 12, 2027|11A05|11B02"]
}

test "a room where nobody writes has no attendance sheet" {
  tab = printing(with_art(), "Attendance sheets")
  tab.type("Sittings to print", "Mar 13, 2027")
  expect attendance(tab) == ["Room 1: Art|Mar 13, 2027|9A01"]
  tab.type("Rooms to print", "Room 2")
  expect tab.has_text(css(".preview"), "There are no attendance sheets")
  expect tab.is_disabled("Print these sheets")
}

// The chosen sitting's counts for each room, and then its total and any note.
fn counts(tab: BrowserTab, sitting: Str) -> Text {
  tab.type("Sittings to print", sitting)
  tab.texts(css(".sheet :is(.packets tbody :is(th, td:not(.count), b), h3)")).join("|")
}

test "each sitting has its own counts and total" {
  tab = printing(exam_week(), "Question paper counts")
  expect tab.texts(css(".running-title p")) == ["Mar 8, 2027", "Mar 10, 2027"]
  expect counts(tab, "Mar 8, 2027")
    == "Room 1|Mathematics|6|Physics|6|Room 2|Mathematics|3|Physics|3|All rooms together: 18 copies"
  expect counts(tab, "Mar 10, 2027")
    == "Room 1|Hindi|5|Sanskrit|3|Room 2|Sanskrit|3|Accountancy|4|All rooms together: 15 copies"
}

test "a shared paper has its spares once, and only an unseated student who writes is noted" {
  tab = printing(with_english(), "Question paper counts")
  note = "This leaves out 1 student who has no seat."
  expect counts(tab, "Mar 12, 2027")
    == "Room 1|English|6|Room 2|English|4|All rooms together: 10 copies|{note}"
  expect counts(tab, "Mar 10, 2027").ends_with(note)
  expect counts(tab, "Mar 8, 2027").ends_with("18 copies")
  expect counts(printing(with_art(), "Question paper counts"), "Mar 13, 2027")
    == "Room 1|Art|3|All rooms together: 3 copies|{note}"
}

test "a corrected roll number is still named for its paper, and one that's enrolled again isn't" {
  var exam = exam_week()
  expect exam.amend("9A02", Student { roll: "9A12", class: 1 })
  exam.withdraw("9A05")
  expect exam.enroll(Student { roll: "9A05", class: 1 })
  tab = printing(exam, "Attendance sheets")
  tab.type("Sittings to print", "Mar 10, 2027")
  sheets = tab.texts(css(".sheet :is(h2, tbody .whole)")).join("|")
  expect sheets.contains("Room 1: Sanskrit|9A12|B2|Room 2: Hindi|9A05|A3|Room 2: Accountancy|")

  for control in ["Seats", "Open Room 2"] { tab.click(control) }
  expect tab.texts(css(".packet b")) == ["3 × Mathematics", "3 × Physics"]
  tab.type("Sitting to count for", "Mar 10, 2027")
  expect tab.texts(css(".packet b")) == ["3 × Hindi", "4 × Accountancy"]
  tab.click("Open Room 1")
  expect tab.texts(css(".packet b")) == ["5 × Hindi", "3 × Sanskrit"]
}

test "only the sheets that are for a sitting need a date sheet" {
  (sheets, is_needed) = each(
    ("Attendance sheets", true),
    ("Question paper counts", true),
    ("Door lists", false),
    ("Notice board", false),
  )
  tab = printing(exam_in([["ab"]], [1, 1]), sheets)
  expect tab.has_text(css(".preview"), "A date sheet is needed") == is_needed
  expect tab.is_disabled("Print these sheets") == is_needed
  expect tab.count(css(".sheet")) == Int(not is_needed)

  // Printing only locks the seating if there's a sheet to print.
  tab.set_printing(true)
  expect saved_exam(tab).is_locked != is_needed
}

test "the sitting that was chosen isn't mistaken for a later one, or for another exam's" {
  tab = printing(exam_week(), "Attendance sheets")
  tab.type("Sittings to print", "Mar 10, 2027")
  tab.click("Date sheet")
  if each(true, false) {
    for control in ["More for Mar 10, 2027", "Remove sitting"] { tab.click(control) }
    add_sitting(tab, "2027-03-20")
  } else {
    for control in ["File", "Load the example school", "Replace"] { tab.click(control) }
  }

  tab.click("Print")
  expect tab.value("Sittings to print") == ""
}
