import json
import test_tabs { BrowserTab, css }
import ../rules/builders { sit }
import ../rules/class_list { read_class_list }
import ../rules/enrolling { with_enrolled }
import ../rules/exam { Exam }
import ../rules/samples { exam_week, two_rooms }
import ../rules/sketch { exam_in }
import ./scheduling { add_paper, add_sitting, fill_in, open_date_sheet, papers }
import ./visit { open_with, saved_exam }

with test_tabs

fn edit_paper(tab: BrowserTab, name: Str) {
  for control in ["More for {name}, Mar 10, 2027", "Edit paper"] { tab.click(control) }
}

fn check_refused(tab: BrowserTab, why: Str) {
  expect tab.texts(css("dialog .alert")) == [why]
  tab.click("Cancel")
  expect saved_exam(tab) == exam_week() and tab.is_disabled("Undo")
}

test "a sitting refuses a second paper for anyone, a stranger and a repeated name" {
  tab = open_date_sheet()
  edit_paper(tab, "Accountancy")
  fill_in(tab, ["Class 9"])
  check_refused(tab, "Class 9 already writes Hindi at this sitting.")
  edit_paper(tab, "Accountancy")
  fill_in(tab, [], rolls: "9A02")
  check_refused(tab, "Already named for Sanskrit at this sitting: 9A02.")
  edit_paper(tab, "Sanskrit")
  fill_in(tab, [], rolls: "9A02, 9A05, 9A77")
  check_refused(tab, "Not enrolled: 9A77.")
  add_paper(tab, "Mar 10, 2027", "hindi", [])
  check_refused(
    tab,
    "This sitting already has a paper called Hindi. Try adding the class to the name, as in “Class 9 Mathematics”.",
  )
  add_paper(tab, "Mar 10, 2027", "Art", [], rolls: "Asha")
  check_refused(tab, "Line 1 of the roll numbers: “Asha” isn't a roll number such as 1042 or 9A07.")

  add_paper(tab, "Mar 8, 2027", "Hindi", ["11 Commerce"])
  expect tab.texts(css(".off"))[0] == "Everyone has a paper."
  tab.click("Seats")
  expect tab.count(css(".clashes, .toast")) == 0
}

test "a repeated name is refused with a suggestion, which then makes no clash" {
  tab = open_with(two_rooms())
  tab.click("Date sheet")
  add_sitting(tab, "2027-03-08")
  add_paper(tab, "Mar 8, 2027", "Mathematics", ["Class 10"])
  add_paper(tab, "Mar 8, 2027", "mathematics", ["Class 9"])
  expect tab.has_text(
    css("dialog .alert"),
    "adding the class to the name, as in “Class 9 Mathematics”",
  )

  tab.type("Paper name", "Class 9 Mathematics")
  tab.click("Save paper")
  expect papers(tab) == "Mathematics|4 students|Class 10|Class 9 Mathematics|4 students|Class 9"
  tab.click("Seats")
  expect tab.count(css(".clashes, .unseated")) == 0
}

test "a paper is edited from what it has now, and removed, with Undo" {
  tab = open_date_sheet()
  edit_paper(tab, "Sanskrit")
  expect tab.value("Paper name") == "Sanskrit" and tab.value("Named roll numbers") == "9A02, 9A05"
  fill_in(tab, [], rolls: "9a01-03")
  edit_paper(tab, "Hindi")
  tab.type("Paper name", " Hindi B ")
  tab.click("Save paper")
  for control in ["More for Accountancy, Mar 10, 2027", "Remove paper"] { tab.click(control) }
  expect papers(tab).ends_with("|Hindi B|2 students|Class 9|Sanskrit|3 students|9A01–9A03")
  expect tab.texts(css(".off"))[1] == "No paper: 5 of 11 Science, 2 of 11 Commerce."

  for _ in 0..3 { tab.click("Undo") }
  expect saved_exam(tab) == exam_week()
}

test "a paper is checked against what another tab has done while its form was open" {
  tab = open_date_sheet()
  edit_paper(tab, "Accountancy")
  var meanwhile = exam_week()
  meanwhile.remove_class(3)
  tab.store(:unsent, "exam", json.encode(meanwhile))
  tab.click("Save paper")
  expect tab.is_visible("One of those classes has been removed, so take it off.")
  expect saved_exam(tab) == meanwhile
}

test "a class that's typed and not chosen isn't dropped in silence" {
  tab = open_date_sheet()
  edit_paper(tab, "Sanskrit")
  tab.type("Whole classes", "11 Science")
  tab.press("tab")
  tab.click("Save paper")
  check_refused(tab, "Choose “11 Science” from the list of classes, or clear it.")
}

// Its roll numbers run from 9-1 to 9-20.
fn hyphenated() -> Exam {
  var exam = with_enrolled(exam_in([], [0]), 1, read_class_list("1-20", "9-", Map()).entries)
  sit(edit exam, 8, [])
  exam
}

fn after_naming(rolls: Str) -> BrowserTab {
  tab = open_with(hyphenated())
  tab.click("Date sheet")
  add_paper(tab, "Mar 8, 2027", "Sanskrit", [], rolls: rolls)
  tab
}

test "an enrolled roll number that looks like a range is one student, with a name beside it too" {
  tab = after_naming("9-13{each(", ", "\t", " ")}Asha Rao")
  expect papers(tab) == "Sanskrit|1 student|9-13"
}

test "a range of such roll numbers is still a range" {
  expect papers(after_naming("9-12-9-14")) == "Sanskrit|3 students|9-12–9-14"
}

test "a line that can't be read is pointed out, and nothing changes" {
  tab = after_naming("9-2, Tanvi\n9-30, Asha Rao")
  expect tab.texts(css("dialog .alert")) == [
    "Line 2 of the roll numbers: “9-30” isn't enrolled. If it's a range, put it on a line with no name.",
  ]
  expect saved_exam(tab) == hyphenated()
}
