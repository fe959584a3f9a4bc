import test_tabs { BrowserTab, css, open_tab }
import ../rules/builders { sit, with_one_sitting }
import ../rules/samples { full_and_locked }
import ../rules/sketch { exam_in }
import ../rules/student { Student }
import ../state/screen { Step }
import ./scheduling { add_sitting }
import ./visit { open_with, saved_exam }

with test_tabs

// 104 has access needs, 203 is unseated, and nobody sits in room 3.
fn printing() -> BrowserTab {
  var exam = exam_in([["ab Ab", "xa .."], ["ac"], ["c."]], [3, 3, 1])
  expect exam.enroll(Student { roll: "104", name: "Asha Rao", class: 1, needs_access: true })
  tab = open_with(with_one_sitting(exam))
  tab.click("Print")
  tab
}

// The rows of these tables, with their cells joined by bars.
fn rows(tab: BrowserTab, tables: Str, width: Size) -> List<Text> {
  tab.texts(css("{tables} tbody tr > *")).chunks(width).map(cells => cells.join("|"))
}

test "each room that's in use has a door list, with its rolls, its map and its names" {
  tab = printing()
  expect tab.texts(css(".sheet h2")) == ["Room 1", "Room 2"]
  expect rows(tab, ".summary", 3)
    == ["Class 1|101–102, 104|3", "Class 2|201–202|2", "Class 1|103|1", "Class 3|301|1"]

  tab.type("Rooms to print", "Room 1")
  expect tab.texts(css(".place b")) == ["101", "201", "104", "202", "×", "102", "–", "–"]
  expect tab.texts(css(".names li b")).join(" ") == "101 A1 102 B2 104 A3 201 A2 202 A4"
  expect tab.is_visible("Asha Rao") and not tab.screen().lower_ascii().contains("access")
}

test "each paper in a room has its own attendance sheet" {
  tab = printing()
  tab.click("Attendance sheets")
  tab.type("Rooms to print", "Room 1")
  expect rows(tab, ".attendance", 5)
    == ["101||A1||", "102||B2||", "104|Asha Rao (access needs)|A3||", "201||A2||", "202||A4||"]
  tab.type("Rooms to print", "All rooms")
  expect tab.texts(css(".sheet h2"))
    == ["Room 1: Paper 1", "Room 1: Paper 2", "Room 2: Paper 1", "Room 2: Paper 3"]
  expect tab.texts(css(".sheet dl > :first-child dd")) == ["3", "2", "1", "1"]
}

test "a long attendance list goes on to a second sheet" {
  var exam = exam_in([List.filled(14, "ab ab")], [27])
  exam.rule.reach = :sideways
  tab = open_with(with_one_sitting(exam))
  tab.click("Print")
  tab.click("Attendance sheets")
  expect tab.texts(css(".when b")) == ["Attendance sheet 1 of 2", "Attendance sheet 2 of 2"]
  expect tab.texts(css(".sheet + .sheet tbody th")) == ["126", "127"]
  expect tab.texts(css(".sheet dl > :first-child dd")) == ["25", "2"]
}

test "the counts are the seated students and the chosen spares" {
  tab = printing()
  tab.click("Question paper counts")
  for spares in ["5", "-1"] {
    tab.type("Spares of each paper, per room", spares)
    tab.press("enter")
  }

  expect tab.texts(css(".packets tbody tr > *")).join("|")
    == "Room 1|Paper 1|3|5|8|Paper 2|2|5|7|Room 2|Paper 1|1|5|6|Paper 3|1|5|6"
  expect rows(tab, ".totals", 4) == ["Paper 1|4|10|14", "Paper 2|2|5|7", "Paper 3|1|5|6"]
  expect tab.texts(css(".sheet h3"))
    == ["All rooms together: 27 copies", "This leaves out 1 student who has no seat."]
}

test "a room's own spares are printed in place of the usual number, even if they're 0" {
  tab = printing()
  tab.click("Seats")
  tab.click("Edit room")
  tab.type("Spares of each paper", "0")
  tab.click("Save room")
  tab.click("Print")
  tab.click("Question paper counts")
  expect tab.texts(css(".packets tbody tr > *")).join("|")
    == "Room 1|Paper 1|3|0|3|Paper 2|2|0|2|Room 2|Paper 1|1|2|3|Paper 3|1|2|3"
  expect rows(tab, ".totals", 4) == ["Paper 1|4|2|6", "Paper 2|2|0|2", "Paper 3|1|2|3"]
}

test "the notice board has every roll number, seated or not" {
  tab = printing()
  tab.click("Notice board")
  expect rows(tab, ".directions", 2) == [
    "101–102, 104|Room 1",
    "103|Room 2",
    "201–202|Room 1",
    "203|Unseated: ask at the office",
    "301|Room 2",
  ]
}

test "the heading is printed on the sheets" {
  tab = printing()
  tab.click("Date sheet")
  for control in ["More for Mar 8, 2027", "Remove sitting"] { tab.click(control) }
  add_sitting(tab, "2027-03-09", hours: "10 am")
  tab.click("Print")
  for (field, text) in [("School", "Model School"), ("Exam", "Unit Test")] { tab.type(field, text) }

  tab.type("Rooms to print", "Room 2")
  expect tab.texts(css(".sheet header div > *"))
    == ["Model School", "Unit Test", "Door list", "Mar 9, 2027, 10 am"]
  tab.click("Undo")
  expect tab.value("Exam") == "" and tab.value("School") == "Model School"
}

test "a sheet for the whole exam has a lone sitting's date and time, or the first and last dates" {
  // There's no 0 March, so that's an undated sitting.
  cases: List<(List<Int>, Text)> = [
    ([], ""),
    ([8], "Mar 8, 2027, 10 am"),
    ([0], "10 am"),
    ([12, 0, 8, 10], "Mar 8, 2027 to Mar 12, 2027"),
    ([8, 8, 0], "Mar 8, 2027"),
    ([0, 0], ""),
  ]

  (days, heading) = each(cases)
  var exam = exam_in([["ab"]], [1, 1])
  for day in days { sit(edit exam, day, [], hours: "10 am") }
  tab = open_with(exam)
  tab.click("Print")
  for sheets in ["Door lists", "Notice board"] {
    tab.click(sheets)
    expect tab.texts(css(".when span")).join("") == heading
  }
}

test "printing locks the seating, and puts only the sheets on paper" {
  tab = printing()
  expect tab.has_text(css(".alert"), "1 student has no seat yet.")
  tab.click("Print these sheets")
  tab.set_printing(true)
  expect tab.is_visible("Asha Rao")
  expect not tab.is_visible("Print these sheets") and not tab.is_visible("Undo")
  tab.set_printing(false)
  tab.click("Back to the seats")
  expect tab.is_checked("Lock the seating")
}

test "there's nothing to print while nobody is seated" {
  tab = open_with(exam_in([[".."]], [1]))
  tab.click("Print")
  expect tab.is_disabled("Print these sheets") and tab.count(css(".sheet")) == 0
}

test "the teacher is told if Undo takes back the lock that printing set" {
  tab = printing()
  tab.click("Print these sheets")
  tab.click("Undo")
  expect tab.has_text(css(".toasts"), "The seating is no longer locked")
}

test "the browser's own Print command locks the seating, on every screen" {
  tab = printing()
  tab.click(each(Step.all).label)
  tab.set_printing(true)
  expect saved_exam(tab).is_locked
}

test "what's being typed in the heading outlasts a reload" {
  tab = printing()
  tab.type("School", "Model School")
  tab.reload()
  expect saved_exam(tab).heading.school == "Model School"
}

test "whichever field is being typed in, closing the tab or reloading it loses nothing" {
  tab = printing()
  tab.click("Question paper counts")
  fields = [
    ("School", "Model School"),
    ("Exam", "Unit Test"),
    ("Spares of each paper, per room", "7"),
  ]
  expect tab.count(css(".controls input:not([type=radio])")) == fields.size

  (field, text) = each(fields)
  tab.type(field, text)
  if each(false, true) { tab.close() } else { tab.reload() }
  later = open_tab("/")
  for control in ["Print", "Question paper counts"] { later.click(control) }
  expect later.value(field) == text
}

test "the browser's Print, on Seats, prints just the door list" {
  tab = open_with(full_and_locked())
  tab.set_printing(true)
  expect tab.texts(css(".sheet :is(.when b, h2)")) == ["Door list", "Room 1"]
  expect not tab.is_visible("Checkered") and not tab.screen().lower_ascii().contains("access")
  tab.set_printing(false)
  expect tab.is_visible("Checkered") and tab.count(css(".sheet")) == 0
}

// All that the browser's Print would put on paper.
fn on_paper(tab: BrowserTab) -> Text {
  tab.set_printing(true)
  text = tab.texts(css("body")).join(" ")
  tab.set_printing(false)
  text
}

test "the browser's Print gives just the sheets last chosen, whatever is open" {
  set_time_limit(120s)
  tab = printing()
  sheets = each("Door lists", "Attendance sheets", "Question paper counts", "Notice board")
  tab.type("Rooms to print", "Room 2")
  tab.click(sheets)
  previewed = tab.texts(css(".sheet")).join(" ")

  ways: List<List<Text>> = [
    ["Students"],
    ["Add students to Class 1"],
    ["Seats"],
    ["Edit room"],
    ["Repaint all rooms for me"],
    ["Print", "File", "New exam from nothing"],
    ["File"],
  ]

  for controls in ways {
    for control in controls { tab.click(control) }
    expect on_paper(tab) == previewed
    tab.press("escape")
  }
}

test "with nobody seated, the browser's Print only says so, on every screen" {
  tab = open_with(exam_in([[".."]], [1]))
  tab.click(each(Step.all).label)
  expect on_paper(tab) == "There's nothing to print until some students have seats."
}

test "the room that was chosen isn't mistaken for a later one, or for another exam's" {
  tab = open_with(exam_in([["ab"], ["ab"]], [2, 2]))
  tab.click("Print")
  tab.type("Rooms to print", "Room 2")
  ways: List<List<Text>> = [
    ["Open Room 2", "More for this room", "Remove room", "More for this room", "Duplicate room"],
    ["File", "Load the example school", "Replace"],
  ]

  tab.click("Seats")
  for control in each(ways) { tab.click(control) }
  tab.click("Print")
  expect tab.count(css(".sheet")) == saved_exam(tab).rooms.size
}
