// Rooms that are upstairs, by the page's own controls.
import json
import test_tabs { BrowserTab, css, open_tab }
import ../rules/builders { blank_hall, with_grades, with_one_sitting, with_upstairs }
import ../rules/exam { Exam }
import ../rules/samples { two_rooms }
import ../rules/sketch { exam_in }
import ./visit { open_file, open_with, saved_exam, seat }

with test_tabs

fn switch_floor(tab: BrowserTab, room: Str) {
  for control in ["Open {room}", "Edit room", "Upstairs", "Save room"] { tab.click(control) }
}

fn listed_upstairs(tab: BrowserTab) -> List<Text> { tab.texts(css(".room-card:has(.badge) b")) }

test "a room is marked as upstairs in its form, and the list of rooms shows it, with Undo" {
  tab = open_with(two_rooms())
  expect listed_upstairs(tab).is_empty()
  switch_floor(tab, "Room 1")
  expect listed_upstairs(tab) == ["Room 1"] and tab.texts(css(".room-card .badge")) == ["Upstairs"]
  expect saved_exam(tab) == with_upstairs(two_rooms(), [1])
  tab.click("Undo")
  expect listed_upstairs(tab).is_empty() and saved_exam(tab) == two_rooms()
}

test "it stays upstairs after a resize, a reload, in a copy, and in a new exam in these rooms" {
  tab = open_with(two_rooms())
  switch_floor(tab, "Room 1")
  tab.click("Edit room")
  expect tab.is_checked("Upstairs")
  tab.type("Rows", "2")
  tab.click("Save room")
  tab.reload()
  expect listed_upstairs(tab) == ["Room 1"]

  for control in ["File", "Save a copy"] { tab.click(control) }
  other = open_tab("/", browser: "office")
  open_file(other, tab.downloads()[0].body)
  expect listed_upstairs(other) == ["Room 1"]

  for control in ["File", "New exam in these rooms", "Replace", "Seats"] { tab.click(control) }
  expect listed_upstairs(tab) == ["Room 1"] and saved_exam(tab).students.is_empty()
}

test "its duplicate is upstairs, and a new room isn't, even after one that is" {
  tab = open_with(with_upstairs(two_rooms(), [1]))
  for control in ["More for this room", "Duplicate room", "Add a room"] { tab.click(control) }
  expect not tab.is_checked("Upstairs")
  for control in ["Save room", "Add a room", "Upstairs", "Save room"] { tab.click(control) }
  expect listed_upstairs(tab) == ["Room 1", "Room 3", "Room 5"]
}

// The roll numbers that each of the two rooms shows.
fn seated(tab: BrowserTab) -> List<Text> {
  var rooms = List<Text>()
  for room in ["Room 1", "Room 2"] {
    tab.click("Open {room}")
    rooms.push(tab.texts(css(".seat b")).join(" "))
  }

  rooms
}

test "a student with access needs comes downstairs, and goes back on Undo or unticking" {
  tab = open_with(two_rooms())
  at_first = seated(tab)
  expect at_first == ["9A03 10A01 9A01 10A02", "9A02 10A03 9A04 10A04"]
  switch_floor(tab, "Room 1")
  expect seated(tab) == ["9A01 10A01 9A02 10A02", "9A03 10A03 9A04 10A04"]
  expect tab.count(css(".upstairs, .far")) == 0

  if each(true, false) { tab.click("Undo") } else { switch_floor(tab, "Room 1") }
  expect seated(tab) == at_first and saved_exam(tab) == two_rooms()
  switch_floor(tab, "Room 2")
  expect seated(tab) == at_first and tab.count(css(".upstairs, .far")) == 0
}

test "when the seats near the door downstairs run out, the next closest there is used" {
  var exam = with_upstairs(two_rooms(), [1])
  for roll in ["9A02", "10A04"] { exam.set_access(roll, true) }
  tab = open_with(exam)
  expect seated(tab) == ["9A01 10A01 9A04 10A02", "9A02 10A04 9A03 10A03"]
  expect tab.texts(css(".far :is(h3, li)"))
    == ["1 with access needs, not near a door", "9A03 is in Room 2, A3"]
  expect tab.count(css(".upstairs")) == 0
}

fn pointed_out(tab: BrowserTab) -> List<Text> { tab.texts(css(":is(.upstairs, .far) :is(h3, li)")) }

test "Move can put them upstairs, and the panel then says so, once" {
  tab = open_with(with_upstairs(two_rooms(), [1]))
  for control in ["Move", "Open Room 2"] { tab.click(control) }
  tab.press_in(seat("A1"), "enter")
  tab.click("Open Room 1")
  tab.press_in(seat("A1"), "enter")
  expect seated(tab) == ["9A03 10A01 9A02 10A02", "9A01 10A03 9A04 10A04"]
  expect pointed_out(tab) == ["1 with access needs, upstairs", "9A03 is upstairs, in Room 1, A1"]
  tab.click("9A03")
  expect tab.texts(css(".workbench h2")) == ["Room 1"]
}

test "ticking the box in a locked seating moves nobody, and points out who's upstairs" {
  var exam = two_rooms()
  exam.lock()
  tab = open_with(exam)
  switch_floor(tab, "Room 1")
  expect seated(tab) == ["9A03 10A01 9A01 10A02", "9A02 10A03 9A04 10A04"]
  expect pointed_out(tab) == ["1 with access needs, upstairs", "9A03 is upstairs, in Room 1, A1"]
  expect tab.has_text(css(".upstairs p"), "use Move")
}

test "one whose class has no seat left downstairs sits upstairs, and is pointed out" {
  var exam = with_upstairs(exam_in([["Ab ab"], ["ba"]], [3]), [1])
  for roll in ["102", "103"] { exam.set_access(roll, true) }
  expect pointed_out(open_with(exam)) == [
    "1 with access needs, upstairs",
    "103 is upstairs, in Room 1, A1",
    "1 with access needs, not near a door",
    "102 is in Room 2, A2",
  ]
}

test "a mark near the door is kept upstairs, and says that it doesn't count there" {
  tab = open_with(two_rooms())
  switch_floor(tab, "Room 1")
  expect tab.name_of(seat("A2")) == "A2: 10A01, Class 10, door mark, which doesn't count upstairs"
  expect tab.count(css(".seat .near-door.unused")) == 2
  switch_floor(tab, "Room 1")
  expect tab.name_of(seat("A2")) == "A2: 10A01, Class 10, near the door"
  expect tab.count(css(".seat .near-door:not(.unused)")) == 2
}

test "Repaint seats everyone, and gives those with access needs the door downstairs" {
  var exam = with_grades(blank_hall(3), [24, 24, 24, 24], from: 6)
  for roll in ["7A05", "9A20"] { exam.set_access(roll, true) }
  tab = open_with(with_upstairs(exam, [2, 3]))
  tab.click("Repaint all rooms for me")
  expect tab.texts(css(".headline")) == ["96 of 96 students seated"]
  expect tab.count(css(".clashes, .upstairs, .far")) == 0
  expect tab.texts(css(".workbench h2")) == ["Room 1"]
  expect tab.texts(css("#seat-0-0 b, #seat-0-1 b")).sorted() == ["7A05", "9A20"]
}

// The text of each kind of sheet, and of the export.
fn printed(exam: Exam, browser: Str) -> List<Text> {
  tab = open_tab("/", browser: browser)
  tab.store(:unsent, "exam", json.encode(exam))
  for control in ["File", "Export the seating as CSV", "Print"] { tab.click(control) }
  var texts: List<Text> = [tab.downloads()[0].text()]
  for kind in ["Door lists", "Notice board", "Attendance sheets", "Question paper counts"] {
    tab.click(kind)
    expect tab.count(css(".sheet")) > 0
    texts.append(tab.texts(css(".sheet")))
  }

  texts
}

test "the sheets and the export don't mention floors" {
  var exam = with_one_sitting(two_rooms())
  exam.lock()
  expect printed(with_upstairs(exam, [1]), "one") == printed(exam, "other")
}
