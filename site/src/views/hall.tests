import test_tabs { BrowserTab, css, open_tab, role }
import ../rules/builders { with_one_sitting }
import ../rules/room { Layout, Room }
import ../rules/sketch { exam_in }
import ./visit { drawn_rows, open_with, saved_picture, seat }

with test_tabs

test "a room is added with the next name, and opens" {
  tab = open_with(with_one_sitting(exam_in([["ab"]], [1, 1])))
  tab.click("Add a room")
  expect tab.value("Room name") == "Room 2"
  tab.type("Rows", "2")
  tab.type("Benches across", "2")
  tab.type("Seats per bench", "3")
  expect tab.is_visible("That's 12 seats.")
  tab.click("Save room")
  expect tab.texts(css(".workbench h2")) == ["Room 2"] and drawn_rows(tab) == ["|||||", "|||||"]
  expect tab.is_visible("None, since nobody here has a paper at this sitting.")
}

test "the form offers the next numbered name and the last room's size, and refuses a blank name" {
  tab = open_tab("/")
  tab.click("Add a room")
  expect tab.value("Room name") == "Room 104" and tab.value("Rows") == "5"
  tab.type("Room name", " ")
  tab.click("Save room")
  expect tab.texts(css("dialog .alert")) == ["Give the room a name."]
  expect tab.count(css(".room-card")) == 5
}

test "a room needs a name of its own and a size that makes sense" {
  tab = open_with(exam_in([["ab"]], [1, 1]))
  tab.click("Add a room")
  tab.type("Room name", " room 1 ")
  tab.click("Save room")
  expect tab.is_visible("There's already a room called room 1.")
  tab.type("Room name", "Lab")
  for rows in ["", "0", "27"] {
    tab.type("Rows", rows)
    tab.click("Save room")
    expect tab.is_visible(role(:dialog))
  }

  tab.click("Cancel")
  expect tab.texts(css(".room-card b")) == ["Room 1"] and tab.is_disabled("Undo")
}

test "a room that's edited keeps its paint, and can have its own spares" {
  tab = open_with(with_one_sitting(exam_in([["ab ab", "ba ba"]], [3, 4])))
  expect tab.texts(css(".packet li > *"))
    == ["5 × Paper 1", "3 seated + 2 spare", "6 × Paper 2", "4 seated + 2 spare"]
  tab.click("Edit room")
  tab.type("Rows", "1")
  tab.type("Spares of each paper", "0")
  tab.click("Save room")
  expect saved_picture(tab) == ["ab ab"]
    and tab.texts(css(".packet b")) == ["2 × Paper 1", "2 × Paper 2"]

  tab.click("Edit room")
  tab.type("Spares of each paper", "")
  tab.click("Save room")
  expect tab.texts(css(".packet b")) == ["4 × Paper 1", "4 × Paper 2"]
}

test "rooms can be duplicated, put in another order and removed" {
  tab = open_with(exam_in([["ab"]], [2, 1]))
  tab.click("More for this room")
  tab.click("Duplicate room")
  expect drawn_rows(tab) == ["102 C1|C2"]

  tab.focus(css(".cards li:nth-of-type(2) button:not(.room-card)"))
  for key in ["space", "up", "space"] { tab.press(key) }
  expect tab.texts(css(".room-card b")) == ["Room 2", "Room 1"]
  expect drawn_rows(tab) == ["101 C1|201 C2"]

  for _ in 0..2 {
    tab.click("More for this room")
    tab.click("Remove room")
  }

  expect tab.is_visible("There are no rooms yet") and tab.is_visible("3 unseated")
}

fn edit_room(tab: BrowserTab, field: Str, value: Str) {
  tab.click("Edit room")
  tab.type(field, value)
  tab.click("Save room")
}

fn check_near_door(tab: BrowserTab, labels: [Str]) {
  expect tab.count(css(".seat .near-door")) == labels.size
  for label in labels { expect tab.name_of(seat(label)).contains("near the door") }
}

test "the teacher's marks near a back door outlast a new row, but not another door" {
  var exam = exam_in([], [])
  _ = exam.add_room(Room("Lab", Layout { rows: 3, benches: 2, bench_size: 2, door: :back_left }))
  tab = open_with(exam)
  tab.click("Near door")
  tab.press_in(seat("A4"), "enter")
  check_near_door(tab, ["A4", "C1", "C2"])

  edit_room(tab, "Rows", "4")
  check_near_door(tab, ["A4", "D1", "D2"])
  expect tab.count(css(".toast")) == 0

  edit_room(tab, css("dialog select"), "Front left")
  check_near_door(tab, ["A1", "A2"])
  expect tab.is_visible("The door has moved, so the marks near the door have started over.")
}
