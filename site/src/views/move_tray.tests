import test_tabs { BrowserTab, css }
import ../rules/sketch { exam_in }
import ./visit { drawn_rows, open_with, seat }

with test_tabs

fn with_move_tool() -> BrowserTab {
  tab = open_with(exam_in([["ab ab", "x. .."], [".. .."]], [2, 3]))
  tab.click("Move")
  tab
}

fn click_each(tab: BrowserTab, labels: [Str]) {
  for label in labels { tab.click(seat(label)) }
}

test "two students swap by clicks or by a drag, and the seating locks" {
  tab = with_move_tool()
  click_each(tab, ["A1", "A3"])
  expect drawn_rows(tab)[0] == "102 P1|201 P2|101 P1|202 P2" and tab.is_checked("Lock the seating")
  tab.drag(seat("A2"), seat("B3"))
  expect drawn_rows(tab) == ["102 P1||101 P1|202 P2", "||201 P2|"]
}

test "a move is refused if it makes neighbors of one paper, or the seat is broken" {
  tab = with_move_tool()
  click_each(tab, ["A1", "B3"])
  expect tab.is_visible("That would make 101 and 102 neighbors, and they write the same paper.")
  click_each(tab, ["B1"])
  expect tab.is_visible("That seat is broken.") and tab.is_disabled("Undo")
  expect tab.count(css(".seat.held")) == 1
  tab.press("escape")
  expect tab.count(css(".seat.held")) == 0
}

test "a student is carried to another room, and takes their paint along" {
  tab = with_move_tool()
  click_each(tab, ["A1"])
  tab.click("Open Room 2")
  tab.press_in(seat("A4"), "enter")
  expect drawn_rows(tab) == ["|||101 P1"]
  tab.click("Open Room 1")
  expect drawn_rows(tab)[0] == "|201 P2|102 P1|202 P2"
}

test "an unseated student can be given an empty seat, but not someone else's" {
  tab = with_move_tool()
  tab.type("Unseated student to place", "203")
  click_each(tab, ["A1"])
  expect tab.is_visible("Choose an empty seat, or its student would be left with none.")
  click_each(tab, ["B3"])
  expect drawn_rows(tab) == ["101 P1|201 P2|102 P1|202 P2", "||203 P2|"]
}

test "changing tools puts a student back" {
  tab = with_move_tool()
  click_each(tab, ["A1"])
  tab.click("Broken")
  tab.drag(seat("B2"), seat("B3"))
  expect drawn_rows(tab)[0].starts_with("101 P1") and tab.count(css(".seat.broken")) == 3
}

test "a finger that goes on to scroll doesn't put the student down" {
  tab = with_move_tool()
  tab.tap(seat("A1"))
  tab.finger_down(seat("B2"), 20.0, 20.0)
  tab.cancel_touch()
  expect tab.is_disabled("Undo") and tab.count(css(".seat.held")) == 1
  tab.tap(seat("A1"))
  expect tab.count(css(".seat.held")) == 0
}

test "the benches stay still when a student is picked up on a phone" {
  tab = with_move_tool()
  tab.resize(390, 1200)
  before = tab.bounding_box(css(".benches"))
  tab.tap(seat("A1"))
  expect tab.count(css(".seat.held")) == 1 and tab.bounding_box(css(".benches")) == before
}
