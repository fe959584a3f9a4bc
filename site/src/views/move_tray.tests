import test_tabs { BrowserTab, css, wait }
import ../rules/builders { with_one_sitting }
import ../rules/samples { full_and_locked }
import ../rules/sketch { exam_in }
import ./visit { drawn_rows, open_with, saved_exam, seat }

with test_tabs

fn with_move_tool() -> BrowserTab {
  tab = open_with(exam_in([["ab ab", "x. .."], [".. .."]], [2, 3]))
  tab.click("Move")
  tab
}

fn click_each(tab: BrowserTab, labels: [Str]) {
  for label in labels { tab.click(seat(label)) }
}

test "two students swap by clicks or by a drag, and the seating locks" {
  tab = with_move_tool()
  click_each(tab, ["A1", "A3"])
  expect drawn_rows(tab)[0] == "102 C1|201 C2|101 C1|202 C2" and tab.is_checked("Lock the seating")
  tab.drag(seat("A2"), seat("B3"))
  expect drawn_rows(tab) == ["102 C1||101 C1|202 C2", "||201 C2|"]
}

test "a move is refused if it makes neighbors of one class, or the seat is broken" {
  tab = with_move_tool()
  click_each(tab, ["A1", "B3"])
  expect tab.is_visible("That would make 101 and 102 neighbors, and they're classmates.")
  click_each(tab, ["B1"])
  expect tab.is_visible("That seat is broken.") and tab.is_disabled("Undo")
  expect tab.count(css(".seat.held")) == 1
  tab.press("escape")
  expect tab.count(css(".seat.held")) == 0
}

test "a student is carried to another room, and takes their paint along" {
  tab = with_move_tool()
  click_each(tab, ["A1"])
  tab.click("Open Room 2")
  tab.press_in(seat("A4"), "enter")
  expect drawn_rows(tab) == ["|||101 C1"]
  tab.click("Open Room 1")
  expect drawn_rows(tab)[0] == "|201 C2|102 C1|202 C2"
}

test "an unseated student can be given an empty seat, but not someone else's" {
  tab = with_move_tool()
  tab.type("Unseated student to place", "203")
  click_each(tab, ["A1"])
  expect tab.is_visible("Choose an empty seat, or its student would be left with none.")
  click_each(tab, ["B3"])
  expect drawn_rows(tab) == ["101 C1|201 C2|102 C1|202 C2", "||203 C2|"]
}

test "changing tools puts a student back" {
  tab = with_move_tool()
  click_each(tab, ["A1"])
  tab.click("Broken")
  tab.drag(seat("B2"), seat("B3"))
  expect drawn_rows(tab)[0].starts_with("101 C1") and tab.count(css(".seat.broken")) == 3
}

test "a finger that goes on to scroll doesn't put the student down" {
  tab = with_move_tool()
  tab.tap(seat("A1"))
  tab.finger_down(seat("B2"), 20.0, 20.0)
  tab.cancel_touch()
  expect tab.is_disabled("Undo") and tab.count(css(".seat.held")) == 1
  tab.tap(seat("A1"))
  expect tab.count(css(".seat.held")) == 0
}

test "the benches stay still when a student is picked up on a phone" {
  tab = with_move_tool()
  tab.resize(390, 1200)
  before = tab.bounding_box(css(".benches"))
  tab.tap(seat("A1"))
  expect tab.count(css(".seat.held")) == 1 and tab.bounding_box(css(".benches")) == before
}

// 6A01, who has access needs, has lost seat A1.
fn stranded() -> BrowserTab {
  tab = open_with(with_one_sitting(full_and_locked()))
  tab.click("Broken")
  tab.press_in(seat("A1"), "enter")
  tab
}

fn place_unseated(tab: BrowserTab, roll: Str, label: Str) {
  wait(10s)  // Earlier toasts go.
  tab.click("Move")
  tab.type("Unseated student to place", roll)
  tab.press_in(seat(label), "enter")
}

test "the Unseated panel says who has access needs, and the public sheets don't" {
  tab = stranded()
  expect drawn_rows(tab) == ["|7A02 C7|6A03 C6|7A04 C7", "7A01 C7|6A02 C6|7A03 C7|6A04 C6"]
  tab.press_in(seat("B4"), "enter")
  expect tab.texts(css(".unseated li")) == ["C6: 6A01, 6A04"]
  expect tab.texts(css(".unseated .needs b")) == ["With access needs: 6A01."]

  tab.click("Print")
  for sheets in ["Notice board", "Door lists"] {
    tab.click(sheets)
    expect not tab.screen().lower_ascii().contains("access")
  }
}

test "an unseated student with access needs can be given a classmate's seat" {
  tab = stranded()
  place_unseated(tab, "6A01", "A3")
  expect drawn_rows(tab) == ["|7A02 C7|6A01 C6|7A04 C7", "7A01 C7|6A02 C6|7A03 C7|6A04 C6"]
  expect tab.is_visible("Seats have changed for 6A01, 6A03.")
  expect tab.texts(css(".unseated :is(li, .needs)")) == ["C6: 6A03"]
  expect tab.texts(css(".packet b")) == ["5 × Paper 1", "6 × Paper 2"]

  tab.click("Undo")
  expect drawn_rows(tab)[0] == "|7A02 C7|6A03 C6|7A04 C7" and tab.is_checked("Lock the seating")
}

fn check_refused(tab: BrowserTab, roll: Str, label: Str, advice: Str) {
  before = saved_exam(tab)
  place_unseated(tab, roll, label)
  expect saved_exam(tab) == before and tab.has_text(css(".toast"), advice)
}

test "any other move of an unseated student onto a taken seat is refused" {
  tab = stranded()
  check_refused(tab, "6A01", "A2", "a classmate who has no access needs")
  for control in ["Students", "6A02 has access needs", "Seats"] { tab.click(control) }
  check_refused(tab, "6A01", "B2", "a classmate who has no access needs")
  place_unseated(tab, "6A01", "A3")
  check_refused(tab, "6A03", "B4", "Choose an empty seat, or its student would be left with none.")
}

// 201, in A2, has a door mark and an access mark, which both hang over the edge of A1.
fn with_marks() -> BrowserTab {
  var exam = exam_in([["AB c."]], [1, 1, 1])
  exam.set_access("201", true)
  tab = open_with(exam)
  tab.click("Move")
  tab
}

fn click_edge_of_a_mark(tab: BrowserTab) {
  mark = css(each("#seat-0-1 .near-door", "#seat-0-1 .access"))
  tab.point_at(mark, 0.5, tab.bounding_box(mark).height / 2.0)
  tab.pointer_down()
  tab.pointer_up()
}

test "a click on the left edge of a mark picks up its own student, and moves nobody" {
  tab = with_marks()
  click_edge_of_a_mark(tab)
  expect drawn_rows(tab) == ["101 C1|201 C2|301 C3|"]
  expect tab.texts(css(".seat.held b")) == ["201"] and not tab.is_checked("Lock the seating")
}

test "with a student in hand, it puts them on the mark's own seat" {
  tab = with_marks()
  tab.click(seat("A3"))
  click_edge_of_a_mark(tab)
  expect drawn_rows(tab) == ["101 C1|301 C3|201 C2|"]
}
