import test_tabs { BrowserTab, css, wait }
import ../rules/sketch { exam_in, sketch }
import ./visit { drawn_rows, open_with, seat }

with test_tabs

fn locked() -> BrowserTab {
  tab = open_with(exam_in([["ab ab ab"]], [2, 3]))
  tab.click("Lock the seating")
  tab.click("Broken")
  tab
}

test "while the seating is locked, a broken seat moves only its own student" {
  tab = locked()
  tab.click(seat("A1"))
  expect drawn_rows(tab) == ["|201 C2|102 C1|202 C2|101 C1|203 C2"]
  expect tab.is_visible("101 now sits in Room 1, A5.")
  tab.click(seat("A2"))
  expect tab.is_visible("201 has no seat now.")

  // Mending the seat doesn't move 101 a second time, but unlocking does.
  tab.click(seat("A1"))
  tab.reload()
  expect drawn_rows(tab) == ["C1||102 C1|202 C2|101 C1|203 C2"]
  tab.click("Lock the seating")
  expect drawn_rows(tab) == ["101 C1||102 C1|201 C2|C1|202 C2"]
  expect tab.is_visible("Seats have changed for 101, 201–203.")
}

test "the teacher is told when Undo moves someone" {
  tab = locked()
  tab.click(seat("A1"))
  tab.click("Undo")
  expect tab.is_visible("101 now sits in Room 1, A1.")
}

test "repainting a locked seating asks first" {
  tab = locked()
  tab.click("Repaint all rooms for me")
  tab.click("Cancel")
  expect tab.is_checked("Lock the seating") and drawn_rows(tab)[0].starts_with("101")
  tab.click("Repaint all rooms for me")
  tab.click("Repaint")
  expect not tab.is_checked("Lock the seating")
  expect drawn_rows(tab) == ["201 C2|101 C1|202 C2|102 C1|203 C2|"]
}

test "regrouping a room's seats into longer benches moves nobody" {
  tab = locked()
  tab.click("Move")
  for label in ["A3", "A5"] { tab.press_in(seat(label), "enter") }
  before = drawn_rows(tab)
  expect before == ["101 C1|201 C2|C1|202 C2|102 C1|203 C2"]
  wait(10s)

  tab.click("Edit room")
  tab.type("Benches across", "2")
  tab.type("Seats per bench", "3")
  tab.click("Save room")
  expect tab.count(css(".bench")) == 2
  expect drawn_rows(tab) == before and tab.count(css(".toast")) == 0
}

test "a student stays put in a locked exam that was edited by hand" {
  var exam = exam_in([["ab ab ab"]], [2, 3])
  exam.lock()
  exam.put_room(sketch(["xb ab ab"]))
  tab = open_with(exam)
  expect drawn_rows(tab) == ["|201 C2|102 C1|202 C2|101 C1|203 C2"]
  tab.click("Broken")
  tab.click(seat("A1"))
  expect drawn_rows(tab) == ["C1|201 C2|102 C1|202 C2|101 C1|203 C2"]
}
