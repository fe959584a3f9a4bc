import test_tabs { BrowserTab, css, open_tab }
import ../rules/exam { Exam }
import ../rules/sketch { exam_in }
import ../state/painting { Tool }
import ./visit { drawn_rows, open_with, saved_exam, saved_picture, seat }

with test_tabs

const unpainted: List<Text> = [".. ..", ".. ..", ".. .."]

fn blank_room() -> BrowserTab { open_with(exam_in([unpainted], [3, 2, 1])) }

fn hold_from(tab: BrowserTab, from: Str, to: Str) {
  tab.hover(seat(from))
  tab.pointer_down()
  tab.hover(seat(to))
}

test "a drag shows its roll numbers at once, and is saved as one step when it ends" {
  tab = blank_room()
  hold_from(tab, "B3", "A2")
  expect drawn_rows(tab) == ["|201 C2|102 C1|", "|101 C1|202 C2|", "|||"]
  expect saved_picture(tab) == unpainted
  tab.pointer_up()
  expect saved_picture(tab) == [".b a.", ".a b.", ".. .."]

  tab.click("Undo")
  expect saved_picture(tab) == unpainted and tab.is_disabled("Undo")
  tab.press("ctrl+shift+z")
  tab.reload()
  expect drawn_rows(tab)[0] == "|201 C2|102 C1|"
}

test "Escape abandons a stroke" {
  tab = blank_room()
  hold_from(tab, "A1", "C4")
  tab.press("escape")
  tab.pointer_up()
  expect saved_picture(tab) == unpainted and drawn_rows(tab)[0] == "|||"
}

test "a stroke that's let go outside the room ends at the wall" {
  tab = blank_room()
  hold_from(tab, "B2", "B3")
  tab.point_at(css("h1"), 1.0, 1.0)
  tab.pointer_up()
  expect saved_picture(tab) == ["ab ..", "ba ..", ".. .."]
}

test "a finger paints, unless it's interrupted" {
  tab = blank_room()
  tab.tap(seat("C4"))
  expect saved_picture(tab) == [".. ..", ".. ..", ".. .b"]
  tab.finger_down(seat("A1"), 20.0, 20.0)
  tab.finger_move(seat("A3"), 20.0, 20.0)
  expect drawn_rows(tab)[0] == "101 C1|201 C2|102 C1|"
  tab.cancel_touch()
  expect drawn_rows(tab)[0] == "|||"
}

test "the brush uses the classes that are picked, in their order" {
  tab = blank_room()
  tab.click("Striped")
  tab.click("C3")
  tab.click("C1")
  tab.click("Start the pattern with the next class")
  tab.click("Paint whole room")
  expect saved_picture(tab) == ["cb cb", "cb cb", "cb cb"]

  tab.click("Single")
  tab.click(seat("B2"))
  expect saved_picture(tab)[1] == "ca cb"
  tab.click("Erase")
  tab.click("Erase whole room")
  expect saved_picture(tab) == unpainted
}

test "a second click takes a mark off again" {
  tab = open_with(exam_in([["ab ab"]], [1, 1]))
  tab.click("Broken")
  tab.click(seat("A1"))
  expect drawn_rows(tab) == ["|201 C2|101 C1|C2"]
  tab.click(seat("A1"))
  tab.click("Near door")
  tab.click(seat("A4"))
  expect saved_picture(tab) == ["ab aB"]
  tab.right_click(seat("A4"))
  expect saved_picture(tab) == ["ab aB"]
}

test "the arrows move among the seats, and Enter paints one" {
  tab = blank_room()
  tab.focus(seat("A1"))
  for key in ["up", "right", "down", "right", "enter"] { tab.press(key) }
  expect tab.is_focused(seat("B3")) and saved_picture(tab) == [".. ..", ".. b.", ".. .."]
}

test "another tab's work shows, and can't be undone from this one" {
  tab = blank_room()
  tab.click(seat("A1"))
  other = open_tab("/")
  other.click(seat("A2"))
  expect drawn_rows(tab)[0] == "101 C1|201 C2||" and tab.is_disabled("Undo")
}

test "no mark on a seat overlaps another, however the benches and the window are sized" {
  row: Text = each("AAAA AAAA", "AA AA AA AA", "A A A A A A A A")
  var exam = exam_in([List.filled(2, row)], [8])
  for roll in exam.students.keys() { exam.set_access(roll, true) }
  tab = open_with(exam)
  for width in [1280, 390] {
    tab.resize(width, 800)
    pins = tab.bounding_boxes(css(".seat .pin"))
    expect pins.size == 16 + 16 + 8
    for at, pin in pins { expect not pins[..at].any(other => other.overlaps(pin)) }
  }
}

// Points just inside the left, right, top and bottom of a seat or a mark. They're measured from the
// corner of the benches, since a press can take a mark away.
fn edges(tab: BrowserTab, target: Str) -> List<(F64, F64)> {
  (box, benches) = (tab.bounding_box(target), tab.bounding_box(css(".benches")))
  (across, down) = (box.width / 2.0, box.height / 2.0)
  [(0.5, down), (box.width - 1.0, down), (across, 0.5), (across, box.height - 1.0)].map(
    ((x, y)) => (x + box.x - benches.x, y + box.y - benches.y)
  )
}

// What a click has done, which is then taken back.
fn undone(tab: BrowserTab) -> (Exam, List<Text>) {
  done = (saved_exam(tab), tab.texts(css(".seat.held b")))
  if done.1.is_empty() { tab.press("ctrl+z") } else { tab.click("Cancel move") }
  done
}

// Seat A2 has all three marks, and each tool would do something there.
fn with_marks(row: Str) -> BrowserTab {
  var exam = exam_in([[row]], [1, 1, 2, 2, 1])
  exam.set_access("301", true)
  open_with(exam)
}

fn check_clicks_on_a2(tab: BrowserTab, tool: Tool, points: [(F64, F64)]) {
  tab.click(tool.label)
  tab.press_in(seat("A2"), "enter")
  by_key = undone(tab)
  expect by_key != (saved_exam(tab), [])

  for (x, y) in points {
    tab.point_at(css(".benches"), x, y)
    tab.pointer_down()
    tab.point_at(css(".benches"), x - 1.0, y)  // A hand is seldom quite still.
    tab.pointer_up()
    expect undone(tab) == by_key
  }
}

test "with any tool, a click on any edge of a seat or its marks does what Enter does there" {
  set_time_limit(5m)
  (row, width) = each(("dCC .ed", 1280), ("dC C. ed", 390))
  tab = with_marks(row)
  tab.resize(width, 1200)
  parts = ["", " .near-door", " .access", " .clash"]
  points = parts.flat_map(part => edges(tab, css("#seat-0-1{part}")))
  for tool in Tool.all { check_clicks_on_a2(tab, tool, points) }
}

test "a press that slides along its own mark is a click, and one that reaches the next seat isn't" {
  tab = open_with(exam_in([["aB ab"]], [1, 1]))
  tab.click("Erase")
  (x, left) = each((0.5, "a. ab"), (-1.0, ".. ab"))
  tab.hover(css(".seat .near-door"))
  tab.pointer_down()
  tab.point_at(css(".seat .near-door"), x, 9.0)
  tab.pointer_up()
  expect saved_picture(tab) == [left]
}

test "turning the wheel drags a stroke, though the mouse stays still" {
  tab = open_with(exam_in([List.filled(26, "ab")], [1, 1]))
  tab.click("Erase")
  hold_from(tab, "A1", "A1")
  tab.scroll_by(seat("A1"), 0.0, tab.bounding_box(seat("C1")).y - tab.bounding_box(seat("A1")).y)
  tab.pointer_up()
  expect saved_picture(tab)[..4] == [".b", ".b", ".b", "ab"]
}
