import test_tabs { BrowserTab, css }
import ../rules/builders { blank_hall, checker, sit, with_grades, with_upstairs }
import ../rules/exam { Exam }
import ../rules/place { NeighborRule }
import ../rules/room { Layout, Room }
import ../rules/samples { tangled }
import ../rules/sitting { Draft }
import ../rules/sketch { exam_in, whereabouts }
import ../views/visit { drawn_rows, open_with, saved_exam }

with test_tabs

const missing_seats = "Paint the missing seats"
const repaint_all = "Repaint all rooms for me"

fn after_choosing(button: Str, exam: Exam) -> BrowserTab {
  tab = open_with(exam)
  tab.click(button)
  tab
}

fn check_all_seated(tab: BrowserTab, count: Int) {
  expect tab.texts(css(".headline")) == ["{count} of {count} students seated"]
  expect tab.count(css(".clashes")) == 0 and tab.is_visible("Everyone has a seat.")
}

// Only Room 1 is downstairs, and Class 9 can't sit beside either of the others.
fn three_grades() -> Exam {
  var exam = with_upstairs(with_grades(blank_hall(3), [36, 18, 18]), [2, 3])
  exam.set_access("10A04", true)
  sit(edit exam, 8, [Draft { name: "English", classes: [1, 2] }])
  sit(edit exam, 9, [Draft { name: "Hindi", classes: [1, 3] }])
  exam
}

test "either button gives the room downstairs to the class that needs it" {
  tab = after_choosing(each(repaint_all, missing_seats), three_grades())
  check_all_seated(tab, 72)
  expect tab.texts(css(".workbench h2, #seat-0-0 b")) == ["Room 1", "10A04"]
}

test "Repaint leaves a student downstairs whom the teacher has put there by hand" {
  var exam = three_grades()
  checker(edit exam, 1, [2, 3])
  for room in [2, 3] { checker(edit exam, room, [1]) }
  tab = after_choosing(repaint_all, exam)
  check_all_seated(tab, 72)
  expect tab.texts(css(".workbench h2, #seat-0-0 b")) == ["Room 1", "10A04"]
}

fn check_refused(button: Str, exam: Exam, why: Str) {
  tab = open_with(exam)
  at_first = drawn_rows(tab)
  tab.click(button)
  if exam.is_locked { tab.click("Repaint") }
  expect tab.texts(css(".toast")) == ["{why}, so nothing was changed. ×"]
  expect saved_exam(tab) == exam and tab.is_disabled("Undo") and drawn_rows(tab) == at_first
}

test "a repaint that would seat fewer changes nothing, and gives both counts" {
  var exam = exam_in([["aba", "cdc"]], [2, 1, 2, 1])
  exam.rule.reach = :all_round
  if each(true, false) { exam.lock() }
  expect drawn_rows(open_with(exam)) == ["101 C1|201 C2|102 C1", "301 C3|401 C4|302 C3"]
  check_refused(repaint_all, exam, "Repainting would seat 5 students, where 6 are seated now")
}

const bad_tie = "Repainting would seat no more students, and would leave more with access needs upstairs or unseated."

// Class 10 needs a room to itself. The rooms differ in size, and automatic painting misses this
// way.
test "Repaint changes nothing if it would only send someone upstairs, and says who" {
  var exam = with_grades(blank_hall(1, rows: 3), [9, 9, 12])
  layout = Layout { rows: 4, benches: 3, bench_size: 2, door: :front_left }
  larger = exam.add_room(Room("Room 2", layout))
  exam = with_upstairs(exam, [larger])
  checker(edit exam, 1, [2])
  checker(edit exam, larger, [1, 3])
  sit(edit exam, 8, [Draft { name: "English", classes: [1, 2] }])
  sit(edit exam, 9, [Draft { name: "Hindi", classes: [2, 3] }])
  exam.set_access("10A04", true)
  if each(false, true) { exam.lock() }
  check_refused(repaint_all, exam, "{bad_tie} 10A04 would lose a seat downstairs")
}

test "nor does it leave them unseated, unless as many others with access needs gain a seat" {
  var exam = exam_in([["cd"]], [1, 1, 1, 1])
  for roll in ["101", "301", "401"] { exam.set_access(roll, true) }
  if each(true, false) {
    return check_refused(repaint_all, exam, "{bad_tie} 301, 401 would lose a seat downstairs")
  }

  exam.set_access("201", true)
  expect drawn_rows(after_choosing(repaint_all, exam)) == ["101 C1|201 C2"]
}

test "either button fills three-seat benches with two classes" {
  size = each(98, 108)
  var exam = with_grades(blank_hall(4, bench_size: 3), [size, size])
  exam.rule = NeighborRule { reach: :sideways, crosses_aisles: false }
  check_all_seated(after_choosing(each(repaint_all, missing_seats), exam), 2 * size)
}

test "two classes each get the odd seat in one of two rooms" {
  tab = after_choosing(repaint_all, with_grades(blank_hall(2, rows: 5, bench_size: 3), [45, 45]))
  check_all_seated(tab, 90)
  ninth = saved_exam(tab).rooms.map(room => room.seats().count(seat => seat.class == 1))
  expect ninth.sorted() == [22, 23]
}

test "three classes fill those two rooms too" {
  exam = with_grades(blank_hall(2, rows: 5, bench_size: 3), [30, 30, 30])
  check_all_seated(after_choosing(repaint_all, exam), 90)
}

test "where they're too small, Repaint fills them and says how many are left out" {
  tab = after_choosing(repaint_all, with_grades(blank_hall(2, rows: 5, bench_size: 3), [46, 46]))
  expect tab.texts(css(".headline")) == ["90 of 92 students seated"]
  expect tab.texts(css(".unseated li")) == ["C10: 10A45–10A46"]
  expect tab.texts(css(".toast"))
    == ["No place was found for 2 students. Add a room, or count fewer seats as neighbors. ×"]
}

test "Paint the missing seats changes nothing if it would seat fewer, and gives both counts" {
  why = "Painting the missing seats would seat 2 students, where 3 are seated now"
  check_refused(missing_seats, tangled(), why)
}

test "it goes ahead in that hall once it's locked, since those who have seats stay in them" {
  tab = open_with(tangled())
  for control in ["Lock the seating", missing_seats] { tab.click(control) }
  expect tab.texts(css(".headline")) == ["4 of 6 students seated"]
  expect whereabouts(saved_exam(tab))
    == ["10A01 2:A1", "10A02 2:B2", "10A03 2:A3", "10A04 1:A1", "10A05 unseated", "9A01 unseated"]
  expect tab.texts(css(".toast")) == [
    "No place was found for 2 students. Add a room, or have all the rooms repainted. ×",
    "10A04 now sits in Room 1, A1. ×",
  ]
}
