import ./brush { Stroke, whole }
import ./place { NeighborRule }
import ./room { clashes }
import ./schools { made_up_exam, made_up_week, must_sit_apart }
import ./sitting { Draft }
import ./sketch { exam_in, picture, sit, whereabouts }
import ./student { Student }

fn blank(rows: Size) -> List<Text> { List.filled(rows, ".. ..") }

fn painted(take exam: Exam) -> Exam {
  auto_paint(edit exam)
  exam
}

test "three classes fill three rooms exactly, with two classes in each" {
  exam = painted(exam_in([blank(2), blank(2), blank(2)], [8, 8, 8]))
  expect exam.rooms.map(picture) == [["ab ab", "ba ba"], ["ac ac", "ca ca"], ["bc bc", "cb cb"]]
}

test "a room that isn't needed stays empty" {
  exam = painted(exam_in([blank(1), blank(1)], [2, 2]))
  expect exam.rooms.map(picture) == [["ab ab"], [".. .."]]
}

test "one large class spreads over more rooms, and what won't fit is unseated" {
  exam = painted(exam_in([blank(1), blank(1)], [5, 1]))
  expect exam.rooms.map(picture) == [["ab a."], ["a. a."]]
  expect exam.seating().unseated.map(student => student.roll) == ["105"]
}

test "the pattern follows the school's rule" {
  var exam = exam_in([["... ...", "... ..."]], [8, 4])
  exam.rule = NeighborRule { reach: :sideways, crosses_aisles: false }
  expect picture(painted(exam).rooms[0]) == ["aba aba", "aba aba"]
}

test "the teacher's own paint stays, unless everything is repainted" {
  var exam = painted(exam_in([["bb x.", ".. .."]], [2, 2]))
  expect picture(exam.rooms[0])[0].starts_with("bb x") and exam.seating().unseated.is_empty()
  repaint(edit exam)
  expect picture(exam.rooms[0]) == ["ab x.", "ba .."]
}

test "a seat near the door is set aside for a student with access needs" {
  var exam = exam_in([["Ab ab", "ba ba", "ab ab"]], [3, 3])
  expect exam.amend("203", Student { roll: "203", class: 2, needs_access: true })
  repaint(edit exam)
  expect whereabouts(exam).has("203 1:A1") and exam.seating().unseated.is_empty()
}

// Repaints rooms of 36 seats, for classes of these sizes, of which each of these groups shares a
// paper.
fn check_all_fit(room_count: Size, sizes: [Int], groups: [List<Int>]) {
  var exam = exam_in(List.filled(room_count, List.filled(6, ".. .. ..")), sizes)
  for classes in groups { sit(edit exam, 8, [Draft { name: "English", classes }]) }
  repaint(edit exam)
  expect exam.seating().placed.size == sizes.sum()
  expect clashes(exam.seats(), exam.spacing()).is_empty()
}

test "four classes fill two rooms exactly, whichever two of them share a paper" {
  (a, b) = each((2, 4), (1, 2), (1, 3), (1, 4), (2, 3), (3, 4))
  check_all_fit(2, [18, 18, 18, 18], [[a, b]])
}

test "so they do if both pairs share, or if the sharing runs on from one class to the next" {
  check_all_fit(2, [18, 18, 18, 18], [[1, 3], [2, 4]])
  check_all_fit(2, [18, 18, 18, 18], [[1, 3], [3, 2], [2, 4]])
  check_all_fit(2, [18, 18, 18, 18], [[1, 2], [1, 3], [2, 4], [3, 4]])
}

test "classes of unequal sizes are planned for too" {
  check_all_fit(2, [25, 20, 11, 16], [[2, 4]])
  check_all_fit(3, [30, 24, 24, 18, 12], [[2, 4, 5]])
}

type Small = Size where 1 <= it <= 4
type Count = Int where 0 <= it <= 30

test "a student is left out only if every blank seat is beside their class" (
  shapes: [(Small, Small, Small); 3],
  enrollment: [Count; 4],
  rule: NeighborRule,
) {
  rooms = shapes.map(((rows, benches, size)) => {
    List.filled(rows, List.filled(benches, ".".repeat(size)).join(" "))
  })

  var exam = exam_in(rooms, enrollment)
  exam.rule = rule
  auto_paint(edit exam)

  seats = exam.seats()
  seating = exam.seating()
  expect clashes(seats, exam.spacing()).is_empty() and seating.placed.size == seats.size
  check_no_blank_seat_would_do(exam)
}

fn check_no_blank_seat_would_do(exam: Exam) {
  (seats, seating, rule) = (exam.seats(), exam.seating(), exam.rule)
  for class in Set.of(seating.unseated.map(student => student.class)) {
    for room in exam.rooms {
      for row, line in room.grid {
        for column, marks in line {
          if marks.class is not none or marks.is_broken { continue }
          place = room.place(row, column)
          expect seats.any(
            seat => rule.are_neighbors(seat.place, place)
              and must_sit_apart(exam, seat.class, class)
          )
        }
      }
    }
  }
}

test "that holds around the teacher's own paint and clashes too" (seed: u32, is_locked: Bool) {
  var before = made_up_week(seed)
  if is_locked { before.lock() }
  after = painted(before)
  check_no_blank_seat_would_do(after)
  if before.seating().unseated.is_empty() { expect after == before }
}

test "the made-up exam that first showed a blank seat going unused" {
  check_no_blank_seat_would_do(painted(made_up_exam(1199810279)))
}

// 101 leaves B2 for the new seat by a door. Then 102 takes B1, which blocks both of its neighbors.
test "one more seat is painted if the first one changes who is blocked by a clash" {
  var exam = exam_in([["A"], ["xx", "aA", "ax"], ["."]], [3])
  exam.put_room(exam.rooms[0].repainted(_ => none))
  exam.set_access("101", true)
  expect whereabouts(exam) == ["101 2:B2", "102 2:C1", "103 unseated"]
  expect whereabouts(painted(exam)) == ["101 1:A1", "102 2:B1", "103 3:A1"]
}

fn check_repaint(take before: Exam) {
  var bare = copy before
  if each(false, true) { before.lock() }
  for room in before.rooms { bare.put_room(room.repainted(_ => none)) }
  (would_seat, seated) = (painted(bare).seating().placed.size, before.seating().placed.size)

  var after = copy before
  repaint(edit after) catch fewer {
    expect would_seat < seated and fewer == SeatsFewer { would_seat, seated } and after == before
    return
  }

  expect would_seat >= seated and after == painted(bare)
}

test "a repaint goes ahead just if it seats as many as are seated now" (seed: u32) {
  check_repaint(made_up_week(seed))
}

test "that holds in a checkered hall that's exactly full" (
  rows: Small,
  size: Small,
  rule: NeighborRule,
) {
  var exam = exam_in([List.filled(rows, ".".repeat(size))], [9, 9, 9, 9])
  exam.rule = rule
  area = whole(exam.rooms[0])
  exam = Stroke { room: 1, area, brush: :paint(:checks, [1, 2, 3, 4]) }.applied_to(exam)
  for student in exam.seating().unseated { exam.withdraw(student.roll) }
  check_repaint(exam)
}
