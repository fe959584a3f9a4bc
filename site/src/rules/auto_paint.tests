import ./brush { Stroke, whole }
import ./builders { blank_hall, checker, sit, with_classes, with_grades, with_upstairs }
import ./place { NeighborRule }
import ./room { clashes }
import ./samples { tangled }
import ./schools { made_up_exam, made_up_week, must_sit_apart }
import ./sitting { Draft }
import ./sketch { exam_in, picture, whereabouts }
import ./student { Student }

fn blank(rows: Size) -> List<Text> { List.filled(rows, ".. ..") }

fn painted(take exam: Exam) -> Exam {
  auto_paint(edit exam)
  exam
}

test "three classes fill three rooms exactly, with two classes in each" {
  exam = painted(exam_in([blank(2), blank(2), blank(2)], [8, 8, 8]))
  expect exam.rooms.map(picture) == [["ab ab", "ba ba"], ["ac ac", "ca ca"], ["bc bc", "cb cb"]]
}

test "a room that isn't needed stays empty" {
  exam = painted(exam_in([blank(1), blank(1)], [2, 2]))
  expect exam.rooms.map(picture) == [["ab ab"], [".. .."]]
}

test "one large class spreads over more rooms, and what won't fit is unseated" {
  exam = painted(exam_in([blank(1), blank(1)], [5, 1]))
  expect exam.rooms.map(picture) == [["ab a."], ["a. a."]]
  expect exam.seating().unseated.map(student => student.roll) == ["105"]
}

test "the pattern follows the school's rule" {
  var exam = exam_in([["... ...", "... ..."]], [8, 4])
  exam.rule = NeighborRule { reach: :sideways, crosses_aisles: false }
  expect picture(painted(exam).rooms[0]) == ["aba aba", "aba aba"]
}

test "the teacher's own paint stays, unless everything is repainted" {
  var exam = painted(exam_in([["bb x.", ".. .."]], [2, 2]))
  expect picture(exam.rooms[0])[0].starts_with("bb x") and exam.seating().unseated.is_empty()
  repaint(edit exam)
  expect picture(exam.rooms[0]) == ["ab x.", "ba .."]
}

test "a seat near the door is set aside for a student with access needs" {
  var exam = exam_in([["Ab ab", "ba ba", "ab ab"]], [3, 3])
  expect exam.amend("203", Student { roll: "203", class: 2, needs_access: true })
  repaint(edit exam)
  expect whereabouts(exam).has("203 1:A1") and exam.seating().unseated.is_empty()
}

// Repaints rooms of 36 seats, for classes of these sizes, of which each of these groups shares a
// paper.
fn check_all_fit(room_count: Size, sizes: [Int], groups: [List<Int>]) {
  var exam = exam_in(List.filled(room_count, List.filled(6, ".. .. ..")), sizes)
  for classes in groups { sit(edit exam, 8, [Draft { name: "English", classes }]) }
  repaint(edit exam)
  expect exam.seating().placed.size == sizes.sum()
  expect clashes(exam.seats(), exam.spacing()).is_empty()
}

test "four classes fill two rooms exactly, whichever two of them share a paper" {
  (a, b) = each((2, 4), (1, 2), (1, 3), (1, 4), (2, 3), (3, 4))
  check_all_fit(2, [18, 18, 18, 18], [[a, b]])
}

test "so they do if both pairs share, or if the sharing runs on from one class to the next" {
  check_all_fit(2, [18, 18, 18, 18], [[1, 3], [2, 4]])
  check_all_fit(2, [18, 18, 18, 18], [[1, 3], [3, 2], [2, 4]])
  check_all_fit(2, [18, 18, 18, 18], [[1, 2], [1, 3], [2, 4], [3, 4]])
}

test "classes of unequal sizes are planned for too" {
  check_all_fit(2, [25, 20, 11, 16], [[2, 4]])
  check_all_fit(3, [30, 24, 24, 18, 12], [[2, 4, 5]])
}

type Small = Size where 1 <= it <= 4
type Count = Int where 0 <= it <= 30

// The rooms are of any shape, with broken seats and floors, and the neighbors are by any rule.
test "two classes are all seated if checkering each whole room, either way round, would do it" (
  seed: u32,
  are_swapped: [Bool; 3],
  do_share: Bool,
) {
  hall = made_up_week(seed).with_only_rooms()
  var by_hand = with_grades(hall, [0, 0])
  for at, room in hall.rooms {
    checker(edit by_hand, room.id, if are_swapped[at] { [2, 1] } else { [1, 2] })
  }

  (seats, spare) = (by_hand.seats(), each(0, 2))
  sizes = [1, 2].map(class => max(seats.count(seat => seat.class == class) - spare, 0))
  var exam = with_grades(hall, sizes)
  for roll in ["9A07", "10A04", "10A09"] { exam.set_access(roll, true) }
  if do_share {
    sit(edit exam, 8, [Draft { name: "English", classes: [1, 2] }])
  }

  if not clashes(seats, exam.spacing()).is_empty() { return }

  after = painted(exam)
  expect after.seating().unseated.is_empty() and after.seats().size == sizes.sum()
  expect clashes(after.seats(), after.spacing()).is_empty()
}

test "a student is left out only if every blank seat is beside their class" (
  shapes: [(Small, Small, Small); 3],
  enrollment: [Count; 4],
  rule: NeighborRule,
) {
  rooms = shapes.map(((rows, benches, size)) => {
    List.filled(rows, List.filled(benches, ".".repeat(size)).join(" "))
  })

  var exam = exam_in(rooms, enrollment)
  exam.rule = rule
  auto_paint(edit exam)

  seats = exam.seats()
  seating = exam.seating()
  expect clashes(seats, exam.spacing()).is_empty() and seating.placed.size == seats.size
  check_no_blank_seat_would_do(exam)
}

fn check_no_blank_seat_would_do(exam: Exam) {
  (seats, seating, rule) = (exam.seats(), exam.seating(), exam.rule)
  for class in Set.of(seating.unseated.map(student => student.class)) {
    for room in exam.rooms {
      for row, line in room.grid {
        for column, marks in line {
          if marks.class is not none or marks.is_broken { continue }
          place = room.place(row, column)
          expect seats.any(
            seat => rule.are_neighbors(seat.place, place)
              and must_sit_apart(exam, seat.class, class)
          )
        }
      }
    }
  }
}

test "that holds around the teacher's own paint and clashes too" (seed: u32, is_locked: Bool) {
  var before = made_up_week(seed)
  if is_locked { before.lock() }
  after = painted(before)
  check_no_blank_seat_would_do(after)
  if before.seating().unseated.is_empty() { expect after == before }
}

test "the made-up exam that first showed a blank seat going unused" {
  check_no_blank_seat_would_do(painted(made_up_exam(1199810279)))
}

// 101 leaves B2 for the new seat by a door. Then 102 takes B1, which blocks both of its neighbors.
test "one more seat is painted if the first one changes who is blocked by a clash" {
  var exam = exam_in([["A"], ["xx", "aA", "ax"], ["."]], [3])
  exam.put_room(exam.rooms[0].repainted(_ => none))
  exam.set_access("101", true)
  expect whereabouts(exam) == ["101 2:B2", "102 2:C1", "103 unseated"]
  expect whereabouts(painted(exam)) == ["101 1:A1", "102 2:B1", "103 3:A1"]
}

fn check_paint_missing(before: Exam) {
  (would_seat, seated) = (painted(before).seating().placed.size, before.seating().placed.size)
  var after = copy before
  paint_missing(edit after) catch setback {
    expect would_seat < seated and setback == :seats_fewer(would_seat, seated) and after == before
    return
  }

  expect would_seat >= seated and after == painted(before)
}

test "painting the missing seats goes ahead just if it seats as many as are seated now" (
  seed: u32,
) {
  check_paint_missing(each(made_up_week(seed), tangled()))
}

// The students with access needs who are upstairs or unseated.
fn badly_placed(exam: Exam) -> List<Text> {
  seating = exam.seating()
  seating.upstairs_with_needs().map(p => p.student.roll)
    + seating.unseated.filter(student => student.needs_access).map(student => student.roll)
}

fn check_repaint(take before: Exam) {
  var bare = copy before
  if each(false, true) { before.lock() }
  for room in before.rooms { bare.put_room(room.repainted(_ => none)) }
  fresh = painted(bare)
  (would_seat, seated) = (fresh.seating().placed.size, before.seating().placed.size)
  (bad_then, bad_now) = (badly_placed(fresh), badly_placed(before))
  is_bad_tie = would_seat == seated and bad_then.size > bad_now.size

  var after = copy before
  repaint(edit after) catch setback {
    expect after == before
    expect if setback is :loses_downstairs(rolls) {
      is_bad_tie and rolls.sorted() == bad_then.filter(roll => not bad_now.has(roll)).sorted()
    } else {
      would_seat < seated and setback == :seats_fewer(would_seat, seated)
    }

    return
  }

  expect would_seat >= seated and not is_bad_tie and after == fresh
}

test "a repaint goes ahead unless it seats fewer, or as many and is worse for access needs" (
  seed: u32,
) {
  check_repaint(made_up_week(seed))
}

test "that holds in a checkered hall that's exactly full" (
  rows: Small,
  size: Small,
  rule: NeighborRule,
) {
  var exam = exam_in([List.filled(rows, ".".repeat(size))], [9, 9, 9, 9])
  exam.rule = rule
  area = whole(exam.rooms[0])
  exam = Stroke { room: 1, area, brush: :paint(:checks, [1, 2, 3, 4]) }.applied_to(exam)
  for student in exam.seating().unseated { exam.withdraw(student.roll) }
  check_repaint(exam)
}

test "and in a hall that's too small, whoever has access needs and whichever room is upstairs" {
  var exam = exam_in([["cd"], [each("ab", "a.")]], [2, 2, 1, 1])
  for roll in ["101", "102", "301", "401"] { exam.set_access(roll, each(false, true)) }
  check_repaint(with_upstairs(exam, [each(0, 1, 2)]))
}

// Blank rooms of 36 seats with their usual marks, of which those with these ids are upstairs.
fn classrooms(count: Size, upstairs: [Int], sizes: [Int], with_needs: [Str]) -> Exam {
  var exam = with_classes(blank_hall(count), sizes)
  for roll in with_needs { exam.set_access(roll, true) }
  with_upstairs(exam, upstairs)
}

fn seats_with_needs(exam: Exam) -> List<Text> {
  placed = exam.seating().placed.filter(p => p.student.needs_access)
  placed.map(p => "{p.seat.place.room}:{p.seat.place.label()}").sorted()
}

test "seats near the door are set aside downstairs, and among classmates if no room is upstairs" {
  exam = classrooms(3, [2, 3], [24, 24, 24, 24], ["205", "420"])
  expect seats_with_needs(painted(exam)) == ["1:A1", "1:A2"]
  expect seats_with_needs(painted(with_upstairs(exam, []))) == ["3:A1", "3:A2"]
}

test "when those run out, the closest seats downstairs are set aside, even in the last room" {
  exam = painted(classrooms(3, [1, 2], [12, 12, 12], ["101", "201", "301"]))
  expect seats_with_needs(exam) == ["3:A1", "3:A2", "3:B1"] and exam.seats().size == 36
}

test "a hall that's exactly full still has them downstairs" {
  exam = painted(classrooms(2, [each(1, 2)], [18, 18, 18, 18], ["101", "102", "201", "301", "401"]))
  expect exam.seating().unseated.is_empty() and exam.seating().upstairs_with_needs().is_empty()
}

test "where setting a seat aside would leave someone out, one is traded for instead" {
  seating = painted(classrooms(2, [each(1, 2)], [36, 18, 18], ["201", "301"])).seating()
  expect seating.unseated.is_empty() and seating.upstairs_with_needs().is_empty()
}

test "in a checkered hall, the class with more access needs has the larger share downstairs" {
  var exam =
    with_upstairs(exam_in([["..."], ["..."], ["..."], ["..."]], [6, 6]), [1, 2, each(3, 4)])
  class = each(1, 2)
  for n in [1, 2] { exam.set_access("{class}0{n}", true) }
  seating = painted(exam).seating()
  expect seating.unseated.is_empty() and seating.upstairs_with_needs().is_empty()
}

test "seats with no mark are set aside only if some room is upstairs" {
  var exam = exam_in([[".."], [".."]], [2, 2, 1])
  exam.set_access("301", true)
  expect painted(exam).rooms.map(picture) == [["ab"], ["ab"]]
  expect whereabouts(painted(with_upstairs(exam, [1]))).has("301 2:A1")
}

test "nobody is left with no seat so that another can be downstairs" {
  // Classes 1 and 2 can't be neighbors, so only one of them can use the room downstairs.
  var exam = with_upstairs(exam_in([[".."], [".."]], [1, 1, 2]), [2])
  sit(edit exam, 8, [Draft { name: "English", classes: [1, 2] }])
  for roll in ["101", "201"] { exam.set_access(roll, true) }
  seating = painted(exam).seating()
  expect seating.unseated.is_empty() and seating.upstairs_with_needs().size == 1
}

test "a classmate's missing seat goes downstairs for one who's upstairs, unless they're locked" {
  var exam = with_upstairs(exam_in([["a. .."], [".. .."]], [2]), [1])
  exam.set_access("102", true)
  expect whereabouts(painted(exam)) == ["101 1:A1", "102 2:A1"]
  exam.lock()
  expect whereabouts(painted(exam)) == ["101 1:A3", "102 1:A1"]
}

test "with no shared papers and a classroom downstairs, nobody with access needs is put upstairs" (
  sizes: [Count; 4],
  needs: [Small; 4],
  ground: Small,
  rule: NeighborRule,
) {
  with_needs =
    [1, 2, 3, 4].flat_map(class => { List.filled_by(needs[class - 1] - 1, n => "{class}0{n + 1}") })

  count = max(sizes.sum().ceil_div(36), 1)
  upstairs = [1, 2, 3, 4].filter(id => id != (ground - 1) % count + 1)
  var exam = classrooms(count, upstairs, sizes, with_needs)
  exam.rule = rule
  after = painted(exam)
  expect after.seating().upstairs_with_needs().is_empty()
  expect clashes(after.seats(), after.spacing()).is_empty()
  expect after.seating().placed.size == after.seats().size
}

test "no seat is painted upstairs for a class that could still have had one downstairs" (
  seed: u32,
  is_locked: Bool,
) {
  var before = with_upstairs(made_up_week(seed), each([1, 3], [2, 3]))
  if is_locked { before.lock() }
  after = painted(before)
  for p in after.seating().upstairs_with_needs().filter(p => not p.is_locked()) {
    class = p.student.class
    if not after.seats()
        .any(seat => seat.class == class and seat.is_upstairs and not before.seats().has(seat)) {
      continue
    }

    for room in after.rooms.filter(room => not room.is_upstairs) {
      expect with_another_seat(room, class, after.spacing()) is none
    }
  }
}

type OfThree = Int where 1 <= it <= 3

// The hall is made from a known answer, in which each room is checkered with one or two classes.
// Any two that never meet in a room share a paper.
test "a student with access needs is downstairs if their class could have that classroom" (
  answer: [(OfThree, OfThree); 3],
  ground: OfThree,
) {
  mixes: List<List<Int>> = answer.map(((a, b)) => Set.of([Int(a), Int(b)]).keys())
  sizes = [1, 2, 3].map(class => 18 * mixes.count(mix => mix.has(class)))
  upstairs = [1, 2, 3].filter(id => id != ground)
  var exam = classrooms(3, upstairs, sizes, ["{mixes[ground - 1][0]}04"])
  for (a, b) in [(1, 2), (1, 3), (2, 3)] {
    if not mixes.any(mix => mix.has(a) and mix.has(b)) {
      sit(edit exam, 8, [Draft { name: "English", classes: [a, b] }])
    }
  }

  var by_hand = copy exam
  for at, mix in mixes { checker(edit by_hand, at + 1, mix) }
  for seating in [by_hand.seating(), painted(exam).seating()] {
    expect seating.unseated.is_empty() and seating.upstairs_with_needs().is_empty()
  }
}
