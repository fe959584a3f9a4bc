import random
import ./builders { with_one_sitting }
import ./changes { Change, made_up_change }
import ./counts { copies_to_print }
import ./register { register }
import ./room_lists { groups, rosters }
import ./schools { made_up_week, must_sit_apart }
import ./seating { Placement }
import ./sketch { exam_in, whereabouts }

// Each seated student's seat as it's printed, as in "Room 1, A2".
fn printed_seats(exam: Exam) -> Map<Text, Text> {
  Map.of(exam.seating().placed, p => (p.student.roll, printed(exam, p.seat.place)))
}

fn printed(exam: Exam, place: Place) -> Text { "{exam.room_name(place)}, {place.label()}" }

// What the teacher should be told, worked out from the two seatings and not from locked seats.
pub fn expected_news(before: Exam, after: Exam) -> Text? {
  (had, has) = (printed_seats(before), printed_seats(after))
  moved = after.students.keys().filter(roll => had.get(roll) != has.get(roll))
  if moved.is_empty() or not before.is_locked { return none }
  [roll] = moved else return "Seats have changed for {as_ranges(moved)}."
  if has.get(roll) is some(seat) { "{roll} now sits in {seat}." } else { "{roll} has no seat now." }
}

// Whether the change is one that may cost this student their seat.
fn may_move(p: Placement, change: Change, after: Exam) -> Bool {
  (student, place) = (p.student, p.seat.place)
  match change {
    :paint(at, class) => at == place and class != student.class
    :erase(at) | :break_or_mend(at) => at == place
    :withdraw(roll) => roll == student.roll
    // A student who's named on a paper brings their new class onto it.
    :amend(roll, amended) =>
      (roll == student.roll and amended.class != student.class) or is_crowded_out(p, after)
    :move(roll, to) => roll == student.roll or to == place
    :set_reach(_) | :switch_aisles | :put_paper(_, _, _) => is_crowded_out(p, after)
    :resize_room(id, layout) => id == place.room
      and (place.row >= layout.rows or place.column >= layout.columns() or is_crowded_out(p, after))
    :remove_room(id) => id == place.room
    :remove_class(id) => id == student.class
    :switch_lock => true
    :enroll(_) | :switch_access(_) | :paint_missing | :move_room(_, _) | :switch_floor(_) => false
    :add_sitting(_) | :reschedule(_, _) | :remove_sitting(_) | :remove_paper(_, _) => false
  }
}

// `after` still has the locked seats from before the change. Of two students who have become
// neighbors, one has to go, but only if the other stays, and access needs come first.
fn is_crowded_out(p: Placement, after: Exam) -> Bool {
  room = after.room(p.seat.place.room) else return false
  place = room.place(p.seat.place.row, p.seat.place.column)
  after.seating().placed.any(other => {
    must_sit_apart(after, other.student.class, p.student.class)
      and (other.student.needs_access or not p.student.needs_access)
      and other.student.locked_seat?.label() == other.seat.place.label()
      and after.rule.are_neighbors(place, other.seat.place)
  })
}

fn check_who_stays(before: Exam, change: Change, after: Exam) {
  has = printed_seats(settled(after))
  for p in before.seating().placed {
    roll = if change is :amend(was, amended) and was == p.student.roll {
      amended.roll
    } else {
      p.student.roll
    }

    expect has.get(roll) == printed(before, p.seat.place) or may_move(p, change, after)
  }
}

// A move that's allowed puts the student there, and whoever had the seat in theirs.
fn check_move(before: Exam, roll: Str, to: Place) {
  moved = with_move(before, roll, to) catch _ { return }
  (had, has) = (printed_seats(before), printed_seats(moved))
  expect moved.is_locked and has.get(roll) == printed(before, to) and has.size >= had.size
  for other, seat in had {
    if other == roll { continue }
    expect has.get(other) == if seat == printed(before, to) { had.get(roll) } else { seat }
  }
}

// The lists that are printed or exported have each student once, and agree with the counts.
fn check_lists(exam: Exam) {
  seating = exam.seating()
  rolls = exam.students.keys().sorted()
  listed = exam.rooms.flat_map(room => groups(exam, seating, room))
  on_doors = listed.flat_map(group => group.placed.map(p => p.student.roll))
  expect (on_doors + seating.unseated.map(student => student.roll)).sorted() == rolls
  expect register(exam, seating).map(line => line.roll).sorted() == rolls
  for _, sitting in exam.sittings {
    writers = seating.placed.filter(p => sitting.paper_of(p.student) is not none)
    signed =
      exam.rooms.flat_map(room => rosters(sitting, seating, room).flat_map(list => list.placed))
    expect signed.map(p => p.student.roll).sorted() == writers.map(p => p.student.roll).sorted()
    spares =
      exam.rooms.sum(room => rosters(sitting, seating, room).size * (room.spares else exam.spares))
    expect copies_to_print(exam, seating, sitting).sum(line => line.total) == writers.size + spares
  }
}

// No two neighbors are of classes that must sit apart, or write one paper at any sitting.
fn check_nobody_can_copy(exam: Exam) {
  placed = exam.seating().placed
  for a in placed {
    for b in placed.filter(p => exam.rule.are_neighbors(a.seat.place, p.seat.place)) {
      expect not must_sit_apart(exam, a.student.class, b.student.class)
      for _, sitting in exam.sittings {
        expect sitting.paper_of(a.student) is none
          or sitting.paper_of(a.student) != sitting.paper_of(b.student)
      }
    }
  }
}

fn check_changes(take exam: Exam, seed: u32) {
  unlocked = whereabouts(exam)
  exam.lock()
  expect whereabouts(exam) == unlocked

  var rng = random.new(seed)
  for _ in 0..30 {
    change = made_up_change(exam, edit rng)
    after = change.applied_to(exam)
    if exam.is_locked { check_who_stays(exam, change, after) }
    if change is :move(roll, to) { check_move(exam, roll, to) }

    next = settled(after)
    expect describe_moves(exam, next) == expected_news(exam, next)
    expect describe_moves(next, exam) == expected_news(next, exam)  // This is an Undo.
    check_lists(next)
    check_nobody_can_copy(next)
    exam = next
  }
}

test "once the seating is locked, a change moves only the students that it's about" (seed: u32) {
  exam = exam_in([["Ab ab", "bb ca", "ac ..", ".. .."], ["ca"]], [4, 4, 2])
  check_changes(with_one_sitting(exam), seed)
}

test "that holds in made-up exams too, and the teacher is told just who moved" (
  exam: u32,
  changes: u32,
) {
  check_changes(made_up_week(exam), changes)
}

test "a stricter rule moves just one of two students whom it makes neighbors" {
  var before = exam_in([["ab ab", "ac ca", ".. a."]], [3, 2])
  before.rule.reach = :sideways
  before.lock()
  expect whereabouts(before) == ["101 1:A1", "102 1:B1", "103 1:A3", "201 1:A2", "202 1:A4"]
  after = settled(Change.set_reach(:cross).applied_to(before))
  expect whereabouts(after) == ["101 1:A1", "102 1:C3", "103 1:A3", "201 1:A2", "202 1:A4"]
  expect describe_moves(before, after) == "102 now sits in Room 1, C3."
}

test "if only one of those two has access needs, it's the other who moves" {
  var before = exam_in([["A", "a"]], [2])
  before.rule.reach = :sideways
  before.set_access("102", true)
  before.lock()
  expect whereabouts(before) == ["101 1:B1", "102 1:A1"]
  after = settled(Change.set_reach(:cross).applied_to(before))
  expect whereabouts(after) == ["101 unseated", "102 1:A1"]
}

test "an unseated student gets a taken seat just if their access needs outrank its student's" (
  seed: u32,
) {
  var exam = made_up_week(seed), rng = random.new(seed)
  exam.lock()
  for student in exam.seating().unseated { exam.set_access(student.roll, rng.below(2) == 0) }

  seating = exam.seating()
  for mover in seating.unseated {
    for p in seating.placed {
      is_allowed = (with_move(exam, mover.roll, p.seat.place) != exam) catch _ { false }
      expect is_allowed
        == (mover.needs_access and not p.student.needs_access and p.student.class == mover.class)
      if is_allowed { check_move(exam, mover.roll, p.seat.place) }
    }
  }
}
