// While the seating is locked, a student moves only if their seat can't be theirs any more, or if
// the teacher moves them.
import ./exam { Exam, differ_only_in_locks, records }
import ./place { ClassId, Place }
import ./rolls { as_ranges }
import ./room { Marks }
import ./seating { Seating }

// The page passes each change through this before saving it, so that anyone whom the change has
// given a new seat is locked into it too.
pub fn settled(take exam: Exam) -> Exam {
  claim result.is_locked == exam.is_locked and differ_only_in_locks(exam, result)
  claim if exam.is_locked { records(result, exam.seating()) }

  if exam.is_locked { exam.lock() }
  exam
}

// `to` is none if the student is left with no seat.
pub data Move { roll: Text, to: Place? }

// Those who aren't where the locked exam `before` had them.
pub fn moves(before: Exam, after: Seating) -> List<Move> {
  claim every move in result {
    if move.to is some(place) {
      before.students.get(move.roll)?.is_locked_to(place) != true
        and any p in after.placed { p.student.roll == move.roll and p.seat.place == place }
    } else {
      before.students.get(move.roll)?.locked_seat is not none
        and any student in after.unseated { student.roll == move.roll }
    }
  }

  claim every p in after.placed {
    before.students.get(p.student.roll)?.is_locked_to(p.seat.place) == true
      or any move in result { move.roll == p.student.roll and move.to == p.seat.place }
  }

  claim every student in after.unseated {
    before.students.get(student.roll)?.locked_seat is none
      or any move in result { move.roll == student.roll and move.to is none }
  }

  reseated = after.placed.filter(
    p => before.students.get(p.student.roll)?.is_locked_to(p.seat.place) != true
  )
  turned_out =
    after.unseated.filter(student => before.students.get(student.roll)?.locked_seat is not none)
  reseated.map(p => Move { roll: p.student.roll, to: p.seat.place })
    + turned_out.map(student => Move { roll: student.roll, to: none })
}

// Lists may have been printed from a locked seating, so the teacher is told of every seat that
// changes, even if it's unlocking that changes it.
pub fn describe_moves(before: Exam, after: Exam) -> Text? {
  claim (result is none) == (not before.is_locked or moves(before, after.seating()).is_empty())

  if not before.is_locked { return none }
  all = moves(before, after.seating())
  if all.is_empty() { return none }
  [move] = all else return "Seats have changed for {as_ranges(all.map(move => move.roll))}."
  place = move.to else return "{move.roll} has no seat now."
  "{move.roll} now sits in {after.room_name(place)}, {place.label()}."
}

pub type Refusal =
  | gone
  | broken
  | taken
  | cannot_give_way
  | neighbors(Text, Text)
  | shared_paper(Text, Text)

pub fn Refusal.explanation(self) -> Text {
  match self {
    :gone => "That student or that seat is no longer there."
    :broken => "That seat is broken."
    :taken => "Choose an empty seat, or its student would be left with none."
    :cannot_give_way => "Choose an empty seat, or that of a classmate who has no access needs."
    :neighbors(a, b) => "That would make {a} and {b} neighbors, and they're classmates."
    :shared_paper(a, b) => "That would make {a} and {b} neighbors, and their classes share a paper."
  }
}

// Locks the seating, with one student moved. Whoever had the seat swaps with them, and each takes
// their paint along. An unseated student has no seat to swap, so only one with access needs can
// take another's.
pub fn with_move(take exam: Exam, roll: Str, to: Place) -> Exam {
  // Everyone else is still locked to the seat that they had.
  claim if succeeds {
    every p in exam.seating().placed {
      p.student.roll == roll
        or p.seat.place == to
        or result.students.get(p.student.roll)?.locked_seat == p.seat.place
    }
  }

  exam.lock()
  spec locked = exam
  mover = copy (exam.students.get(roll) else fail Refusal.gone)
  marks = marks_at(exam, to)
  if marks.is_broken { fail Refusal.broken }
  sitter = exam.students.values().first_where(student => student.locked_seat == to)

  if mover.locked_seat is some(from) {
    if sitter is some(other) {
      exam.lock_student(other.roll, from)
      paint(edit exam, from, other.class)
    } else if marks.class != mover.class {
      paint(edit exam, from, none)
    }
  } else if sitter is some(other) {
    // Both will be locked to the one seat. Filling gives it to the student with access needs, and
    // treats the other as if it had broken.
    if not mover.needs_access { fail Refusal.taken }
    if other.needs_access or other.class != mover.class { fail Refusal.cannot_give_way }
  }

  exam.lock_student(roll, to)
  paint(edit exam, to, mover.class)
  prove every other, student in locked.students {
    other == roll or other == sitter?.roll or exam.students.get(other) == student
  }

  check_neighbors(exam, roll)
  if sitter is some(other) { check_neighbors(exam, other.roll) }
  exam
}

fn marks_at(exam: Exam, place: Place) -> Marks {
  room = exam.rooms.first_where(room => room.has(place)) else fail Refusal.gone
  room.grid[place.row][place.column]
}

fn paint(edit exam: Exam, place: Place, class: ClassId?) {
  claim identical(exam.students, old exam.students)

  marks = Marks { ..marks_at(exam, place), class }
  var room = copy (exam.room(place.room) else fail Refusal.gone)
  room.mark(place.row, place.column, marks)
  exam.put_room(room)
}

// Filling would never seat such neighbors, but it would turn one of them out to avoid it.
fn check_neighbors(exam: Exam, roll: Str) {
  student = exam.students.get(roll) else return
  place = student.locked_seat else return
  spacing = exam.spacing()
  for _, other in exam.students {
    theirs = other.locked_seat else continue
    if not exam.rule.are_neighbors(place, theirs) { continue }
    if other.class == student.class { fail Refusal.neighbors(roll, other.roll) }
    if spacing.keeps_apart(other.class, student.class) {
      fail Refusal.shared_paper(roll, other.roll)
    }
  }
}
