// What the page promises about a locked seating, for every exam.
import ./exam { Exam, differ_only_in_locks, keeps_locks, records }
import ./locking { moves, settled }
import ./place { Place }
import ./promises { every_seat_works_and_has_the_right_class }
import ./room { Room }
import ./seating { Placement, Seating }
import ./student { Student }

part lock_lemmas

// `after` is `before` once it has been locked, or locked again after a change.
pub proof fn locking_moves_nobody(before: Exam, after: Exam) {
  require differ_only_in_locks(before, after) and records(after, before.seating())
  claim every p in before.seating().placed {
    sits_at(after.seating(), p.student.roll, p.seat.place)
  }

  claim every p in after.seating().placed {
    sits_at(before.seating(), p.student.roll, p.seat.place)
  }

  claim records(after, after.seating())

  prove every p in before.seating().placed { is_kept(after.seating(), p) } by {
    locking_keeps_a_seat(before, after, p)
  }

  prove every p in after.seating().placed { is_kept(before.seating(), p) } by {
    locking_gives_no_seat(before, after, p)
  }
}

// The page only saves a locked exam that `records` its own seating, as above, and nearly all of an
// exam's methods are claimed to keep its locks.
pub proof fn a_change_moves_nobody_whose_seat_it_leaves(
  before: Exam,
  after: Exam,
  p: Placement,
  room: Room,
) {
  require records(before, before.seating()) and keeps_locks(before.students, after.students)
  require before.seating().placed.has(p)
    and after.students.get(p.student.roll)?.class == p.student.class
  require after.rooms.has(room) and is_usable_by(p.student, room, p.seat.place)
  require every other in before.seating().placed {
    if after.students.get(other.student.roll) is some(now)
        and after.keeps_apart(now.class, p.student.class) {
      not are_neighbors_in(after, room, other.seat.place, p.seat.place)
    }
  }

  claim sits_at(after.seating(), p.student.roll, p.seat.place)

  prove every roll, other in after.students {
    if other.locked_seat is some(theirs) and roll != p.student.roll {
      any q in before.seating().placed { q.student.roll == roll and q.seat.place == theirs }
    }
  }

  if after.students.get(p.student.roll) is some(student) {
    a_locked_seat_is_kept(after, student, room, p.seat.place)
  }
}

// This covers the changes that the promise above doesn't, such as a corrected roll number, or one
// that puts a student with access needs beside a classmate who has none.
pub proof fn a_locked_seat_is_kept(exam: Exam, student: Student, room: Room, place: Place) {
  require exam.students.get(student.roll) == student and student.locked_seat == place
  require exam.rooms.has(room) and is_usable_by(student, room, place)
  require every roll, other in exam.students {
    if other.locked_seat is some(theirs) and roll != student.roll {
      not is_at(theirs, place)
        and not (may_give_way(exam, student, other) and are_neighbors_in(exam, room, theirs, place))
    }
  }

  claim sits_at(exam.seating(), student.roll, place)

  if room.seat_at(place.row, place.column) is some(seat) {
    prove exam.seats().has(seat)
    prove every p in exam.seating().placed { exam.students.get(p.student.roll) == p.student } by {
      every_seat_works_and_has_the_right_class(exam, p)
    }

    prove every p in exam.seating().placed {
      p.seat.place.room != room.id or room.has(p.seat.place)
    }
  }
}

// Whatever the change is, the teacher hears of those whose seats it changes, and of nobody else.
pub proof fn every_move_is_told(before: Exam, after: Exam, p: Placement) {
  require records(before, before.seating())
  require before.seating().placed.has(p) and after.students.has(p.student.roll)
  claim moves(before, after.seating()).any(move => move.roll == p.student.roll)
    == not sits_at(after.seating(), p.student.roll, p.seat.place)

  if after.students.get(p.student.roll) is some(student) {
    prove after.students.values().has(student)
    prove after.seating().everyone().has(student)
  }
}

spec fn sits_at(seating: Seating, roll: Text, place: Place) -> Bool {
  any p in seating.placed { p.student.roll == roll and is_at(p.seat.place, place) }
}

spec fn is_at(a: Place, b: Place) -> Bool {
  a.room == b.room and a.row == b.row and a.column == b.column
}

spec fn is_usable_by(student: Student, room: Room, place: Place) -> Bool {
  room.id == place.room
    and room.grid.get(place.row)?.get(place.column) is some(marks)
    and marks.class == student.class
    and not marks.is_broken
}

// Of two neighbors who are kept apart, one has to go. It's never a student with access needs, if
// the other has none.
spec fn may_give_way(exam: Exam, student: Student, other: Student) -> Bool {
  exam.keeps_apart(other.class, student.class) and (other.needs_access or not student.needs_access)
}

// A stricter rule, or longer benches, can make neighbors of two seats that weren't.
spec fn are_neighbors_in(exam: Exam, room: Room, a: Place, b: Place) -> Bool {
  a.room == room.id
    and exam.rule.are_neighbors(room.place(a.row, a.column), room.place(b.row, b.column))
}
