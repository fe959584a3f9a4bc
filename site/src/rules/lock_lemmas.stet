// The two halves of the proof that locking moves nobody.
part of lock_promises

import ./place { ClassId }
import ./seating { are_in_conflict }

proof fn locking_keeps_the_same_classes_apart(before: Exam, after: Exam) {
  require differ_only_in_locks(before, after)
  claim every a: ClassId {
    every b: ClassId { after.keeps_apart(a, b) == before.keeps_apart(a, b) }
  }

  prove every _, sitting in before.sittings {
    every id, _ in sitting.papers {
      every class: ClassId {
        sitting.involves(id, class, after.students) == sitting.involves(id, class, before.students)
      }
    }
  }
}

proof fn locking_keeps_a_seat(before: Exam, after: Exam, p: Placement) {
  require differ_only_in_locks(before, after) and records(after, before.seating())
  require before.seating().placed.has(p)
  claim is_kept(after.seating(), p)

  locking_keeps_the_same_classes_apart(before, after)
  every_seat_works_and_has_the_right_class(before, p)
  prove every q in before.seating().placed { before.students.get(q.student.roll) == q.student } by {
    every_seat_works_and_has_the_right_class(before, q)
  }

  if after.students.get(p.student.roll) is some(student)
      and after.rooms.first_where(room => room.id == p.seat.place.room) is some(room) {
    prove every q in before.seating().placed {
      q.seat.place.room != room.id or room.has(q.seat.place)
    }

    a_locked_seat_is_kept(after, student, room, p.seat.place)
    prove every q in after.seating().placed {
      q.seat.place.room != room.id or room.has(q.seat.place)
    }

    prove every q in after.seating().placed { after.students.get(q.student.roll) == q.student } by {
      every_seat_works_and_has_the_right_class(after, q)
    }
  }
}

proof fn locking_gives_no_seat(before: Exam, after: Exam, p: Placement) {
  require differ_only_in_locks(before, after)
  require every q in before.seating().placed { is_kept(after.seating(), q) }
  require after.seating().placed.has(p)
  claim is_kept(before.seating(), p)

  locking_keeps_the_same_classes_apart(before, after)
  every_seat_works_and_has_the_right_class(after, p)
  prove before.seats().has(p.seat)
  if before.students.get(p.student.roll) is some(student) {
    prove before.students.values().has(student)
    prove before.seating().everyone().has(student)
    prove every q in before.seating().placed {
      q.student.roll == p.student.roll or not are_in_conflict(before.spacing(), q.seat, p.seat)
    }

    prove before.seating().placed.any(q => q.student.roll == p.student.roll)
  }
}

spec fn is_kept(seating: Seating, p: Placement) -> Bool {
  any q in seating.placed {
    q.student.roll == p.student.roll
      and q.seat.place == p.seat.place
      and q.student.class == p.student.class
  }
}
