// The counting behind the promises about seats and enrollment.
part of tally_promises

import ./counts { spare_seats }
import ./seating { Seating, are_in_conflict }

proof fn each_student_is_counted(exam: Exam, class: ClassId) {
  claim exam.students.values().count(student => student.class == class)
    == seated_in(exam, class).size
      + exam.seating().unseated.count(student => student.class == class)

  prove exam.seating().everyone().count(student => student.class == class)
    == exam.students.values().count(student => student.class == class)
}

proof fn each_student_takes_a_seat(exam: Exam, class: ClassId) {
  claim seated_in(exam, class).size <= seats_for(exam, class).size

  prove exam.seating().placed.all_distinct(p => p.seat)
  prove seated_in(exam, class).all_distinct(p => p.seat)

  pigeonhole(seated_in(exam, class), p => p.seat, seats_for(exam, class))
}

proof fn no_seat_is_spare_while_one_waits(seating: Seating, class: ClassId) {
  claim seating.unseated.count(student => student.class == class) == 0
    or spare_seats(seating, class).size == 0
}

proof fn each_seat_is_used_or_spare(exam: Exam, class: ClassId) {
  require is_free_of_clashes(exam, class)
  claim seats_for(exam, class).size
    == seated_in(exam, class).size + spare_seats(exam.seating(), class).size

  spec seats = seats_for(exam, class)
  spec used = seated_in(exam, class).map(p => p.seat)
  spec spare = spare_seats(exam.seating(), class)
  prove every a in exam.seats() {
    every b in exam.seats() { not a.place.is_same_seat(b.place) or a.place == b.place }
  }

  prove every a in exam.seats() {
    every b in exam.seats() { a.place != b.place or a == b }
  }

  prove every p in exam.seating().placed {
    p.seat.class != class or (seats.has(p.seat) and used.has(p.seat))
  }

  prove every seat in used { seats.has(seat) }
  prove every seat in spare { seats.has(seat) }
  prove every p in exam.seating().placed {
    every seat in seats {
      p.seat == seat or not are_in_conflict(exam.spacing(), p.seat, seat)
    }
  }

  prove every seat in seats { used.has(seat) or exam.seating().open.has(seat) }
  prove every seat in seats { used.has(seat) or spare.has(seat) }
  prove exam.seats().all_distinct(seat => seat)
  prove seats.all_distinct(seat => seat)
  pigeonhole(seats, seat => seat, used + spare)
  prove exam.seating().placed.all_distinct(p => p.seat)
  prove seated_in(exam, class).all_distinct(p => p.seat)
  prove used.all_distinct(seat => seat)
  prove spare.all_distinct(seat => seat)
  prove every seat in spare { not used.has(seat) }
  prove (used + spare).all_distinct(seat => seat)
  pigeonhole(used + spare, seat => seat, seats)
}
