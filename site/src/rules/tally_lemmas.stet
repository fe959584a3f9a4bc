// The counting behind the promises about seats and enrollment.
part of tally_promises

import ./counts { spare_seats }
import ./seating { Seating }

proof fn each_student_is_counted(exam: Exam, paper: PaperId) {
  claim exam.students.values().count(student => student.paper == paper)
    == writers(exam, paper).size + exam.seating().unseated.count(student => student.paper == paper)

  prove exam.seating().everyone().count(student => student.paper == paper)
    == exam.students.values().count(student => student.paper == paper)
}

proof fn each_writer_takes_a_seat(exam: Exam, paper: PaperId) {
  claim writers(exam, paper).size <= seats_for(exam, paper).size

  prove exam.seating().placed.all_distinct(p => p.seat)
  prove writers(exam, paper).all_distinct(p => p.seat)

  pigeonhole(writers(exam, paper), p => p.seat, seats_for(exam, paper))
}

proof fn no_seat_is_spare_while_one_waits(seating: Seating, paper: PaperId) {
  claim seating.unseated.count(student => student.paper == paper) == 0
    or spare_seats(seating, paper).size == 0
}

proof fn each_seat_is_used_or_spare(exam: Exam, paper: PaperId) {
  require is_free_of_clashes(exam, paper)
  claim seats_for(exam, paper).size
    == writers(exam, paper).size + spare_seats(exam.seating(), paper).size

  spec seats = seats_for(exam, paper)
  spec used = writers(exam, paper).map(p => p.seat)
  spec spare = spare_seats(exam.seating(), paper)
  prove every a in exam.seats() {
    every b in exam.seats() { not a.place.is_same_seat(b.place) or a.place == b.place }
  }

  prove every a in exam.seats() {
    every b in exam.seats() { a.place != b.place or a == b }
  }

  prove every p in exam.seating().placed {
    p.seat.paper != paper or (seats.has(p.seat) and used.has(p.seat))
  }

  prove every seat in used { seats.has(seat) }
  prove every seat in spare { seats.has(seat) }
  prove every seat in seats { used.has(seat) or exam.seating().open.has(seat) }
  prove every seat in seats { used.has(seat) or spare.has(seat) }
  prove exam.seats().all_distinct(seat => seat)
  prove seats.all_distinct(seat => seat)
  pigeonhole(seats, seat => seat, used + spare)
  prove exam.seating().placed.all_distinct(p => p.seat)
  prove writers(exam, paper).all_distinct(p => p.seat)
  prove used.all_distinct(seat => seat)
  prove spare.all_distinct(seat => seat)
  prove every seat in spare { not used.has(seat) }
  prove (used + spare).all_distinct(seat => seat)
  pigeonhole(used + spare, seat => seat, seats)
}
