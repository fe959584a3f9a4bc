// What the comparison of seats with enrollment means, for every exam.
import ./counts { Tally, tallies }
import ./exam { Exam }
import ./place { ClassId }
import ./room { Seat }
import ./seating { Placement }

part tally_lemmas

pub proof fn the_figures_add_up(exam: Exam, tally: Tally) {
  require tallies(exam, exam.seating()).has(tally)
  claim tally.enrolled == seated_in(exam, tally.class.id).size + tally.unseated
  claim seated_in(exam, tally.class.id).size <= tally.seats

  // The verdict accounts for each unseated student once, and offers no seat while one is waiting.
  claim if tally.short() returns short and tally.blocked() returns blocked {
    short >= 0 and blocked >= 0 and short + blocked == tally.unseated
  }

  claim tally.unseated == 0 or tally.spare == 0

  each_student_is_counted(exam, tally.class.id)
  each_student_takes_a_seat(exam, tally.class.id)
  no_seat_is_spare_while_one_waits(exam.seating(), tally.class.id)
}

// Then every seat counts: nobody is said to be blocked, and the rest of the seats are to spare.
pub proof fn the_figures_are_plain_if_nothing_clashes(exam: Exam, tally: Tally) {
  require tallies(exam, exam.seating()).has(tally)
  require is_free_of_clashes(exam, tally.class.id)
  claim tally.unseated == max(tally.enrolled - tally.seats, 0)
  claim tally.spare == max(tally.seats - tally.enrolled, 0)

  the_figures_add_up(exam, tally)
  each_seat_is_used_or_spare(exam, tally.class.id)
}

spec fn seated_in(exam: Exam, class: ClassId) -> [Placement] {
  exam.seating().placed.filter(p => p.student.class == class)
}

spec fn seats_for(exam: Exam, class: ClassId) -> [Seat] {
  exam.seats().filter(seat => seat.class == class)
}

spec fn is_free_of_clashes(exam: Exam, class: ClassId) -> Bool {
  every a in seats_for(exam, class) {
    every b in exam.seats() {
      not (exam.keeps_apart(class, b.class) and exam.rule.are_neighbors(a.place, b.place))
    }
  }
}
