// What the comparison of seats with enrollment means, for every exam.
import ./counts { Tally, tallies }
import ./exam { Exam }
import ./place { PaperId }
import ./room { Seat }
import ./seating { Placement }

part tally_lemmas

pub proof fn the_figures_add_up(exam: Exam, tally: Tally) {
  require tallies(exam, exam.seating()).has(tally)
  claim tally.enrolled == writers(exam, tally.paper.id).size + tally.unseated
  claim writers(exam, tally.paper.id).size <= tally.seats

  // The verdict accounts for each unseated student once, and offers no seat while one is waiting.
  claim if tally.short() returns short and tally.blocked() returns blocked {
    short >= 0 and blocked >= 0 and short + blocked == tally.unseated
  }

  claim tally.unseated == 0 or tally.spare == 0

  each_student_is_counted(exam, tally.paper.id)
  each_writer_takes_a_seat(exam, tally.paper.id)
  no_seat_is_spare_while_one_waits(exam.seating(), tally.paper.id)
}

// Then every seat counts: nobody is said to be blocked, and the rest of the seats are to spare.
pub proof fn the_figures_are_plain_if_nothing_clashes(exam: Exam, tally: Tally) {
  require tallies(exam, exam.seating()).has(tally)
  require is_free_of_clashes(exam, tally.paper.id)
  claim tally.unseated == max(tally.enrolled - tally.seats, 0)
  claim tally.spare == max(tally.seats - tally.enrolled, 0)

  the_figures_add_up(exam, tally)
  each_seat_is_used_or_spare(exam, tally.paper.id)
}

spec fn writers(exam: Exam, paper: PaperId) -> [Placement] {
  exam.seating().placed.filter(p => p.student.paper == paper)
}

spec fn seats_for(exam: Exam, paper: PaperId) -> [Seat] {
  exam.seats().filter(seat => seat.paper == paper)
}

spec fn is_free_of_clashes(exam: Exam, paper: PaperId) -> Bool {
  every a in seats_for(exam, paper) {
    every b in seats_for(exam, paper) { not exam.rule.are_neighbors(a.place, b.place) }
  }
}
