// What the page promises a school, for every exam. These follow from the claims in the other files,
// but are worded without the helpers that the filling uses, so a slip in one of those would show.
import ./counts { packet }
import ./exam { Exam }
import ./room { Room }
import ./seating { Placement }

pub proof fn nobody_shares_a_seat(exam: Exam, i: Size, j: Size) {
  require i < j < exam.seating().placed.size
  claim not are_apart_by(exam.seating().placed[i], exam.seating().placed[j], down: 0, across: 0)
}

pub proof fn nobody_can_copy(exam: Exam, a: Placement, b: Placement) {
  require exam.seating().placed.has(a) and exam.seating().placed.has(b)
  require a.student.paper == b.student.paper
  require exam.rule.crosses_aisles or a.seat.place.bench == b.seat.place.bench
  claim not are_apart_by(a, b, down: 0, across: 1)
  claim exam.rule.reach == :sideways or not are_apart_by(a, b, down: 1, across: 0)
  claim exam.rule.reach != :all_round or not are_apart_by(a, b, down: 1, across: 1)
}

// A student is left out only if each seat for their paper is taken, or is next to one of its
// writers.
pub proof fn nobody_is_left_out_needlessly(exam: Exam) {
  claim every student in exam.seating().unseated {
    every seat in exam.seats() {
      seat.paper != student.paper or any p in exam.seating().placed {
        p.seat.place == seat.place
          or (p.student.paper == seat.paper and exam.rule.are_neighbors(p.seat.place, seat.place))
      }
    }
  }
}

pub proof fn nobody_goes_without_a_paper(exam: Exam, room: Room, p: Placement) {
  require exam.seating().placed.has(p) and p.seat.place.room == room.id
  claim any line in packet(exam, exam.seating(), room) { line.paper.id == p.student.paper }

  prove exam.seating().everyone().has(p.student)
}

// Whether two students are in one room, this many rows and columns apart.
spec fn are_apart_by(a: Placement, b: Placement, down: Int, across: Int) -> Bool {
  a.seat.place.room == b.seat.place.room
    and (a.seat.place.row - b.seat.place.row).abs() == down
    and (a.seat.place.column - b.seat.place.column).abs() == across
}
