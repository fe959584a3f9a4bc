// Every student with their paper and their seat, in order of roll number.
import fields
import ./exam { Exam }
import ./rolls { roll_order }
import ./seating { Seating }
import ./student { Student }

// An unseated student's room is "Unseated", and their seat is empty.
pub data Line { roll: Text, name: Text, paper: Text, needs_access: Bool, room: Text, seat: Text }

pub Line is fields.Fields

pub fn register(exam: Exam, seating: Seating) -> List<Line> {
  seated = seating.placed.map(p => {
    line_for(exam, p.student, exam.room_name(p.seat.place), p.seat.place.label())
  })

  unseated = seating.unseated.map(student => line_for(exam, student, "Unseated", ""))
  (seated + unseated).sorted_by(line => roll_order(line.roll))
}

fn line_for(exam: Exam, student: Student, room: Str, seat: Str) -> Line {
  paper = exam.papers.get(student.paper) else panic("a student writes one of the exam's papers")
  Line {
    roll: student.roll,
    name: student.name,
    paper: paper.name,
    needs_access: student.needs_access,
    room,
    seat,
  }
}
