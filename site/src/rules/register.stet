// Every student with their class and their seat, in order of roll number.
import fields
import ./exam { Exam }
import ./rolls { roll_order }
import ./seating { Seating }
import ./student { Student }

// An unseated student's room is "Unseated", and their seat is empty.
pub data Line { roll: Text, name: Text, class: Text, needs_access: Bool, room: Text, seat: Text }

pub Line is fields.Fields

pub fn register(exam: Exam, seating: Seating) -> List<Line> {
  claim is_permutation(
    result.map(line => line.roll),
    seating.everyone().map(student => student.roll),
  )
  claim every p in seating.placed {
    any line in result {
      is_about(exam, line, p.student)
        and line.seat == p.seat.place.label()
        and any room in exam.rooms { room.id == p.seat.place.room and line.room == room.name }
    }
  }

  claim every student in seating.unseated {
    any line in result {
      is_about(exam, line, student) and line.room == "Unseated" and line.seat == ""
    }
  }

  seated = seating.placed.map(p => {
    line_for(exam, p.student, exam.room_name(p.seat.place), p.seat.place.label())
  })

  unseated = seating.unseated.map(student => line_for(exam, student, "Unseated", ""))
  spec lines = seated + unseated
  prove lines.map(line => line.roll) == seating.everyone().map(student => student.roll)
  sorted = (seated + unseated).sorted_by(line => roll_order(line.roll))
  proof permutation_map(sorted, lines, line => line.roll)
  sorted
}

spec fn is_about(exam: Exam, line: Line, student: Student) -> Bool {
  line.roll == student.roll
    and line.name == student.name
    and line.needs_access == student.needs_access
    and line.class == exam.classes.get(student.class)?.name
}

fn line_for(exam: Exam, student: Student, room: Str, seat: Str) -> Line {
  class = exam.classes.get(student.class) else panic("a student is in one of the exam's classes")
  Line {
    roll: student.roll,
    name: student.name,
    class: class.name,
    needs_access: student.needs_access,
    room,
    seat,
  }
}
