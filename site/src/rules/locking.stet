// While the seating is locked, a student moves only if their seat can't be theirs any more, or if
// the teacher moves them.
import ./exam { Exam }
import ./rolls { as_ranges }
import ./student { Student }

// Those whose locked seat isn't what it was, including anyone who has gained or lost one.
fn displaced(before: Exam, after: Exam) -> List<Student> {
  if not (before.is_locked and after.is_locked) { return [] }
  after.students.values().filter(student => {
    before.students.get(student.roll)?.locked_seat != student.locked_seat
  })
}

// Lists may have been printed by now, so the teacher is told of every seat that changes.
pub fn describe_moves(before: Exam, after: Exam) -> Text? {
  students = displaced(before, after)
  if students.is_empty() { return none }
  [student] = students else return "Seats have changed for {as_ranges(students.map(s => s.roll))}."
  place = student.locked_seat else return "{student.roll} has no seat now."
  "{student.roll} now sits in {after.room_name(place)}, {place.label()}."
}
