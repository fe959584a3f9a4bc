import ./auto_paint { auto_paint }
import ./brush { Area, Brush, Cell, Stroke }
import ./counts { copies_to_print }
import ./place { NeighborRule }
import ./register { register }
import ./room_lists { groups }
import ./sketch { exam_in, whereabouts }
import ./student { Student }

type Few = Size where it < 4

type Step =
  | paint(Few, Few, Few)
  | break_seat(Few, Few)
  | enroll(Few, Bool)
  | withdraw(Few)
  | move(Few, Few, Few)
  | change_rule(NeighborRule)
  | paint_missing

// Each of these steps returns the students whom it's allowed to move.
fn take_step(edit exam: Exam, step: Step) -> List<Text> {
  match step {
    :paint(row, column, n) => return dab(edit exam, row, column, :paint(:solid, [n % 3 + 1]))
    :break_seat(row, column) => return dab(edit exam, row, column, :broken(true))
    :move(n, row, column) =>
      return try_move(edit exam, "10{n + 1}", exam.rooms[0].place(row, column))
    :enroll(n, needs_access) =>
      _ = exam.enroll(Student { roll: "0{n}", paper: n % 3 + 1, needs_access })
    :withdraw(n) => exam.withdraw("20{n}")
    :paint_missing => auto_paint(edit exam)
    :change_rule(rule) => {
      exam.rule = rule
      return exam.students.keys()
    }
  }

  []
}

fn dab(edit exam: Exam, row: Few, column: Few, brush: Brush) -> List<Text> {
  cell = Cell { row, column }
  exam = Stroke { room: 1, area: Area { from: cell, to: cell }, brush }.applied_to(exam)
  sitting_at(exam, exam.rooms[0].place(row, column))
}

fn try_move(edit exam: Exam, roll: Str, to: Place) -> List<Text> {
  (sitters, seated) = (sitting_at(exam, to), exam.seating().placed.size)
  exam = with_move(exam, roll, to) catch _ { return [] }
  placed = exam.seating().placed
  expect placed.any(p => p.student.roll == roll and p.seat.place == to) and placed.size >= seated
  sitters + [roll]
}

fn sitting_at(exam: Exam, place: Place) -> List<Text> {
  exam.students.values().filter(s => s.locked_seat == place).map(s => s.roll)
}

// The lists that are printed or exported have each student once, and agree with the counts.
fn check_lists(exam: Exam) {
  seating = exam.seating()
  rolls = exam.students.keys().sorted()
  listed = exam.rooms.flat_map(room => groups(exam, seating, room))
  on_doors = listed.flat_map(group => group.placed.map(p => p.student.roll))
  expect (on_doors + seating.unseated.map(student => student.roll)).sorted() == rolls
  expect register(exam, seating).map(line => line.roll).sorted() == rolls
  expect copies_to_print(exam, seating).sum(line => line.total) == on_doors.size + 2 * listed.size
}

test "once the seating is locked, a change moves only the students that it's about" (
  steps: List<Step>,
) {
  var exam = exam_in([["Ab ab", "bb ca", "ac ..", ".. .."], ["ca"]], [4, 4, 2])
  unlocked = whereabouts(exam)
  exam.lock()
  expect whereabouts(exam) == unlocked

  for step in steps {
    before = copy exam.students
    may_move = take_step(edit exam, step)
    exam.lock()
    for roll, student in exam.students {
      had = before.get(roll)?.locked_seat else continue
      expect student.locked_seat == had or may_move.has(roll)
    }

    check_lists(exam)
  }
}
