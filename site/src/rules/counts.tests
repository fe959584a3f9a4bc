import ./locking { settled }
import ./room { Layout, Marks }
import ./schools { made_up_exam, paper_ids }
import ./sketch { exam_in }
import ./student { Student }

fn sums(lines: [Copies]) -> List<Text> {
  lines.map(line => "{line.paper.code}: {line.seated}+{line.spares}={line.total}")
}

test "a packet counts students and not seats, and has spares only of the papers written there" {
  var exam = exam_in([["ab ab", "bc ca"], ["ab ab"]], [4, 2, 0])
  var second = exam.rooms[1]
  second.spares = 5
  exam.put_room(second)
  seating = exam.seating()
  expect sums(packet(exam, seating, exam.rooms[0])) == ["P1: 3+2=5", "P2: 2+2=4"]
  expect sums(packet(exam, seating, exam.rooms[1])) == ["P1: 1+5=6"]
  expect sums(copies_to_print(exam, seating)) == ["P1: 4+7=11", "P2: 2+2=4", "P3: 0+0=0"]
}

test "seats are compared with enrollment" {
  exam = exam_in([["ab xb", "cc dc", "d. .d"]], [3, 2, 3, 1])
  expect verdicts(exam) == ["2 short", "All seated", "1 blocked by clashes", "2 to spare"]
}

test "a seat that a clash blocks is neither enough nor spare" {
  expect verdicts(exam_in([["aabb b..."]], [3, 1])) == ["1 short, 1 blocked", "1 to spare"]
}

test "empty seats that clash with each other aren't all to spare" {
  expect verdicts(exam_in([["aa aa"]], [0])) == ["2 to spare"]
  expect verdicts(exam_in([["ab aa", "ba aa"]], [1, 2])) == ["3 to spare", "All seated"]
}

fn tally_of(exam: Exam, paper: PaperId) -> Tally {
  tallies(exam, exam.seating()).first_where(tally => tally.paper.id == paper) else panic("no paper")
}

// Some of the new roll numbers come before the made-up exam's, and some after.
fn enroll_another(edit exam: Exam, paper: PaperId) {
  number = exam.students.size
  expect exam.enroll(Student { roll: "{number + 1000 * (number % 2)}", paper })
  exam = settled(exam)
}

test "just as many more students get seats as there are said to be to spare" (
  seed: u32,
  is_locked: Bool,
) {
  var exam = made_up_exam(seed)
  if is_locked { exam.lock() }
  for paper in paper_ids {
    start = tally_of(exam, paper)
    for left in reverse 1..=start.spare {
      expect tally_of(exam, paper).verdict() == "{left} to spare"
      enroll_another(edit exam, paper)
    }

    if start.unseated == 0 { expect tally_of(exam, paper).verdict() == "All seated" }
    enroll_another(edit exam, paper)
    expect exam.seating().unseated.count(student => student.paper == paper) == start.unseated + 1
  }
}

// A room of one seat, which can't clash with anything.
fn add_seat(edit exam: Exam, paper: PaperId) {
  layout = Layout { rows: 1, benches: 1, bench_size: 1, door: :front_left }
  var room = Room(exam.add_room("Annex", layout), "Annex", layout)
  room.mark(0, 0, Marks { paper })
  exam.put_room(room)
}

test "painting the seats that are short and blocked seats everyone, with none to spare" (
  seed: u32,
) {
  var exam = made_up_exam(seed)
  exam.lock()
  for paper in paper_ids {
    start = tally_of(exam, paper)
    painted = exam.rooms.sum(room => room.grid.sum(row => {
      row.count(marks => marks.paper == paper and not marks.is_broken)
    }))

    expect start.seats == painted
    if start.unseated == 0 { continue }
    for _ in 0..start.short() + start.blocked() { add_seat(edit exam, paper) }
    expect tally_of(exam, paper).verdict() == "All seated"
  }
}

fn verdicts(exam: Exam) -> List<Text> {
  tallies(exam, exam.seating()).map(tally => tally.verdict())
}
