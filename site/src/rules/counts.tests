import ./builders { sit, with_one_sitting }
import ./locking { settled }
import ./room { Layout, Marks }
import ./schools { made_up_exam, made_up_week, class_ids }
import ./sitting { Draft }
import ./sketch { exam_in }
import ./student { Student }

fn sums(lines: [Copies]) -> List<Text> {
  lines.map(line => "{line.paper.name}: {line.seated}+{line.spares}={line.total}")
}

test "a packet counts students and not seats, and has spares only of the papers written there" {
  var exam = with_one_sitting(exam_in([["ab ab", "bc ca"], ["ab ab"]], [4, 2, 0]))
  var second = exam.rooms[1]
  second.spares = 5
  exam.put_room(second)
  (seating, sitting) = (exam.seating(), exam.sittings.values()[0])
  expect sums(packet(exam, seating, exam.rooms[0], sitting)) == ["Paper 1: 3+2=5", "Paper 2: 2+2=4"]
  expect sums(packet(exam, seating, exam.rooms[1], sitting)) == ["Paper 1: 1+5=6"]
  expect sums(copies_to_print(exam, seating, sitting))
    == ["Paper 1: 4+7=11", "Paper 2: 2+2=4", "Paper 3: 0+0=0"]
}

test "seats are compared with enrollment" {
  exam = exam_in([["ab xb", "cc dc", "d. .d"]], [3, 2, 3, 1])
  expect verdicts(exam) == ["2 short", "All seated", "1 blocked by clashes", "2 to spare"]
}

test "a seat that a clash blocks is neither enough nor spare" {
  expect verdicts(exam_in([["aabb b..."]], [3, 1])) == ["1 short, 1 blocked", "1 to spare"]
}

test "empty seats that clash with each other aren't all to spare" {
  expect verdicts(exam_in([["aa aa"]], [0])) == ["2 to spare"]
  expect verdicts(exam_in([["ab aa", "ba aa"]], [1, 2])) == ["3 to spare", "All seated"]
}

fn tally_of(exam: Exam, class: ClassId) -> Tally {
  tallies(exam, exam.seating()).first_where(tally => tally.class.id == class) else panic("no class")
}

// Some of the new roll numbers come before the made-up exam's, and some after.
fn enroll_another(edit exam: Exam, class: ClassId) {
  number = exam.students.size
  expect exam.enroll(Student { roll: "{number + 1000 * (number % 2)}", class })
  exam = settled(exam)
}

test "just as many more students get seats as there are said to be to spare" (
  seed: u32,
  is_locked: Bool,
) {
  // Until the seating is locked, a newcomer can also take a seat from a class that shares a paper.
  var exam = if is_locked { made_up_week(seed) } else { made_up_exam(seed) }
  if is_locked { exam.lock() }
  for class in class_ids {
    start = tally_of(exam, class)
    for left in reverse 1..=start.spare {
      expect tally_of(exam, class).verdict() == "{left} to spare"
      enroll_another(edit exam, class)
    }

    if start.unseated == 0 { expect tally_of(exam, class).verdict() == "All seated" }
    enroll_another(edit exam, class)
    expect exam.seating().unseated.count(student => student.class == class) == start.unseated + 1
  }
}

// A room of one seat, which can't clash with anything.
fn add_seat(edit exam: Exam, class: ClassId) {
  var room = Room("Annex", Layout { rows: 1, benches: 1, bench_size: 1, door: :front_left })
  room.mark(0, 0, Marks { class })
  _ = exam.add_room(room)
}

test "painting the seats that are short and blocked seats everyone, with none to spare" (
  seed: u32,
) {
  var exam = made_up_week(seed)
  exam.lock()
  for class in class_ids {
    start = tally_of(exam, class)
    painted = exam.rooms.sum(room => room.grid.sum(row => {
      row.count(marks => marks.class == class and not marks.is_broken)
    }))

    expect start.seats == painted
    if start.unseated == 0 { continue }
    for _ in 0..start.short() + start.blocked() { add_seat(edit exam, class) }
    expect tally_of(exam, class).verdict() == "All seated"
  }
}

fn verdicts(exam: Exam) -> List<Text> {
  tallies(exam, exam.seating()).map(tally => tally.verdict())
}

test "seats to spare are for each class taken alone, but not beside another's student" {
  var exam = exam_in([["ab"]], [0, 0])
  sit(edit exam, 8, [Draft { name: "English", classes: [1, 2] }])
  expect verdicts(exam) == ["1 to spare", "1 to spare"]
  enroll_another(edit exam, 1)
  expect verdicts(exam) == ["All seated", "All seated"]
  enroll_another(edit exam, 2)
  expect verdicts(exam) == ["All seated", "1 blocked by clashes"]
}
