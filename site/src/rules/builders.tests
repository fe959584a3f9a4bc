// The steps that a test builds its exam from.
import time
import ./brush { Stroke, whole }
import ./exam { Exam }
import ./room { Layout, Room }
import ./sitting { Draft }
import ./student { Student }

// Blank rooms with three benches across, and their usual marks.
pub fn blank_hall(room_count: Size, rows: Size = 6, bench_size: Size = 2) -> Exam {
  var exam = Exam()
  layout = Layout { rows, benches: 3, bench_size, door: :front_left }
  for number in 1..=room_count { _ = exam.add_room(Room("Room {number}", layout)) }
  exam
}

// Just the rooms with these ids are upstairs.
pub fn with_upstairs(take exam: Exam, ids: [Int]) -> Exam {
  for room in copy exam.rooms {
    var changed = room
    changed.is_upstairs = ids.has(room.id)
    exam.put_room(changed)
  }

  exam
}

// Checkers a whole room with the brush. One class alone gets every other seat.
pub fn checker(edit exam: Exam, id: Int, classes: [Int]) {
  area = whole(exam.room(id) else panic("no room"))
  exam = Stroke { room: id, area, brush: :paint(:checks, classes) }.applied_to(exam)
}

// Adds a class whose roll numbers are the prefix and then 01, 02 and so on.
pub fn enroll_class(edit exam: Exam, name: Str, code: Str, prefix: Str, size: Int) {
  class = exam.add_class(name, code)
  for n in 1..=size {
    expect exam.enroll(Student { roll: "{prefix}{n.zero_pad(2)}", class })
  }
}

// Adds Class 1, Class 2 and so on, of these sizes, with roll numbers from 101 and 201.
pub fn with_classes(take exam: Exam, sizes: [Int]) -> Exam {
  for at, size in sizes {
    number = 1 + at
    enroll_class(edit exam, "Class {number}", "C{number}", "{number}", size)
  }

  exam
}

// Adds Class 9, Class 10 and so on, of these sizes, with roll numbers from 9A01 and 10A01.
pub fn with_grades(take exam: Exam, sizes: [Int], from: Int = 9) -> Exam {
  for at, size in sizes {
    grade = from + at
    enroll_class(edit exam, "Class {grade}", "C{grade}", "{grade}A", size)
  }

  exam
}

pub fn march(day: Int) -> time.Date? { time.Date.of(2027, 3, day) }

// Adds a sitting on this day of March 2027.
pub fn sit(edit exam: Exam, day: Int, papers: [Draft], hours: Str = "") {
  at = exam.add_sitting(march(day), hours)
  for draft in papers { exam.put_paper(at, none, draft) }
}

// Adds a sitting on 8 March, at which class 1 writes "Paper 1", and so on.
pub fn with_one_sitting(take exam: Exam) -> Exam {
  papers = exam.classes.keys().map(class => Draft { name: "Paper {class}", classes: [class] })
  sit(edit exam, 8, papers)
  exam
}
