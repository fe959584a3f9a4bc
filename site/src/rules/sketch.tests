// Helpers that let a test draw a room as text, with a line for each row and a space for each aisle.
// A letter is a class, from a for class 1, and a capital is near the door. "." is unpainted, and
// "x" is broken.
import time
import ./brush { Stroke, whole }
import ./exam { Exam }
import ./room { Layout, Marks, Room }
import ./sitting { Draft }
import ./student { Student }

pub fn sketch(rows: [Str], id: Int = 1) -> Room {
  benches = rows[0].split(' ').list()
  layout = Layout {
    rows: rows.size,
    benches: benches.size,
    bench_size: benches[0].size,
    door: :front_left,
  }

  var room = Room(id, "Room {id}", layout)
  for row, line in rows {
    for column, letter in line.replace(" ", "").bytes { room.mark(row, column, marks_for(letter)) }
  }

  room
}

fn marks_for(letter: u8) -> Marks {
  match letter {
    '.' => Marks {}
    'x' => Marks { is_broken: true, class: 1 }
    'A'..='Z' => Marks { class: Int(letter - 'A') + 1, is_near_door: true }
    else => Marks { class: Int(letter - 'a') + 1 }
  }
}

pub fn picture(room: Room) -> List<Text> {
  room.grid.map(row => {
    row.chunks(room.layout.bench_size).map(bench => bench.map(letter_for).join("")).join(" ")
  })
}

fn letter_for(marks: Marks) -> Text {
  if marks.is_broken { return "x" }
  class = marks.class else return "."
  "{Char(u8(class - 1) + if marks.is_near_door { 'A' } else { 'a' })}"
}

// An exam in these rooms, with so many students for each class. Their roll numbers run from 101
// for class a, from 201 for class b, and so on.
pub fn exam_in(rooms: [List<Text>], enrollment: [Int]) -> Exam {
  var exam = Exam()
  for count in enrollment {
    number = exam.classes.size + 1
    class = exam.add_class("Class {number}", "C{number}")
    for n in 1..=count {
      expect exam.enroll(Student { roll: "{class * 100 + n}", class })
    }
  }

  for rows in rooms {
    id = exam.add_room("", sketch(rows).layout)
    exam.put_room(sketch(rows, id: id))
  }

  exam
}

// Where everyone sits, as in "101 1:A2" for seat A2 of room 1, in order of roll number.
pub fn whereabouts(exam: Exam) -> List<Text> {
  seating = exam.seating()
  seated = seating.placed.map(p => "{p.student.roll} {p.seat.place.room}:{p.seat.place.label()}")
  (seated + seating.unseated.map(student => "{student.roll} unseated")).sorted()
}

// A locked exam with no seat to spare. Row A has 6A01, 7A02, 6A03 and 7A04, and row B has 7A01,
// 6A02, 7A03 and 6A04. Only 6A01 has access needs.
pub fn full_and_locked() -> Exam {
  var exam = exam_in([["AB ab", "ba ba"]], [])
  for grade in [6, 7] {
    class = exam.add_class("Class {grade}", "C{grade}")
    for n in 1..=4 { expect exam.enroll(Student { roll: "{grade}A0{n}", class }) }
  }

  exam.set_access("6A01", true)
  exam.lock()
  exam
}

// An unlocked exam. Room 1 has 9A03, 10A01, 9A01 and 10A02, and Room 2 has 9A02, 10A03, 9A04 and
// 10A04. Only 9A03 has access needs.
pub fn two_rooms() -> Exam {
  var exam = exam_in([["AB ab"], ["AB ab"]], [])
  for grade in [9, 10] {
    class = exam.add_class("Class {grade}", "C{grade}")
    for n in 1..=4 { expect exam.enroll(Student { roll: "{grade}A0{n}", class }) }
  }

  exam.set_access("9A03", true)
  exam
}

// Just the rooms with these ids are upstairs.
pub fn with_upstairs(take exam: Exam, ids: [Int]) -> Exam {
  for room in copy exam.rooms {
    var changed = room
    changed.is_upstairs = ids.has(room.id)
    exam.put_room(changed)
  }

  exam
}

pub fn march(day: Int) -> time.Date? { time.Date.of(2027, 3, day) }

// Adds a sitting on this day of March 2027.
pub fn sit(edit exam: Exam, day: Int, papers: [Draft], hours: Str = "") {
  at = exam.add_sitting(march(day), hours)
  for draft in papers { exam.put_paper(at, none, draft) }
}

// Adds a sitting on 8 March, at which class 1 writes "Paper 1", and so on.
pub fn with_one_sitting(take exam: Exam) -> Exam {
  papers = exam.classes.keys().map(class => Draft { name: "Paper {class}", classes: [class] })
  sit(edit exam, 8, papers)
  exam
}

// A locked exam with sittings on 8 and 10 March. Room 1's row A has 9A01, 11A02, 9A03 and 11A04,
// and its row B has 11A01, 9A02, 11A03 and 9A04. Room 2 has 11A05, 11B01, 9A05 and 11B02.
pub fn exam_week() -> Exam {
  var exam = exam_in([["AB ab", "ba ba"], ["BC ac"]], [])
  for (name, section, size) in [
    ("Class 9", "9A", 5), ("11 Science", "11A", 5), ("11 Commerce", "11B", 2),
  ] {
    class = exam.add_class(name, section)
    for n in 1..=size { expect exam.enroll(Student { roll: "{section}0{n}", class }) }
  }

  sit(edit exam, 8, [
    Draft { name: "Mathematics", classes: [1] },
    Draft { name: "Physics", classes: [2] },
  ])
  sit(edit exam, 10, [
    Draft { name: "Hindi", classes: [1] },
    Draft { name: "Sanskrit", rolls: ["9A02", "9A05"] },
    Draft { name: "Accountancy", classes: [3] },
  ])

  exam.lock()
  exam
}

// Adds Class 9, Class 10 and so on, of these sizes, with roll numbers from 9A01 and 10A01.
pub fn with_grades(take exam: Exam, sizes: [Int]) -> Exam {
  for at, size in sizes {
    grade = 9 + at
    class = exam.add_class("Class {grade}", "C{grade}")
    for n in 1..=size {
      expect exam.enroll(Student { roll: "{grade}A{n.zero_pad(2)}", class })
    }
  }

  exam
}

// Blank rooms with three benches across, and their usual marks.
pub fn blank_hall(room_count: Size, rows: Size = 6, bench_size: Size = 2) -> Exam {
  var exam = Exam()
  for number in 1..=room_count {
    _ = exam.add_room("Room {number}", Layout { rows, benches: 3, bench_size, door: :front_left })
  }

  exam
}

// Checkers a whole room with the brush. One class alone gets every other seat.
pub fn checker(edit exam: Exam, id: Int, classes: [Int]) {
  area = whole(exam.room(id) else panic("no room"))
  exam = Stroke { room: id, area, brush: :paint(:checks, classes) }.applied_to(exam)
}

// Two classes that share a paper, on seats that clash, with 3 seated. If 10A01 left for the blank
// seat in Room 1, then 9A01 would take the seat that blocks all the others.
pub fn tangled() -> Exam {
  var exam = with_grades(exam_in([["A"], ["BAB", ".b."]], []), [1, 5])
  exam.put_room(exam.rooms[0].repainted(_ => none))
  exam.set_access("10A01", true)
  sit(edit exam, 8, [Draft { name: "English", classes: [1, 2] }])
  exam
}
