// Helpers that let a test draw a room as text, with a line for each row and a space for each aisle.
// A letter is a class, from a for class 1, and a capital is near the door. "." is unpainted, and
// "x" is broken.
import ./builders { with_classes }
import ./exam { Exam }
import ./room { Layout, Marks, Room }

pub fn sketch(rows: [Str], id: Int = 1) -> Room {
  benches = rows[0].split(' ').list()
  layout = Layout {
    rows: rows.size,
    benches: benches.size,
    bench_size: benches[0].size,
    door: :front_left,
  }

  var room = Room("Room {id}", layout).with_id(id)
  for row, line in rows {
    for column, letter in line.replace(" ", "").bytes { room.mark(row, column, marks_for(letter)) }
  }

  room
}

fn marks_for(letter: u8) -> Marks {
  match letter {
    '.' => Marks {}
    'x' => Marks { is_broken: true, class: 1 }
    'A'..='Z' => Marks { class: Int(letter - 'A') + 1, is_near_door: true }
    else => Marks { class: Int(letter - 'a') + 1 }
  }
}

pub fn picture(room: Room) -> List<Text> {
  room.grid.map(row => {
    row.chunks(room.layout.bench_size).map(bench => bench.map(letter_for).join("")).join(" ")
  })
}

fn letter_for(marks: Marks) -> Text {
  if marks.is_broken { return "x" }
  class = marks.class else return "."
  "{Char(u8(class - 1) + if marks.is_near_door { 'A' } else { 'a' })}"
}

// An exam in these rooms, with so many students for each class. Their roll numbers run from 101
// for class a, from 201 for class b, and so on.
pub fn exam_in(rooms: [List<Text>], enrollment: [Int]) -> Exam {
  var exam = with_classes(Exam(), enrollment)
  for at, rows in rooms { _ = exam.add_room(sketch(rows, id: at + 1)) }
  exam
}

// Where everyone sits, as in "101 1:A2" for seat A2 of room 1, in order of roll number.
pub fn whereabouts(exam: Exam) -> List<Text> {
  seating = exam.seating()
  seated = seating.placed.map(p => "{p.student.roll} {p.seat.place.room}:{p.seat.place.label()}")
  (seated + seating.unseated.map(student => "{student.roll} unseated")).sorted()
}
