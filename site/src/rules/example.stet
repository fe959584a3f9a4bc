// The made-up school that a first visit opens with.
import time
import ./auto_paint { auto_paint }
import ./exam { Exam, Heading }
import ./class { suggest_code }
import ./room { Layout, Marks, Room }
import ./student { Student }

pub const example_school = "Gulmohar Secondary School"

const given_names = [
  "Aarav", "Aditi", "Anjali", "Arjun", "Bhavna", "Chetan", "Deepa", "Divya", "Farhan", "Gauri",
  "Gurpreet", "Harsh", "Imran", "Ishita", "Joseph", "Kavya", "Lakshmi", "Manoj", "Meera", "Nikhil",
  "Pooja", "Pranav", "Rahul", "Riya", "Sana", "Suresh", "Tanvi", "Tenzin", "Varun", "Zoya",
]

const family_names = [
  "Sharma", "Iyer", "Khan", "Das", "Patil", "Reddy", "Singh", "Nair", "Banerjee", "D'Souza",
  "Gupta", "Menon", "Joshi", "Ansari", "Rao", "Chauhan", "Bora",
]

const access_rolls = ["8A17", "9B05", "10A21"]

pub fn example() -> Exam {
  var exam = Exam()
  exam.heading = Heading { school: example_school, title: "Annual Examination" }
  _ = exam.add_sitting(time.Date.of(2027, 3, 8), "9:30 to 12:30")

  enroll_class(edit exam, "Class 8 English", [("8A", 24), ("8B", 22)])
  enroll_class(edit exam, "Class 9 Mathematics", [("9A", 28), ("9B", 26)])
  enroll_class(edit exam, "Class 10 Science", [("10A", 25), ("10B", 23)])
  enroll_class(edit exam, "Class 11 Economics", [("11A", 30)])

  classroom = Layout { rows: 6, benches: 3, bench_size: 2, door: :front_left }
  add_room(edit exam, "Room 101", Layout { ..classroom, benches: 4 }, broken: [(3, 5)])
  add_room(edit exam, "Room 102", Layout { ..classroom, door: :front_right })
  add_room(edit exam, "Room 103", classroom, broken: [(5, 0), (5, 1)])
  add_room(edit exam, "Library", Layout { rows: 5, benches: 3, bench_size: 3, door: :back_left })
  add_room(edit exam, "Science Lab", Layout { ..classroom, rows: 5 })
  auto_paint(edit exam)
  exam
}

fn enroll_class(edit exam: Exam, name: Str, sections: [(Str, Int)]) {
  class = exam.add_class(name, suggest_code(name))
  for (section, size) in sections {
    for number in 1..=size {
      roll = "{section}{number.zero_pad(2)}"
      given = given_names[(number - 1) * given_names.size / size]
      family = family_names[exam.students.size * 7 % family_names.size]
      needs_access = access_rolls.has(roll)
      _ = exam.enroll(Student { roll, name: "{given} {family}", class, needs_access })
    }
  }
}

fn add_room(edit exam: Exam, name: Str, layout: Layout, broken: List<(Size, Size)> = []) {
  id = exam.add_room(name, layout)
  var room = Room(id, name, layout)
  for (row, column) in broken { room.mark(row, column, Marks { is_broken: true }) }
  exam.put_room(room)
}

test "the example seats everyone, and those with access needs are near a door" {
  seating = example().seating()
  expect seating.placed.size == 178 and seating.unseated.is_empty()
  expect seating.placed.count(p => p.student.needs_access and p.seat.is_near_door) == 3
}
