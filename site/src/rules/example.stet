// The made-up school that a first visit opens with.
import time
import ./auto_paint { paint_missing }
import ./exam { Exam, Heading }
import ./class { suggest_code }
import ./place { ClassId }
import ./room { Layout, Marks, Room }
import ./sitting { Draft }
import ./student { Student }

pub const example_school = "Gulmohar Secondary School"

const given_names = [
  "Aarav", "Aditi", "Anjali", "Arjun", "Bhavna", "Chetan", "Deepa", "Divya", "Farhan", "Gauri",
  "Gurpreet", "Harsh", "Imran", "Ishita", "Joseph", "Kavya", "Lakshmi", "Manoj", "Meera", "Nikhil",
  "Pooja", "Pranav", "Rahul", "Riya", "Sana", "Suresh", "Tanvi", "Tenzin", "Varun", "Zoya",
]

const family_names = [
  "Sharma", "Iyer", "Khan", "Das", "Patil", "Reddy", "Singh", "Nair", "Banerjee", "D'Souza",
  "Gupta", "Menon", "Joshi", "Ansari", "Rao", "Chauhan", "Bora",
]

const access_rolls = ["8A17", "9B05", "10A21"]

pub fn example() -> Exam {
  var exam = Exam()
  exam.heading = Heading { school: example_school, title: "Annual Examination" }

  eight = enroll_class(edit exam, "Class 8", [("8A", 24), ("8B", 22)])
  nine = enroll_class(edit exam, "Class 9", [("9A", 28), ("9B", 26)])
  ten = enroll_class(edit exam, "Class 10", [("10A", 25), ("10B", 23)])
  science = enroll_class(edit exam, "11 Science", [("11A", 16)])
  commerce = enroll_class(edit exam, "11 Commerce", [("11B", 14)])

  add_day(edit exam, 8, [
    Draft { name: "Geography", classes: [eight] },
    Draft { name: "Mathematics", classes: [nine] },
    Draft { name: "Science", classes: [ten] },
    Draft { name: "Physics", classes: [science] },
    Draft { name: "Economics", classes: [commerce] },
  ])

  // Sanskrit is an elective, and 11 Science has the day off.
  add_day(edit exam, 10, [
    Draft { name: "Mathematics", classes: [eight] },
    Draft { name: "Hindi", classes: [nine] },
    Draft { name: "Sanskrit", rolls: ["9A02", "9A05", "9A06", "9A07", "9B11", "9B20"] },
    Draft { name: "History", classes: [ten] },
    Draft { name: "Accountancy", classes: [commerce] },
  ])

  add_day(edit exam, 12, [
    Draft { name: "Hindi", classes: [eight] },
    Draft { name: "Science", classes: [nine] },
    Draft { name: "Mathematics", classes: [ten] },
    Draft { name: "English", classes: [science, commerce] },
  ])

  for room in rooms() { _ = exam.add_room(room) }
  paint_missing(edit exam) catch _ { panic("nobody had a seat to lose") }
  exam
}

fn enroll_class(edit exam: Exam, name: Str, sections: [(Str, Int)]) -> ClassId {
  class = exam.add_class(name, suggest_code(name))
  for (section, size) in sections {
    for number in 1..=size {
      roll = "{section}{number.zero_pad(2)}"
      given = given_names[(number - 1) * given_names.size / size]
      family = family_names[exam.students.size * 7 % family_names.size]
      needs_access = access_rolls.has(roll)
      _ = exam.enroll(Student { roll, name: "{given} {family}", class, needs_access })
    }
  }

  class
}

fn add_day(edit exam: Exam, day_of_march: Int, papers: [Draft]) {
  sitting = exam.add_sitting(time.Date.of(2027, 3, day_of_march), "9:30 to 12:30")
  for draft in papers {
    exam.put_paper(sitting, none, draft) catch _ { panic("the example's papers don't overlap") }
  }
}

fn rooms() -> List<Room> {
  classroom = Layout { rows: 6, benches: 3, bench_size: 2, door: :front_left }
  [
    with_broken(Room("Room 101", Layout { ..classroom, benches: 4 }), [(3, 5)]),
    Room("Room 102", Layout { ..classroom, door: :front_right }),
    with_broken(Room("Room 103", classroom), [(5, 0), (5, 1)]),
    Room("Library", Layout { rows: 5, benches: 3, bench_size: 3, door: :back_left }),
    Room("Science Lab", Layout { ..classroom, rows: 5 }),
  ]
}

fn with_broken(take room: Room, seats: [(Size, Size)]) -> Room {
  for (row, column) in seats { room.mark(row, column, Marks { is_broken: true }) }
  room
}

test "the example seats everyone, and those with access needs are near a door" {
  seating = example().seating()
  expect seating.placed.size == 178 and seating.unseated.is_empty()
  expect seating.placed.count(p => p.student.needs_access and p.seat.is_near_door) == 3
}
