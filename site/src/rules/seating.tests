import ./builders { with_upstairs }
import ./exam { Exam }
import ./place { Place }
import ./room { Room }
import ./schools { made_up_week, must_sit_apart }
import ./sketch { exam_in, sketch, whereabouts }

fn pupil(roll: Str, class: Int, needs_access: Bool = false) -> Student {
  Student { roll, class, needs_access }
}

fn outcome(rows: [Str], students: [Student]) -> List<Text> {
  seating = fill(students, sketch(rows).seats(), Spacing {})
  seating.placed.map(p => "{p.student.roll} {p.seat.place.label()}").sorted()
    + seating.unseated.map(student => "{student.roll} unseated")
}

test "roll numbers run down the columns of their own class" {
  students = [pupil("1", 1), pupil("2", 1), pupil("3", 1), pupil("4", 2)]
  expect outcome(["ab", "ba", "ab"], students) == ["1 A1", "2 C1", "3 B2", "4 B1"]
}

test "a seat stays empty if its neighbor is a classmate" {
  students = [pupil("1", 1), pupil("2", 1), pupil("3", 1)]
  expect outcome(["aa", "aa"], students) == ["1 A1", "2 B2", "3 unseated"]
}

test "nobody gets a broken seat, or one for another class" {
  expect outcome(["xb"], [pupil("1", 1)]) == ["1 unseated"]
}

test "a student with access needs gets the seat near the door, whatever their roll number" {
  students = [pupil("1", 1), pupil("2", 1), pupil("3", 1, needs_access: true)]
  expect outcome(["ab Ab"], students) == ["1 A1", "3 A3", "2 unseated"]
}

test "with no marked seat, they get the one that's fewest steps from the door" {
  expect outcome(["ba", "cb", "bc", "ab"], [pupil("1", 1, needs_access: true)]) == ["1 A2"]
}

test "a locked seat is kept, unless it can no longer be used" {
  locked = Student { ..pupil("2", 1), locked_seat: sketch(["ab ab"]).place(0, 0) }
  expect outcome(["ab ab"], [pupil("1", 1), locked]) == ["1 A3", "2 A1"]
  expect outcome(["xb ab"], [locked]) == ["2 A3"]
}

test "an empty hall seats nobody" {
  expect outcome([".."], [pupil("1", 1)]) == ["1 unseated"]
  expect outcome(["ab"], []).is_empty()
}

// Where student 101, who has access needs, sits in these rooms.
fn choice(rooms: [List<Text>], upstairs: [Int]) -> Text {
  var exam = with_upstairs(exam_in(rooms, [1]), upstairs)
  exam.set_access("101", true)
  whereabouts(exam)[0]
}

test "any seat downstairs comes before one upstairs, where a mark counts for nothing" {
  expect choice([["A."], [".. .a"], [".. a."]], [1]) == "101 3:A3"
  expect choice([["A."], [".. .A"], [".. a."]], [1]) == "101 2:A4"
  expect choice([[".. .A"], [".a"], ["b."]], [1, 2]) == "101 2:A2"
}

// A slow model of an unlocked seating, from the rules' words. It reads the rooms' own grids.
fn modeled(exam: Exam) -> List<Text> {
  var taken = List<(Student, Place)>(), lines = List<Text>()
  for student in exam.students.values().sorted_by(s => (not s.needs_access, s.roll[..])) {
    var free = List<((Bool, Bool, Int), Place)>()
    for room in exam.rooms {
      for column in 0..room.layout.columns() {
        for row in 0..room.layout.rows {
          (marks, at) = (room.grid[row][column], room.place(row, column))
          is_ruled_out = taken.any(((other, theirs)) => {
            theirs == at
              or (exam.rule.are_neighbors(at, theirs)
                and must_sit_apart(exam, student.class, other.class))
          })

          if marks.class == student.class and not marks.is_broken and not is_ruled_out {
            free.push((rank(student, room, row, column), at))
          }
        }
      }
    }

    if free.sorted_by(seat => seat.0).first() is some((_, at)) {
      taken.push((student, at))
      lines.push("{student.roll} {at.room}:{at.label()}")
    } else {
      lines.push("{student.roll} unseated")
    }
  }

  lines.sorted()
}

// The lowest is chosen, and the first of those that tie.
fn rank(student: Student, room: Room, row: Size, column: Size) -> (Bool, Bool, Int) {
  is_marked_downstairs = room.grid[row][column].is_near_door and not room.is_upstairs
  if not student.needs_access or is_marked_downstairs { return (false, false, 0) }
  (true, room.is_upstairs, room.layout.steps_from_door(row, column))
}

test "everyone sits where a plain model has them, whichever rooms are upstairs" (seed: u32) {
  floors: List<List<Int>> = [[], [1], [2], [3], [1, 2], [1, 3], [2, 3], [1, 2, 3]]
  for ids in floors {
    exam = with_upstairs(made_up_week(seed), ids)
    expect whereabouts(exam) == modeled(exam)
  }
}
