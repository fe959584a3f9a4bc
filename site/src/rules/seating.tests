import ./sketch { sketch }

fn pupil(roll: Str, class: Int, needs_access: Bool = false) -> Student {
  Student { roll, class, needs_access }
}

fn outcome(rows: [Str], students: [Student]) -> List<Text> {
  seating = fill(students, sketch(rows).seats(), Spacing {})
  seating.placed.map(p => "{p.student.roll} {p.seat.place.label()}").sorted()
    + seating.unseated.map(student => "{student.roll} unseated")
}

test "roll numbers run down the columns of their own class" {
  students = [pupil("1", 1), pupil("2", 1), pupil("3", 1), pupil("4", 2)]
  expect outcome(["ab", "ba", "ab"], students) == ["1 A1", "2 C1", "3 B2", "4 B1"]
}

test "a seat stays empty if its neighbor is a classmate" {
  students = [pupil("1", 1), pupil("2", 1), pupil("3", 1)]
  expect outcome(["aa", "aa"], students) == ["1 A1", "2 B2", "3 unseated"]
}

test "nobody gets a broken seat, or one for another class" {
  expect outcome(["xb"], [pupil("1", 1)]) == ["1 unseated"]
}

test "a student with access needs gets the seat near the door, whatever their roll number" {
  students = [pupil("1", 1), pupil("2", 1), pupil("3", 1, needs_access: true)]
  expect outcome(["ab Ab"], students) == ["1 A1", "3 A3", "2 unseated"]
}

test "with no marked seat, they get the one that's fewest steps from the door" {
  expect outcome(["ba", "cb", "bc", "ab"], [pupil("1", 1, needs_access: true)]) == ["1 A2"]
}

test "a locked seat is kept, unless it can no longer be used" {
  locked = Student { ..pupil("2", 1), locked_seat: sketch(["ab ab"]).place(0, 0) }
  expect outcome(["ab ab"], [pupil("1", 1), locked]) == ["1 A3", "2 A1"]
  expect outcome(["xb ab"], [locked]) == ["2 A3"]
}

test "an empty hall seats nobody" {
  expect outcome([".."], [pupil("1", 1)]) == ["1 unseated"]
  expect outcome(["ab"], []).is_empty()
}
