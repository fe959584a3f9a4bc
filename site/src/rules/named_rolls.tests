fn enrolled_as(rolls: [Text]) -> Map<Text, Student> {
  Map.of(rolls, roll => (roll, Student { roll, class: 1 }))
}

test "students are named as in a class list, but an enrolled roll number is never a range" {
  enrolled = enrolled_as(["9-12"])
  expect read_rolls("Roll no\n9a01-03, 9A07,\n\n9B02, Asha Rao", enrolled)
    == ["9A01", "9A02", "9A03", "9A07", "9B02"]
  expect read_rolls("9-12, 9–11", enrolled) == ["9-12", "9", "10", "11"]
  expect read_rolls("9A01 9A02", enrolled) fails Mistake { .. }
}

test "a second student isn't lost in a name, and headings and blank lines count as lines" {
  expect read_rolls("Roll no\n\n9-12 Asha 9-13 Tanvi", enrolled_as([
    "9-12", "9-13",
  ])) fails Mistake {
    message: "Line 3 of the roll numbers: “Asha 9-13 Tanvi” isn't a name, so give each student or range a line of its own.",
  }
}

// Roll numbers of many shapes, most of which could be taken for ranges.
fn awkward_rolls(picks: [(u8, u8)]) -> List<Text> {
  shapes = [
    ("", ""), ("9-", ""), ("9A0", ""), ("2027-0", ""), ("1A-", "A"), ("1TO", ""), ("", "/9"),
  ]
  Set.of(picks.map(((shape, n)) => {
    (before, after) = shapes[Int(shape) % shapes.size]
    "{before}{n % 14}{after}"
  })).keys()
}

test "any enrolled roll number names that student, with or without a name" (picks: List<(u8, u8)>) {
  rolls = awkward_rolls(picks)
  for rest in ["", ",", ", Asha Rao", "\tAsha Rao\tno", " Asha Rao", " - Asha", ". Asha", ", yes"] {
    text = rolls.map(roll => "{roll.lower_ascii()}{rest}").join("\n")
    expect read_rolls(text, enrolled_as(rolls)) == rolls
  }
}

test "the roll numbers that are written into a paper's form all read back" (picks: List<(u8, u8)>) {
  rolls = awkward_rolls(picks)
  expect read_rolls(write_rolls(rolls), enrolled_as(rolls)).sorted() == rolls.sorted()
}

test "so do more of them than one range may have" {
  rolls = List.filled_by(2 * max_range + 1, at => "{at}")
  expect read_rolls(write_rolls(rolls.reversed()), enrolled_as(rolls)) == rolls
}
