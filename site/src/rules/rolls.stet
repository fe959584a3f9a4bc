// Roll numbers, such as 1042 or 9A07: their order, and how runs of them are written.

// A longer roll number wouldn't fit on a seat.
pub const max_roll_size = 16

pub fn has_digit(text: Str) -> Bool { text.bytes.any(byte => byte.is_digit()) }

// Splits "9A07" into "9A" and "07".
pub fn split_roll(roll: Str) -> (Str, Str) {
  var start = roll.size
  while start > 0 and roll[start - 1].is_digit() { start -= 1 }
  (roll[..start], roll[start..])
}

// Numbers in a roll sort by their value, so 9A2 comes before 9A10, and that comes before 10A1.
pub fn roll_order(roll: Str) -> (Int, Text, Int, Text) {
  (prefix, digits) = split_roll(roll)
  grade = prefix[..(prefix.bytes.find_where(byte => not byte.is_digit()) else 0)]
  (grade.to_int() else 0, prefix, digits.to_int() else Int.max_value(), roll)
}

// The roll number that follows this one, with the same prefix and at least as many digits.
pub fn next_roll(roll: Str) -> Text? {
  (prefix, digits) = split_roll(roll)
  number = try (try digits.to_int()).checked_add(1)
  "{prefix}{number.zero_pad(digits.size)}"
}

// Writes roll numbers in order, with each unbroken run as a range, as in "9A01–9A22, 9B05".
pub fn as_ranges(rolls: [Text]) -> Text {
  runs(rolls)
    .map(run => if run is [only] { only } else { "{run[0]}–{run[run.size - 1]}" })
    .join(", ")
}

// A range on a door list skips no number, and no roll number is left out of the ranges.
fn runs(rolls: [Text]) -> List<List<Text>> {
  claim is_permutation(result.flat_map(run => run), rolls)
  claim every run in result {
    not run.is_empty() and every at in 1..run.size { next_roll(run[at - 1]) == run[at] }
  }

  var found = List<List<Text>>()
  sorted = rolls.sorted_by(roll => roll_order(roll))
  for at, roll in sorted {
    invariant found.flat_map(run => run) == sorted[..at]

    if found.last()?.last() is some(last) and next_roll(last) == roll {
      found[found.size - 1].push(roll)
    } else {
      found.push([roll])
    }
  }

  found
}

expect ["10A1", "9B1", "9A10", "10", "9A2", "9"].sorted_by(roll => roll_order(roll))
  == ["9", "10", "9A2", "9A10", "9B1", "10A1"]

expect as_ranges(["9A10", "9A09", "9B11", "9A08", "9A12"]) == "9A08–9A10, 9A12, 9B11"
expect as_ranges(["99", "100", "X", "Y"]) == "99–100, X, Y"
expect as_ranges([]) == ""
