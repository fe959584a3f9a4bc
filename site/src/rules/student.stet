// A student, and the order of roll numbers.
import json { Json }
import ./place { PaperId, Place }

// `locked_seat` is where the student stays, while the seating is locked.
pub data Student is Json {
  key roll: Text,
  name: Text = "",
  paper: PaperId,
  needs_access: Bool = false,
  locked_seat: Place? = none,
}

// Splits "9A07" into "9A" and "07".
pub fn split_roll(roll: Str) -> (Str, Str) {
  var start = roll.size
  while start > 0 and roll[start - 1].is_digit() { start -= 1 }
  (roll[..start], roll[start..])
}

// Roll numbers sort by their prefix and then by their number, so 9A2 comes before 9A10.
pub fn roll_order(roll: Str) -> (Text, Int, Text) {
  (prefix, digits) = split_roll(roll)
  (prefix, digits.to_int() else Int.max_value(), roll)
}

expect ["9B1", "9A10", "10", "9A2", "9"].sorted_by(roll => roll_order(roll))
  == ["9", "10", "9A2", "9A10", "9B1"]
