// Whether a typed word is one roll number or a range of them. Either may have hyphens in it.
import ./rolls { has_digit, max_roll_size, next_roll, split_roll }

// No class is this large, so a longer range is a slip of the finger.
pub const max_range = 1000

// `problem` says why the word can't be used as a range.
pub type Meaning =
  | one_roll                          // 9A07 or 9A-07
  | range(rolls: List<Text>)          // 9A01-9A40 or 9A01-40
  | bad_range(problem: Text)          // 9A01-9B05 or 101A-140A
  | roll_or_bad_range(problem: Text)  // 2027-09

// The word is in capitals.
pub fn meaning_of(word: Str) -> Meaning {
  var has_hyphen_after_digit = false
  for at in 1..word.size {
    if word[at] != '-' or not word[at - 1].is_digit() { continue }
    has_hyphen_after_digit = true
    if rolls_between(word[..at], word[at + 1..]) is some(rolls) { return :range(rolls) }
  }

  if has_hyphen_after_digit {
    problem = "“{word}” isn't a range that runs upward, by {max_range} at most."
    if joins_two_like_rolls(word) { :bad_range(problem) } else { :roll_or_bad_range(problem) }
  } else if joins_two_like_rolls(word) {
    :bad_range("“{word}” looks like a range. Write one as 9A01-9A40, or list each roll number.")
  } else {
    :one_roll
  }
}

// Counts up the number at the end of `first`. `last` may leave out the prefix.
fn rolls_between(first: Str, last: Str) -> List<Text>? {
  ((prefix, from), (last_prefix, to)) = (split_roll(first), split_roll(last))
  if last_prefix != prefix and last_prefix != "" { return none }
  steps = try (try to.to_int()).checked_sub(try from.to_int())
  if not 0 <= steps < max_range { return none }

  var rolls: List<Text> = [first]
  for at in 0..steps { rolls.push(try next_roll(rolls[at])) }
  rolls
}

// Whether the word is two roll numbers of one kind, as in "101A-140A" or "101TO140". Two plain
// numbers round a hyphen don't count, since 2027-09 could be one student.
fn joins_two_like_rolls(word: Str) -> Bool {
  // A longer word is refused anyway, and would be slow to try.
  if word.size > 2 * max_roll_size + "TO".size { return false }
  for at in 1..word.size {
    if word[at] == '-' {
      first = outline(word[..at])
      if first.has('0') and first.size > 1 and first == outline(word[at + 1..]) { return true }
    } else if word.bytes[at..].starts_with("TO") and has_digit(word[at..]) {
      if word[at - 1].is_digit() or outline(word[..at]) == outline(word[at + 2..]) { return true }
    }
  }

  false
}

// Writes each number as 0, and each section after a number as A, so "S9B14" is "S0A0".
fn outline(roll: Str) -> List<u8> {
  var shape = List<u8>()
  for byte in roll.bytes {
    mark: u8 = match byte {
      '0'..='9' => '0'
      'A'..='Z' if shape.has('0') => 'A'
      else => byte
    }

    if shape.last() != mark { shape.push(mark) }
  }

  shape
}

expect meaning_of("9A-07") == :one_roll
expect meaning_of("9A08-10") == :range(["9A08", "9A09", "9A10"])
expect meaning_of("9A01-9B05") is :bad_range(_) and meaning_of("101A-140A") is :bad_range(_)
expect meaning_of("2027-09") is :roll_or_bad_range(_)
