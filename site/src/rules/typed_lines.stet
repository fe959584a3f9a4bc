// Reads the lines of a class list, or of a paper's roll numbers. A line has either roll numbers and
// ranges, as in "901-940, 952", or one student, as in "941, Asha Rao, yes", where "yes" means
// access needs.
import csv
import unicode
import ./ranges { meaning_of }
import ./rolls { has_digit, max_roll_size }
import ./student { Student }

const heading_words = ["roll", "rolls", "rollno", "rollnum", "rollnumber", "enrollment"]

pub data Entry { roll: Text, name: Text = "", needs_access: Bool = false }
pub data Mistake { message: Text }

// This mistake has no message, since the advice depends on what the line is for.
pub data RangeWithName { range: Text }

// A file from a Mac may end its lines with just a CR.
pub fn lines_of(text: Str) -> List<Text> {
  plain = text.replace("\u{feff}", "").replace("\r\n", "\n").replace("\r", "\n")
  plain.lines().map(line => unicode.trim(line))
}

// It takes a whole word, since a student called Carroll may be missing a roll number.
pub fn is_heading(line: Str) -> Bool {
  not has_digit(line) and words_of(line).any(word => heading_words.has(word))
}

// The runs of letters in the text, without capitals.
fn words_of(text: Str) -> List<Text> {
  var spaced = ""
  for letter in text.lower_ascii().chars {
    spaced.push_char(if unicode.is_letter(letter) { letter } else { ' ' })
  }

  spaced.words().list().map(word => "{word}")
}

// `prefix` goes before each roll number. One that's among `known` is never taken for a range.
pub fn entries_on(line: Str, prefix: Str, known: Map<Text, Student>) -> List<Entry> {
  if has_name(line) {
    student = student_line(line)
    if not known.has(student.roll.upper_ascii()) and student.begins_with_a_range() {
      fail RangeWithName { range: student.roll }
    }

    return [student.entry(prefix)]
  }

  var entries = List<Entry>()
  for item in line.split_text(", ") {
    if known_roll(item, known) is some(roll) {
      entries.push(Entry { roll })
    } else {
      for roll in rolls_in(item) { entries.push(Entry { roll: read_roll(roll, prefix) }) }
    }
  }

  entries
}

fn has_name(line: Str) -> Bool {
  spaced_out(line).words().list().any(term => not has_digit(term) and term != "to" and term != "-")
}

fn known_roll(item: Str, known: Map<Text, Student>) -> Text? {
  if known.is_empty() { return none }
  roll = item.replace(",", " ").trim().upper_ascii()
  if known.has(roll) { roll } else { none }
}

// What one roll number or range stands for, on a line with no name.
fn rolls_in(item: Str) -> List<Text> {
  terms = spaced_out(item).words().list().join(" ")
  word = terms.replace(" to ", "-").replace(" - ", "-").upper_ascii()
  if word.is_empty() { return [] }

  // A number that's set apart in any other way may be a serial number or a section.
  if word.has(' ') {
    fail Mistake {
      message: "put a comma and a space between roll numbers or ranges, as in 9A01-40, 9A52. Leave out serial numbers, and spaces inside a roll number.",
    }
  }

  match take meaning_of(word) {
    :one_roll => [word]
    :range(rolls) => rolls
    :bad_range(message) | :roll_or_bad_range(message) => fail Mistake { message }
  }
}

// The text with a space for each comma, and a hyphen for each dash.
fn spaced_out(text: Str) -> Text { text.replace("–", "-").replace(",", " ") }

// The parts of a line that has a name on it, as they were typed.
data StudentLine { roll: Text, name: Text, answer: Text }

fn student_line(line: Str) -> StudentLine {
  cells = cells_of(line)
  if cells.size > 3 {
    fail Mistake { message: "give just a roll number, a name and yes or no." }
  }

  (name, answer) = match cells {
    [_, only] if answer_in(only) is not none => ("", only)
    else => (cells.get(1) else "", cells.get(2) else "")
  }

  StudentLine { roll: cells[0], name, answer }
}

// Only a name shows that something like 2027-09 is one student, and not a mistyped range.
fn StudentLine.begins_with_a_range(self) -> Bool {
  match meaning_of(@roll.upper_ascii()) {
    :one_roll => false
    :range(_) | :bad_range(_) => true
    :roll_or_bad_range(_) => @name.is_empty()
  }
}

fn StudentLine.entry(self, prefix: Str) -> Entry {
  Entry {
    roll: read_roll(@roll, prefix),
    name: read_name(@name),
    needs_access: read_answer(@answer),
  }
}

// Whatever follows a roll number is taken as a name, so another student or a yes could be lost in
// it.
fn read_name(cell: Str) -> Text {
  if cell.chars.any(letter => unicode.is_digit(letter)) {
    fail Mistake {
      message: "“{cell}” isn't a name, so give each student or range a line of its own.",
    }
  }

  words = words_of(cell)
  has_yes = words.any(word => word != "y" and answer_in(word) == true)
  if has_yes or (words.last() == "y" and not ends_in_initial_y(cell)) {
    fail Mistake { message: "for access needs, put a comma and then yes after the name." }
  }

  cell
}

// As "Asha Y" and "Asha K.Y." do, and "Asha y" and "Asha - Y" don't.
fn ends_in_initial_y(name: Str) -> Bool {
  rest = (name.strip_suffix(".") else name).strip_suffix("Y") else return false
  rest.trim().chars.last() is not some('-' | '–' | ',' | ';' | ':' | '/' | '(')
}

// A spreadsheet's cells have tabs between them, and a CSV file's have commas. With neither, the
// first word is the roll number.
fn cells_of(line: Str) -> List<Text> {
  if line.has('\t') {
    return line.split('\t').list().map(cell => unicode.trim(cell))
  }

  if not line.has(',') {
    (roll, rest) = line.cut(' ')
    name = (rest else "").trim()
    return [roll.strip_suffix(".") else roll, (name.strip_prefix("- ") else name).trim()]
  }

  rows = csv.rows(line, ',') catch _ {
    fail Mistake { message: "a quotation mark is out of place." }
  }

  var cells: List<Text> = rows[0].map(cell => unicode.trim(cell))
  while cells.size > 1 and cells.last() == "" { cells.pop() }
  cells
}

fn read_answer(cell: Str) -> Bool {
  answer_in(cell)
    else fail Mistake { message: "for access needs, write yes or no in place of “{cell}”." }
}

fn answer_in(cell: Str) -> Bool? {
  match cell.lower_ascii() {
    "yes" | "y" | "access" | "true" => true
    "no" | "n" | "false" | "" | "-" => false
    else => none
  }
}

// A roll number is kept in capitals, so that 9a01 and 9A01 are the same student.
pub fn read_roll(typed: Str, prefix: Str = "") -> Text {
  roll = "{prefix}{typed}".upper_ascii()
  is_plain = roll.bytes.all(byte => byte is 'A'..='Z' | '0'..='9' | '-' | '/')
  if not is_plain or typed.starts_with("-") or not has_digit(typed) or roll.size > max_roll_size {
    fail Mistake { message: "“{prefix}{typed}” isn't a roll number such as 1042 or 9A07." }
  }

  roll
}
