// Reads students from what a teacher types or pastes. A line has either roll numbers and ranges, as
// in "901-940, 952", or one student, as in "941, Asha Rao, yes", where "yes" means access needs.
import csv
import unicode
import ./exam { Exam }
import ./place { ClassId }
import ./ranges { max_range, meaning_of }
import ./rolls { as_ranges, has_digit, max_roll_size, roll_order }
import ./student { Student }

const heading_words = ["roll", "rolls", "rollno", "rollnum", "rollnumber", "enrollment"]

pub data Entry { roll: Text, name: Text = "", needs_access: Bool = false }
pub data ClassList { entries: List<Entry> = [], problems: List<Text> = [] }
pub data Mistake { message: Text }

// `prefix` goes before each roll number, for sections that each count from 1.
pub fn read_class_list(text: Str, prefix: Str, enrolled: Map<Text, Student>) -> ClassList {
  // If there's no problem to show, then no line was dropped, and each student can be enrolled.
  claim if result.problems.is_empty() {
    every line in lines_of(text) { is_taken_in(line, prefix, result.entries) }
  }

  claim if result.problems.is_empty() { are_all_new(result.entries, enrolled) }

  var list = ClassList {}
  lines = lines_of(text)
  for index, line in lines {
    invariant not list.problems.is_empty()
      or every done in lines[..index] { is_taken_in(done, prefix, list.entries) }

    if line.is_empty() or (list.entries.is_empty() and is_heading(line)) { continue }
    entries = read_line(line, prefix.trim()) catch mistake {
      list.problems.push("Line {index + 1}: {mistake.message}")
      continue
    }

    list.entries.append(entries)
  }

  list.problems.append(overlaps(list.entries, enrolled))
  list
}

fn overlaps(entries: [Entry], enrolled: Map<Text, Student>) -> List<Text> {
  claim result.is_empty() == are_all_new(entries, enrolled)

  rolls = entries.map(entry => entry.roll)
  (twice, taken) = (repeats(rolls), rolls.filter(roll => enrolled.has(roll)))
  var problems = List<Text>()
  if not twice.is_empty() { problems.push("Listed twice: {as_ranges(twice)}.") }
  if not taken.is_empty() {
    problems.push("Already enrolled: {as_ranges(Set.of(taken).keys())}.")
  }

  problems
}

spec fn are_all_new(entries: [Entry], enrolled: Map<Text, Student>) -> Bool {
  entries.all_distinct(entry => entry.roll)
    and every entry in entries { not enrolled.has(entry.roll) }
}

// The line has no number on it, or all that's read from it is among the entries.
spec fn is_taken_in(line: Str, prefix: Str, entries: [Entry]) -> Bool {
  not line.bytes.any(byte => '0' <= byte <= '9')
    or (read_line(line, prefix.trim()) returns found
      and every entry in found { entries.has(entry) })
}

// A file from a Mac may end its lines with just a CR.
fn lines_of(text: Str) -> List<Text> {
  plain = text.replace("\u{feff}", "").replace("\r\n", "\n").replace("\r", "\n")
  plain.lines().map(line => unicode.trim(line))
}

fn repeats(rolls: [Text]) -> List<Text> {
  claim result.is_empty() == rolls.all_distinct(roll => roll)

  var seen = Set<Text>(), again = Set<Text>()
  for at, roll in rolls {
    invariant every done in rolls[..at] { seen.has(done) }
    invariant every done in seen { rolls[..at].has(done) }
    invariant again.is_empty() == rolls[..at].all_distinct(done => done)

    if seen.has(roll) { again.add(roll) } else { seen.add(roll) }
  }

  again.keys()
}

// Enrolls each of the entries in this class.
pub fn with_class(take exam: Exam, class: ClassId, entries: [Entry]) -> Exam {
  claim if exam.classes.has(class) and entries.all_distinct(entry => entry.roll) {
    every entry in entries {
      exam.students.has(entry.roll) or is_enrolled_in(result, class, entry)
    }
  }

  claim every roll, student in exam.students { result.students.get(roll) == student }
  claim every roll, _ in result.students {
    exam.students.has(roll) or any entry in entries { entry.roll == roll }
  }

  for at, entry in entries {
    invariant every roll, _ in exam.students {
      (old exam).students.has(roll) or any done in entries[..at] { done.roll == roll }
    }

    invariant if exam.classes.has(class) and entries.all_distinct(each => each.roll) {
      every done in entries[..at] {
        (old exam).students.has(done.roll) or is_enrolled_in(exam, class, done)
      }
    }

    (roll, name, needs_access) = (entry.roll, entry.name, entry.needs_access)
    _ = exam.enroll(Student { roll, name, class, needs_access })
  }

  exam
}

spec fn is_enrolled_in(exam: Exam, class: ClassId, entry: Entry) -> Bool {
  exam.students.get(entry.roll)
    == Student { roll: entry.roll, name: entry.name, class, needs_access: entry.needs_access }
}

// It takes a whole word, since a student called Carroll may be missing a roll number.
fn is_heading(line: Str) -> Bool {
  not has_digit(line) and words_of(line).any(word => heading_words.has(word))
}

// The runs of letters in the text, without capitals.
fn words_of(text: Str) -> List<Text> {
  var spaced = ""
  for letter in text.lower_ascii().chars {
    spaced.push_char(if unicode.is_letter(letter) { letter } else { ' ' })
  }

  spaced.words().list().map(word => "{word}")
}

fn has_name(line: Str) -> Bool {
  terms_of(line).any(term => not has_digit(term) and term != "to" and term != "-")
}

// Reads just the roll numbers, as when students are named for a paper. One that's enrolled, such as
// 9-12, is never taken for a range.
pub fn read_rolls(text: Str, enrolled: Map<Text, Student>) -> List<Text> {
  var rolls = List<Text>()
  for index, line in lines_of(text) {
    if rolls.is_empty() and is_heading(line) { continue }
    named = rolls_on(line, enrolled) catch mistake {
      fail Mistake { message: "Line {index + 1} of the roll numbers: {mistake.message}" }
    }

    rolls.append(named)
  }

  rolls
}

fn rolls_on(line: Str, enrolled: Map<Text, Student>) -> List<Text> {
  if has_name(line) {
    student = student_line(line)
    if not enrolled.has(student.roll.upper_ascii()) and student.begins_with_a_range() {
      fail Mistake {
        message: "“{student.roll}” isn't enrolled. If it's a range, put it on a line with no name.",
      }
    }

    return [student.entry("").roll]
  }

  line.split_text(", ").list().flat_map(item => {
    roll = item.replace(",", " ").trim().upper_ascii()
    if enrolled.has(roll) { [roll] } else { read_line(item, "").map(entry => entry.roll) }
  })
}

// Writes roll numbers so that `read_rolls` reads them back, which rules out too long a range.
pub fn write_rolls(rolls: [Text]) -> Text {
  rolls
    .sorted_by(roll => roll_order(roll))
    .chunks(max_range)
    .map(some_rolls => as_ranges(some_rolls))
    .join("\n")
}

fn read_line(line: Str, prefix: Str) -> List<Entry> {
  if has_name(line) {
    student = student_line(line)
    if student.begins_with_a_range() {
      fail Mistake { message: "put a range on a line with no name." }
    }

    return [student.entry(prefix)]
  }

  var entries = List<Entry>()
  for item in line.split_text(", ") {
    word = terms_of(item).join(" ").replace(" to ", "-").replace(" - ", "-")
    if word.is_empty() { continue }

    // A number that's set apart in any other way may be a serial number or a section.
    if word.has(' ') {
      fail Mistake {
        message: "put a comma and a space between roll numbers or ranges, as in 9A01-40, 9A52. Leave out serial numbers, and spaces inside a roll number.",
      }
    }

    for roll in expand(word.upper_ascii()) { entries.push(Entry { roll: read_roll(roll, prefix) }) }
  }

  entries
}

// The roll numbers that a word stands for, on a line with no name.
fn expand(word: Str) -> List<Text> {
  match take meaning_of(word) {
    :one_roll => [word]
    :range(rolls) => rolls
    :bad_range(message) | :roll_or_bad_range(message) => fail Mistake { message }
  }
}

// What stands between the text's spaces, tabs and commas, with each dash as a hyphen.
fn terms_of(text: Str) -> List<Text> {
  spaced = text.replace("–", "-").replace(",", " ")
  spaced.words().list().map(term => "{term}")
}

// The parts of a line that has a name on it, as they were typed.
data StudentLine { roll: Text, name: Text, answer: Text }

fn student_line(line: Str) -> StudentLine {
  cells = cells_of(line)
  if cells.size > 3 {
    fail Mistake { message: "give just a roll number, a name and yes or no." }
  }

  (name, answer) = match cells {
    [_, only] if answer_in(only) is not none => ("", only)
    else => (cells.get(1) else "", cells.get(2) else "")
  }

  StudentLine { roll: cells[0], name, answer }
}

// Only a name shows that something like 2027-09 is one student, and not a mistyped range.
fn StudentLine.begins_with_a_range(self) -> Bool {
  match meaning_of(@roll.upper_ascii()) {
    :one_roll => false
    :range(_) | :bad_range(_) => true
    :roll_or_bad_range(_) => @name.is_empty()
  }
}

fn StudentLine.entry(self, prefix: Str) -> Entry {
  Entry {
    roll: read_roll(@roll, prefix),
    name: read_name(@name),
    needs_access: read_answer(@answer),
  }
}

// Whatever follows a roll number is taken as a name, so another student or a yes could be lost in
// it.
fn read_name(cell: Str) -> Text {
  if cell.chars.any(letter => unicode.is_digit(letter)) {
    fail Mistake {
      message: "“{cell}” isn't a name, so give each student or range a line of its own.",
    }
  }

  words = words_of(cell)
  has_yes = words.any(word => word != "y" and answer_in(word) == true)
  if has_yes or (words.last() == "y" and not ends_in_initial_y(cell)) {
    fail Mistake { message: "for access needs, put a comma and then yes after the name." }
  }

  cell
}

// As "Asha Y" and "Asha K.Y." do, and "Asha y" and "Asha - Y" don't.
fn ends_in_initial_y(name: Str) -> Bool {
  rest = (name.strip_suffix(".") else name).strip_suffix("Y") else return false
  rest.trim().chars.last() is not some('-' | '–' | ',' | ';' | ':' | '/' | '(')
}

// A spreadsheet's cells have tabs between them, and a CSV file's have commas. With neither, the
// first word is the roll number.
fn cells_of(line: Str) -> List<Text> {
  if line.has('\t') {
    return line.split('\t').list().map(cell => unicode.trim(cell))
  }

  if not line.has(',') {
    (roll, rest) = line.cut(' ')
    name = (rest else "").trim()
    return [roll.strip_suffix(".") else roll, (name.strip_prefix("- ") else name).trim()]
  }

  rows = csv.rows(line, ',') catch _ {
    fail Mistake { message: "a quotation mark is out of place." }
  }

  var cells: List<Text> = rows[0].map(cell => unicode.trim(cell))
  while cells.size > 1 and cells.last() == "" { cells.pop() }
  cells
}

fn read_answer(cell: Str) -> Bool {
  answer_in(cell)
    else fail Mistake { message: "for access needs, write yes or no in place of “{cell}”." }
}

fn answer_in(cell: Str) -> Bool? {
  match cell.lower_ascii() {
    "yes" | "y" | "access" | "true" => true
    "no" | "n" | "false" | "" | "-" => false
    else => none
  }
}

// A roll number is kept in capitals, so that 9a01 and 9A01 are the same student.
pub fn read_roll(typed: Str, prefix: Str = "") -> Text {
  roll = "{prefix}{typed}".upper_ascii()
  is_plain = roll.bytes.all(byte => byte is 'A'..='Z' | '0'..='9' | '-' | '/')
  if not is_plain or typed.starts_with("-") or not has_digit(typed) or roll.size > max_roll_size {
    fail Mistake { message: "“{prefix}{typed}” isn't a roll number such as 1042 or 9A07." }
  }

  roll
}
