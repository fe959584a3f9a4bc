fn read(text: Str, prefix: Str = "") -> ClassList {
  enrolled: List<Text> = ["500", "501"]
  read_class_list(text, prefix, Map.of(enrolled, roll => (roll, Student { roll, class: 1 })))
}

fn rolls_in(text: Str, prefix: Str = "") -> Text {
  list = read(text, prefix: prefix)
  expect list.problems.is_empty()
  list.entries.map(entry => entry.roll).join(" ")
}

test "ranges and lists of roll numbers" {
  expect rolls_in("98-101, 7, 8\n\n,,\n9a08 to 9A10") == "98 99 100 101 7 8 9A08 9A09 9A10"
  expect rolls_in("9A-01–9A-02, 9B-07, 9C01 - 02") == "9A-01 9A-02 9B-07 9C01 9C02"
  expect rolls_in("2027-09-2027-10") == "2027-09 2027-10"
  expect rolls_in("01-02\n03, Asha", prefix: "9b") == "9B01 9B02 9B03"
}

test "a range has every number from its first to its last, up to the longest that's allowed" (
  first: u16,
) {
  (size, prefix) = (each(1, 2, 61, 1000), each("1", "9A", "9B-"))
  rolls = List.filled_by(size, at => "{prefix}{(Int(first) + at).zero_pad(5)}")
  expect rolls_in("{rolls[0]}-{rolls[size - 1]}") == rolls.join(" ")
}

test "students come from a spreadsheet, a CSV file or plain typing" {
  text = "\u{feff}Roll no,Name,Access\r\n1,\"Rao, Asha\",Yes,\r\n2\tगौरी दास\tno\n3. Imran Khan\n4 - Zoya"
  expect read(text) == ClassList {
    entries: [
      Entry { roll: "1", name: "Rao, Asha", needs_access: true },
      Entry { roll: "2", name: "गौरी दास" },
      Entry { roll: "3", name: "Imran Khan" },
      Entry { roll: "4", name: "Zoya" },
    ],
  }
}

test "a student can have access needs and no name, but a range can't have either" {
  expect read("7, Yes").entries == [Entry { roll: "7", needs_access: true }]
  expect read("1-5, yes").problems == ["Line 1: put a range on a line with no name."]
}

test "a line that can't be read is reported, and never skipped in silence" {
  line = each("40-1", "1-1001", "9A01-9B05", "1-", "Asha Rao", "1, 901, Asha", "1,\"Asha", "9#1")
  list = read("700\n{line}")
  expect list.entries.size == 1 and list.problems.size == 1
  expect list.problems[0].starts_with("Line 2: ")
}

test "a line is refused if a roll number or a yes would be lost in it" {
  line = each(
    "101, 102, yes",
    "101 to 105 yes",
    "101 TO 105",
    "101 - 105 yes",
    "101, 102 and 103",
    "1 Asha 2 Imran",
    "101, १०२",
    "101 -105",
    "1-2000, yes",
    "9A01-9B05, yes",
    "5-5, Asha",
    "7 Asha Rao yes",
    "7, Asha Rao (access needs)",
    "7, Yes, no",
    "7 Asha Rao TRUE",
    "7 Asha Rao - Y",
    "7, Asha Rao (Y)",
    "7, Asha Rao y",
  )

  list = read("700\n{line}")
  expect list.entries.size == 1 and list.problems.size == 1
  expect list.problems[0].starts_with("Line 2: ")
}

test "a range that can't be counted through isn't taken for one student" {
  line = each("101A-140A", "1/9A-40/9A", "9A01to9A40", "101TO140", "9A01-9B05 girls")
  list = read(line)
  expect list.entries.is_empty() and list.problems.size == 1
}

test "a huge word with many hyphens is refused without a long wait" {
  expect read("{"1A-".repeat(100_000)}7").problems.size == 1
}

test "an answer with no name before it isn't taken for a name" {
  (answer, needs_access) =
    each(("y", true), ("TRUE", true), ("access", true), ("No", false), ("n", false))
  expect read("7, {answer}") == ClassList { entries: [Entry { roll: "7", needs_access }] }
}

test "names and roll numbers that only look like answers and ranges are kept" {
  expect read("7 Asha Y\n8, Yesudas\n2027-09, Ann Reyes").entries == [
    Entry { roll: "7", name: "Asha Y" },
    Entry { roll: "8", name: "Yesudas" },
    Entry { roll: "2027-09", name: "Ann Reyes" },
  ]
}

table Gap | text: Str {
  space   | " "
  comma   | ", "
  tab     | "\t"
  semi    | "; "
  both    | " and "
}

table Link | text: Str {
  hyphen   | "-"
  dash     | " – "
  lopsided | " -"
  word     | " to "
  capitals | " TO "
  joined   | "to"
}

// What a school puts round the number that counts up.
table Shape | before: Str | after: Str {
  plain     | ""          | ""
  section   | "9A"        | ""
  hyphened  | "9A-"       | ""
  dated     | "2027/"     | ""
  lettered  | ""          | "A"
  slashed   | ""          | "/9A"
  yearly    | ""          | "/27"
  wrapped   | "S"         | "B"
}

fn Shape.roll(self, number: Int) -> Text { "{@before}{number}{@after}" }

type Piece = roll | range(Link) | name | yes
type Line = List<(Piece, Gap)> where it.size <= 4

test "a line that's typed in any way is either refused, or loses no roll number and no yes" (
  pieces: Line,
  shape: Shape,
) {
  var line = "", rolls = List<Text>()
  for at, (piece, gap) in pieces {
    first = 10 * (at + 1)
    if at > 0 { line.add(gap.text) }
    match piece {
      :roll => {
        line.add(shape.roll(first))
        rolls.push(shape.roll(first))
      }
      :range(link) => {
        line.add("{shape.roll(first)}{link.text}{shape.roll(first + 2)}")
        for number in first..=first + 2 { rolls.push(shape.roll(number)) }
      }
      :name => line.add("Asha Rao")
      :yes => line.add("yes")
    }
  }

  list = read(line)
  if not list.problems.is_empty() { return }
  expect list.entries.map(entry => entry.roll) == rolls
  expect list.entries.all(entry => entry.needs_access == line.contains("yes"))
}

test "every answer that means yes is either read or refused, however it follows a name" {
  answer = each("yes", "YES", "y", "Y", "true", "True", "access")
  expect read("7, Asha Rao, {answer}").entries[0].needs_access

  (start, before, after) =
    (each("7 ", "7, ", "7\t"), each(" ", " - ", "-", "; ", " ("), each("", ")"))
  list = read("{start}Asha Rao{before}{answer}{after}")
  if before == " " and answer == "Y" and after == "" {
    // That's an initial.
    expect list.entries == [Entry { roll: "7", name: "Asha Rao Y" }]
  } else {
    expect not list.problems.is_empty() or list.entries[0].needs_access
  }
}

test "a name can have Y as an initial" {
  name = each("Y. Asha", "Y Asha", "Asha Y.", "Asha K.Y.", "Asha Y Rao", "ASHA REDDY", "Asha Roy")
  expect read("7, {name}") == ClassList { entries: [Entry { roll: "7", name }] }
}

test "roll numbers with a hyphen or the letters TO aren't all taken for ranges" {
  roll = each("G9-A12", "2024-25-9A01", "21CS-045", "21AUTO45", "TO12", "12-3456")
  expect rolls_in("{roll}, Asha") == roll
}

test "each shape of roll number is accepted, with a name or without" {
  (roll, rest) = (each(Shape.all).roll(12), each("", " Asha", ", Asha, yes"))
  expect rolls_in("{roll}{rest}") == roll
}

type Style = commas | tabs | quoted

test "a spreadsheet's rows are all accepted, with their names and access needs" (
  rows: List<(Bool, Bool)>,
  style: Style,
) {
  ending = each("\n", "\r\n", "\r")
  entries = List.filled_by(rows.size, at => Entry {
    roll: "9A{at}",
    name: if rows[at].0 { "गौरी D'Souza" } else { "" },
    needs_access: rows[at].1,
  })

  lines = entries.map(entry => {
    cells = [entry.roll, entry.name, if entry.needs_access { "Yes" } else { "No" }]
    match style {
      :commas => cells.join(",")
      :tabs => cells.join("\t")
      :quoted => cells.map(cell => "\"{cell}\"").join(",")
    }
  })

  expect read("Roll,Name,Access{ending}{lines.join(ending)}") == ClassList { entries }
}

test "repeated and enrolled roll numbers are reported" {
  expect read("1-3\n2-4\n499-502").problems == ["Listed twice: 2–3.", "Already enrolled: 500–501."]
}

test "the ranges on a door list stand for exactly the rolls that they were made from" (
  picks: List<(Bool, u8)>,
) {
  rolls = Set.of(picks.map(((is_a, n)) => "9{if is_a { "A" } else { "B-" }}{n % 24}")).keys()
  expect read(as_ranges(rolls)).entries.map(entry => entry.roll).sorted() == rolls.sorted()
}

test "any text can be read without a panic" (text: Text, prefix: Text) {
  _ = read(text, prefix: prefix)
}

test "a first student who has no roll number isn't taken for the heading" {
  expect read(", Anne Carroll, yes\n2, Asha").problems.size == 1
}

test "the usual headings are skipped, and any name without a roll number is reported" {
  heading = each(
    "Roll no,Name",
    "ROLL NO.",
    "RollNo\tName",
    "roll_number",
    "RollNumber",
    "Rolls",
    "Class IX roll list",
    "Enrollment No, Name",
  )
  expect rolls_in("{heading}\n2, Asha") == "2"

  name = each("Asha Rao", "Anne Carroll", "Rolland D'Souza", "Rollins", "Sam Trollope")
  line = "{each("", ", ", "\t", "१०१, ")}{name}{each("", ", yes")}"
  for text in ["{line}\n2", "{heading}\n{line}\n2", "2\n{line}"] {
    expect read(text).problems.size == 1
  }
}

test "several roll numbers on a line need a comma and a space between each two" {
  list = read(each("1\t9A01", "1,901", "9A 01-40", "7 9 12", "7, 9 12"))
  expect list.entries.is_empty() and list.problems.size == 1
  expect list.problems[0].starts_with("Line 1: put a comma and a space between")
}

test "lists, spaced ranges and a CSV file's rows are still accepted" {
  (line, count) = each(
    ("7, 9, 12", 3),
    ("901-940, 952", 41),
    ("9A01 - 9A03", 3),
    ("9A01 to 9A03", 3),
    ("201,Asha", 1),
    ("201,,", 1),
    ("1, 901", 2),
  )

  expect read(line).problems.is_empty() and read(line).entries.size == count
}

type Separator = Size where it < separators.size
type Numbers = List<(Bool, Separator)> where it.size <= 4

const separators = [", ", ", ", " , ", ",  ", ",, ", ",", ",,", " ,", ",\t", " ", "  ", "\t"]

test "a line of roll numbers and ranges is read just if a comma and a space part each two" (
  numbers: Numbers,
) {
  (shape, link) = (each(Shape.plain, Shape.section, Shape.hyphened), each("-", " – ", "  to "))
  var line = shape.roll(1), rolls: List<Text> = [shape.roll(1)]
  for at, (is_range, separator) in numbers {
    first = 10 * (at + 1)
    line.add("{separators[separator]}{shape.roll(first)}")
    rolls.push(shape.roll(first))
    if is_range {
      line.add("{link}{shape.roll(first + 1)}")
      rolls.push(shape.roll(first + 1))
    }
  }

  if numbers.all(((_, separator)) => separators[separator].contains(", ")) {
    expect rolls_in(line) == rolls.join(" ")
  } else {
    expect read(line).entries.is_empty() and read(line).problems.size == 1
  }
}
