fn read(text: Str, prefix: Str = "") -> ClassList {
  read_class_list(text, prefix, roll => roll == "500" or roll == "501")
}

fn rolls_in(text: Str, prefix: Str = "") -> Text {
  list = read(text, prefix: prefix)
  expect list.problems.is_empty()
  list.entries.map(entry => entry.roll).join(" ")
}

test "ranges and lists of roll numbers" {
  expect rolls_in("98-101, 7 8\n\n,,\n9a08 to 9A10") == "98 99 100 101 7 8 9A08 9A09 9A10"
  expect rolls_in("9A-01–9A-02, 9B-07, 9C01 - 02") == "9A-01 9A-02 9B-07 9C01 9C02"
  expect rolls_in("2027-09-2027-10") == "2027-09 2027-10"
  expect rolls_in("01-02\n03, Asha", prefix: "9b") == "9B01 9B02 9B03"
}

test "students come from a spreadsheet, a CSV file or plain typing" {
  text = "\u{feff}Roll no,Name,Access\r\n1,\"Rao, Asha\",Yes,\r\n2\tगौरी दास\tno\n3. Imran Khan\n4 - Zoya"
  expect read(text) == ClassList {
    entries: [
      Entry { roll: "1", name: "Rao, Asha", needs_access: true },
      Entry { roll: "2", name: "गौरी दास" },
      Entry { roll: "3", name: "Imran Khan" },
      Entry { roll: "4", name: "Zoya" },
    ],
  }
}

test "a student can have access needs and no name, but a range can't have either" {
  expect read("7, Yes").entries == [Entry { roll: "7", needs_access: true }]
  expect read("1-5, yes").problems == ["Line 1: put a range on a line with no name."]
}

test "a line that can't be read is reported, and never skipped in silence" {
  line = each("40-1", "1-1001", "9A01-9B05", "1-", "Asha Rao", "1, 901, Asha", "1,\"Asha", "9#1")
  list = read("700\n{line}")
  expect list.entries.size == 1 and list.problems.size == 1
  expect list.problems[0].starts_with("Line 2: ")
}

test "repeated and enrolled roll numbers are reported" {
  expect read("1-3\n2-4\n499-502").problems == ["Listed twice: 2–3.", "Already enrolled: 500–501."]
}

test "the ranges on a door list stand for exactly the rolls that they were made from" (
  picks: List<(Bool, u8)>,
) {
  rolls = Set.of(picks.map(((is_a, n)) => "9{if is_a { "A" } else { "B-" }}{n % 24}")).keys()
  expect read(as_ranges(rolls)).entries.map(entry => entry.roll).sorted() == rolls.sorted()
}

test "any text can be read without a panic" (text: Text, prefix: Text) {
  _ = read(text, prefix: prefix)
}
