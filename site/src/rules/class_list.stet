// Reads a class list that a teacher has typed or pasted, and gathers all that's wrong with it.
import ./rolls { as_ranges }
import ./student { Student }
import ./typed_lines { Entry, Mistake, RangeWithName, entries_on, is_heading, lines_of }

pub data ClassList { entries: List<Entry> = [], problems: List<Text> = [] }

// `prefix` goes before each roll number, for sections that each count from 1.
pub fn read_class_list(text: Str, prefix: Str, enrolled: Map<Text, Student>) -> ClassList {
  // If there's no problem to show, then no line was dropped, and each student can be enrolled.
  claim if result.problems.is_empty() {
    every line in lines_of(text) { is_taken_in(line, prefix, result.entries) }
  }

  claim if result.problems.is_empty() { are_all_new(result.entries, enrolled) }

  var list = ClassList {}
  lines = lines_of(text)
  for index, line in lines {
    invariant not list.problems.is_empty()
      or every done in lines[..index] { is_taken_in(done, prefix, list.entries) }

    if line.is_empty() or (list.entries.is_empty() and is_heading(line)) { continue }
    entries = read_line(line, prefix.trim()) catch mistake {
      list.problems.push("Line {index + 1}: {mistake.message}")
      continue
    }

    list.entries.append(entries)
  }

  list.problems.append(overlaps(list.entries, enrolled))
  list
}

fn read_line(line: Str, prefix: Str) -> List<Entry> {
  entries_on(line, prefix, Map()) catch RangeWithName(_) {
    fail Mistake { message: "put a range on a line with no name." }
  }
}

fn overlaps(entries: [Entry], enrolled: Map<Text, Student>) -> List<Text> {
  claim result.is_empty() == are_all_new(entries, enrolled)

  rolls = entries.map(entry => entry.roll)
  (twice, taken) = (repeats(rolls), rolls.filter(roll => enrolled.has(roll)))
  var problems = List<Text>()
  if not twice.is_empty() { problems.push("Listed twice: {as_ranges(twice)}.") }
  if not taken.is_empty() {
    problems.push("Already enrolled: {as_ranges(Set.of(taken).keys())}.")
  }

  problems
}

spec fn are_all_new(entries: [Entry], enrolled: Map<Text, Student>) -> Bool {
  entries.all_distinct(entry => entry.roll)
    and every entry in entries { not enrolled.has(entry.roll) }
}

// The line has no number on it, or all that's read from it is among the entries.
spec fn is_taken_in(line: Str, prefix: Str, entries: [Entry]) -> Bool {
  not line.bytes.any(byte => '0' <= byte <= '9')
    or (read_line(line, prefix.trim()) returns found
      and every entry in found { entries.has(entry) })
}

fn repeats(rolls: [Text]) -> List<Text> {
  claim result.is_empty() == rolls.all_distinct(roll => roll)

  var seen = Set<Text>(), again = Set<Text>()
  for at, roll in rolls {
    invariant every done in rolls[..at] { seen.has(done) }
    invariant every done in seen { rolls[..at].has(done) }
    invariant again.is_empty() == rolls[..at].all_distinct(done => done)

    if seen.has(roll) { again.add(roll) } else { seen.add(roll) }
  }

  again.keys()
}
