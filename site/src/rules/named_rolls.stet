// Reads and writes the roll numbers that are named for a paper.
import ./ranges { max_range }
import ./rolls { as_ranges, roll_order }
import ./student { Student }
import ./typed_lines { Mistake, RangeWithName, entries_on, is_heading, lines_of }

// They're typed as in a class list, but any names are ignored, and a roll number that's enrolled,
// such as 9-12, is never taken for a range.
pub fn read_rolls(text: Str, enrolled: Map<Text, Student>) -> List<Text> {
  var rolls = List<Text>()
  for index, line in lines_of(text) {
    if rolls.is_empty() and is_heading(line) { continue }
    named = rolls_on(line, enrolled) catch mistake {
      fail Mistake { message: "Line {index + 1} of the roll numbers: {mistake.message}" }
    }

    rolls.append(named)
  }

  rolls
}

fn rolls_on(line: Str, enrolled: Map<Text, Student>) -> List<Text> {
  entries = entries_on(line, "", enrolled) catch RangeWithName(found) {
    fail Mistake {
      message: "“{found.range}” isn't enrolled. If it's a range, put it on a line with no name.",
    }
  }

  entries.map(entry => entry.roll)
}

// Writes roll numbers so that `read_rolls` reads them back, which rules out too long a range.
pub fn write_rolls(rolls: [Text]) -> Text {
  rolls
    .sorted_by(roll => roll_order(roll))
    .chunks(max_range)
    .map(some_rolls => as_ranges(some_rolls))
    .join("\n")
}
