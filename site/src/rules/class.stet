// A class, such as 11 Science. Students are enrolled in one, and benches are painted with them.
import json { Json }
import unicode
import ./place { ClassId }

// The style sheet has this many colors. Any further classes share them, and differ by their codes.
pub const color_count = 10

// `code` is the short name that's shown on a seat.
pub data Class is Json { key id: ClassId, name: Text, code: Text, color: Int }

// The grade, and then the start of the stream's name or its initials. So "11 Science" is "11 SCI",
// and "Class 12 Home Science" is "12 HS".
pub fn suggest_code(name: Str) -> Text {
  words = name.words().list().filter(word => not is_filler(word))
  grade = words.first_where(word => is_grade(word))
  stream = words.filter(word => word != grade)
  letters = if stream is [only] { start_of(only, 3) } else { start_of(initials(stream), 3) }
  unicode.upper("{start_of(grade else "", 4)} {letters}".trim())
}

fn is_filler(word: Str) -> Bool {
  word.lower_ascii() is "class" | "grade" | "std" | "std." | "standard" | "and" | "&" | "-"
}

fn is_grade(word: Str) -> Bool {
  word[0].is_digit() or word.bytes.all(letter => letter is 'I' | 'V' | 'X')
}

fn initials(words: [Str]) -> Text { words.map(word => start_of(word, 1)).join("") }

fn start_of(word: Str, count: Size) -> Text {
  var start = ""
  for letter in word.chars {
    if start.char_count() < count { start.push_char(letter) }
  }

  start
}

expect suggest_code("Class 9") == "9"
expect suggest_code("Class 11 Science") == "11 SCI"
expect suggest_code("Class 12 Home Science") == "12 HS"
expect suggest_code("Std. XII Commerce") == "XII COM"
expect suggest_code("Arts") == "ART"
expect suggest_code("") == ""
