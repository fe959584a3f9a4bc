import test_tabs { BrowserTab, css, open_tab }
import ../rules/rolls { as_ranges }
import ../rules/sketch { exam_in }
import ./visit { drawn_rows, open_with, saved_exam, seat }

with test_tabs

fn enrolling() -> BrowserTab {
  tab = open_with(exam_in([["ab aB", "ba ba"]], [1, 0]))
  tab.click("Students")
  tab.click("Add students to Class 2")
  tab
}

test "ranges and names are enrolled together, and get their seats" {
  tab = enrolling()
  expect tab.is_disabled("Enroll")
  tab.type("Roll numbers", "1-2\n7, Asha Rao, yes")
  tab.type("Section prefix, if rolls repeat", "9b-")
  expect tab.is_visible("Ready to add 9B-1–9B-2, 9B-7.")
  tab.click("Enroll 3 students")
  tab.click("Seats")
  expect drawn_rows(tab) == ["101 C1|9B-2 C2|C1|9B-7 C2", "9B-1 C2|C1|C2|C1"]
  expect tab.name_of(seat("A4")) == "A4: 9B-7 Asha Rao, access needs, Class 2, near the door"
}

test "a list with a mistake in it enrolls nobody" {
  tab = enrolling()
  tab.type("Roll numbers", "100-102\nAsha")
  expect tab.texts(css(".reading li"))
    == ["Line 2: “Asha” isn't a roll number such as 1042 or 9A07.", "Already enrolled: 101."]
  expect tab.is_disabled("Enroll")
  tab.press_in("Section prefix, if rolls repeat", "enter")
  tab.click("Cancel")
  expect tab.texts(css(".count")) == ["1 student", "0 students"]
}

test "a wrong answer and an extra cell each have their own message" {
  tab = enrolling()
  tab.type("Roll numbers", "1, Asha Rao, maybe\n2, Imran, Khan, no\n3, Tanvi")
  expect tab.texts(css(".reading :is(li, p)")) == [
    "Line 1: for access needs, write yes or no in place of “maybe”.",
    "Line 2: give just a roll number, a name and yes or no.",
  ]
}

test "a roll number that reads as a range is refused beside a name, and four problems are shown" {
  tab = enrolling()
  tab.type(
    "Roll numbers",
    List.filled_by(15, at => "9-{(at + 1).zero_pad(2)}, Asha Rao").join("\n"),
  )
  expect tab.texts(css(".reading :is(li, p)")) == [
    "Line 9: put a range on a line with no name.",
    "Line 10: put a range on a line with no name.",
    "Line 11: put a range on a line with no name.",
    "Line 12: put a range on a line with no name.",
    "And 3 more.",
  ]
}

test "a CSV file is read into the form" {
  tab = enrolling()
  tab.add_file("9b.csv", "text/csv", "Roll,Name\n201,Asha\n202,Imran\n".bytes)
  tab.type(css("dialog input[type=file]"), "9b.csv")
  tab.click("Enroll 2 students")
  expect tab.texts(css(".rolls")) == ["101", "201–202"]
}

test "a list is refused, and not enrolled in part, if another tab has taken one of its rolls" {
  tab = enrolling()
  tab.type("Roll numbers", "201-203")
  other = open_tab("/")
  for control in ["Students", "Add students to Class 1"] { other.click(control) }
  other.type("Roll numbers", "202")
  other.click("Enroll 1 student")
  expect tab.texts(css(".reading li")) == ["Already enrolled: 202."] and tab.is_disabled("Enroll")
}

test "opening a file doesn't wipe out a list that has been typed" {
  tab = enrolling()
  tab.type("Roll numbers", "7, Asha Rao")
  tab.add_file("9b.csv", "text/csv", "201,Imran\n".bytes)
  tab.type(css("dialog input[type=file]"), "9b.csv")
  expect tab.value("Roll numbers") == "7, Asha Rao"
}

test "short of Cancel, no control or key throws away a typed list unless the teacher agrees" {
  tab = enrolling()
  typed = "7, Asha Rao\nImran"
  tab.type("Roll numbers", typed)
  tab.add_file("9b.csv", "text/csv", "201,Imran\n".bytes)
  match each("escape", "file", "enter") {
    "file" => tab.type(css("dialog input[type=file]"), "9b.csv")
    key => tab.press_in("Section prefix, if rolls repeat", key)
  }

  if tab.is_visible("Keep it") { tab.click("Keep it") }
  expect tab.count(css("dialog")) == 1 and tab.value("Roll numbers") == typed
}

test "a typed list goes if the teacher agrees, and a file's needs no question" {
  tab = enrolling()
  tab.type("Roll numbers", "7, Asha Rao")
  for name in ["201", "202"] {
    tab.add_file("{name}.csv", "text/csv", "{name},Imran".bytes)
    tab.type(css("dialog input[type=file]"), "{name}.csv")
    if name == "201" { tab.click("Discard it") }
    expect tab.value("Roll numbers") == "{name},Imran"
  }

  // A second Escape only closes the question.
  tab.type("Roll numbers", "7, Asha Rao")
  for _ in 0..4 { tab.press("escape") }
  expect tab.value("Roll numbers") == "7, Asha Rao"
  tab.press("escape")
  tab.click("Discard it")
  expect tab.count(css("dialog")) == 0
}

test "the form shows who will have access needs, or that nobody will" {
  tab = enrolling()
  tab.type("Roll numbers", "7 Asha Y\n8, Imran Khan, yes")
  expect tab.texts(css(".reading p")) == ["Ready to add 7–8.", "With access needs: 8."]
  for line in ["7 Asha Y", "7, हाँ"] {
    tab.type("Roll numbers", line)
    expect tab.texts(css(".reading p"))
      == ["Ready to add 7.", "Nobody on this list has access needs."]
  }
}

const endings = ["", " Asha Y", ", हाँ", ", Asha, yes", ", Asha, no", ", y", "\tAsha\tTRUE"]

type Ending = Size where it < endings.size

test "those whom the form shows with access needs are just those who are enrolled with them" (
  picks: [Ending; 3],
) {
  tab = enrolling()
  lines = List.filled_by(picks.size, at => "{at + 1}{endings[picks[at]]}")
  tab.paste("Roll numbers", lines.join("\n"))
  tab.type("Section prefix, if rolls repeat", "9b")
  shown = tab.texts(css(".reading p")).last()
  tab.click("Enroll 3 students")

  rolls = saved_exam(tab).students.values().filter(s => s.needs_access).map(s => s.roll)
  expect shown
    == if rolls.is_empty() {
      "Nobody on this list has access needs."
    } else {
      "With access needs: {as_ranges(rolls)}."
    }
}
