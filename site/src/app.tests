import test_tabs { css, open_tab }
import ./rules/builders { with_one_sitting }
import ./rules/room { Layout }
import ./rules/sketch { exam_in }
import ./views/scheduling { add_paper, add_sitting, papers }
import ./views/visit { drawn_rows, open_with, seat }

with test_tabs

test "a first visit shows an example school" {
  tab = open_tab("/")
  expect tab.count(css(".room-card")) == 5 and tab.count(css(".seat")) == 48
}

test "its date sheet has an elective, a shared paper and a day off" {
  tab = open_tab("/")
  expect tab.texts(css(".kept-apart b")) == ["11 Science and 11 Commerce"]
  expect tab.count(css(".clashes, .unseated")) == 0
  tab.click("Date sheet")
  expect papers(tab).contains("|Hindi|48 students|Class 9|Sanskrit|6 students|9A02, ")
  expect tab.texts(css(".off"))[1] == "No paper: 16 of 11 Science."
}

test "each room shows its own students, and flags its own clashes" {
  tab = open_with(exam_in([["Ab xa", "ba .b"], ["aa"]], [4, 2]))
  expect drawn_rows(tab) == ["101 C1|202 C2||103 C1", "201 C2|102 C1||C2"]
  expect tab.name_of(seat("A1")) == "A1: 101, Class 1, near the door"
  expect tab.name_of(seat("A3")) == "A3: broken" and tab.count(css(".seat.clashing")) == 0
  expect tab.texts(css(".room-card small")) == ["5 of 7 seats filled", "1 of 2 seats filled"]
  expect tab.texts(css(".room-card:has([title='Has clashes']) b")) == ["Room 2"]

  tab.click("Open Room 2")
  expect drawn_rows(tab) == ["104 C1|C1"] and tab.count(css(".seat.clashing")) == 2
  expect tab.name_of(seat("A2")) == "A2: empty, Class 1, same class or paper as a neighbor"
}

test "a teacher goes from the example to door lists of their own" {
  tab = open_tab("/")
  tab.click("Start your own exam")
  expect not tab.is_visible("Start your own exam")
  for (class, rolls) in [("Class 6", "601-618"), ("Class 7", "701-717")] {
    tab.click("Add a class")
    tab.type("Class name", class)
    tab.click("Save class")
    tab.click("Add students to {class}")
    tab.type("Roll numbers", rolls)
    tab.click(css("dialog .primary"))
  }

  tab.click("Seats")
  tab.click("Add the first room")
  tab.click("Save room")
  tab.click("Paint whole room")
  expect tab.has_text(css(".packet"), "A date sheet is needed")
  tab.click("Add one")
  add_sitting(tab, "2027-03-08")
  for (paper, class) in [("Hindi", "Class 6"), ("Art", "Class 7")] {
    add_paper(tab, "Mar 8, 2027", paper, [class])
  }

  tab.click("Seats")
  expect tab.texts(css(".packet b")) == ["20 × Hindi", "19 × Art"]
  tab.click("Print")
  expect tab.texts(css(".summary tbody th")) == ["601–618", "701–717"]
}

test "the example in README.md runs as shown" {
  tab = open_tab("/")
  tab.click("Start your own exam")
  for (class, rolls) in [
    ("Class 9", "9A01-9A04"),
    ("Class 10", "10A01-10A03\n10A04, Asha Rao, yes"),
  ] {
    tab.click("Add a class")
    tab.type("Class name", class)
    for control in ["Save class", "Add students to {class}"] { tab.click(control) }
    tab.type("Roll numbers", rolls)
    tab.click("Enroll 4 students")
  }

  tab.click("Date sheet")
  add_sitting(tab, "2027-03-08")
  add_paper(tab, "Mar 8, 2027", "Hindi", ["Class 9"])
  add_paper(tab, "Mar 8, 2027", "Science", ["Class 10"])

  for control in ["Seats", "Add the first room"] { tab.click(control) }
  for field in ["Rows", "Benches across"] { tab.type(field, "2") }
  for control in ["Save room", "Paint the missing seats"] { tab.click(control) }
  expect tab.is_visible("Everyone has a seat.")
  expect tab.texts(css(".headline")) == ["8 of 8 students seated"]
  expect tab.texts(css(".bench-row:first-child .seat b")) == ["9A01", "10A04", "9A03", "10A03"]
  expect tab.texts(css(".bench-row:last-child .seat b")) == ["10A01", "9A02", "10A02", "9A04"]
  expect tab.texts(css(".packet b")) == ["6 × Hindi", "6 × Science"]

  tab.click("Print")
  expect tab.texts(css(".sheet h2")) == ["Room 1"]
  expect tab.texts(css(".summary tbody :is(td, th)"))
    == ["Class 9", "9A01–9A04", "4", "Class 10", "10A01–10A04", "4"]
  expect tab.texts(css(".names li:last-child > *")).last() == "A2"
  expect tab.has_text(css(".names"), "Asha Rao")
}

test "no sequence of clicks and keys makes the page panic" {
  set_time_limit(120s)
  tab = open_with(with_one_sitting(exam_in([["Ab xa", "ba .."], ["c."]], [4, 2, 1])))
  tab.run_random_steps(200)
}

test "every screen fits a phone" {
  tab = open_tab("/")
  tab.resize(390, 800)
  for step in ["Students", "Date sheet", "Seats", "Print"] {
    tab.click(step)
    expect not tab.overflows_horizontally(css("html"))
      and not tab.overflows_horizontally(css(".steps"))
  }
}

test "the drawings have the door, the colors and the marks where they belong" {
  var exam = exam_in([["aB ab", ".. x."]], [2, 2])
  exam.set_access("202", true)
  room = copy exam.rooms[0]
  exam.put_room(room.rearranged(Layout { ..room.layout, door: :back_right }))
  tab = open_with(exam)
  expect tab.attribute(css(".door"), "data-corner") == "back_right"
  expect tab.texts(css(".column-names span, .row-names span")) == ["1", "2", "3", "4", "A", "B"]
  expect tab.texts(css(".seat[data-color='1'] b")) == ["201", "202"]
  expect tab.texts(css(".seat:has(.access) b")) == ["202"]
  expect tab.count(css(".seat:has(.near-door)")) == 2
    and tab.is_visible(css("#seat-1-3 .near-door"))
  expect tab.attribute(css(".room-card rect[x='3'][y='0']"), "data-color") == "1"

  tab.click("Print")
  expect tab.attribute(css(".map"), "data-door") == "back_right"
  expect tab.texts(css(".place small")).join(" ") == "A1 A2 A3 A4 B1 B2 B3 B4"
}
