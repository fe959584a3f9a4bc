import test_tabs { BrowserTab, css, open_tab }
import ../rules/samples { exam_week, two_rooms }
import ../views/scheduling { papers }
import ../views/visit { drawn_rows, open_file, open_with, saved_exam }

with test_tabs

// The made-up school, locked, just as the page saved it before there were date sheets.
const older_school: [u8] = embed "older_school.json"

// `two_rooms`, just as the page saved it before a room could be upstairs.
const before_floors: [u8] = embed "before_floors.json"

type Source = safe_place | older_place | saved_copy

fn opened_from(source: Source, save: [u8]) -> BrowserTab {
  (tab, text) = (open_tab("/"), save.utf8_lossy())
  match source {
    :safe_place => tab.store(:unsent, "exam", text)
    :older_place => tab.store(:local, "exam", text)
    :saved_copy => open_file(tab, "\{\"exam_hall_seating\":{text}}")
  }

  tab.reload()
  tab
}

test "an earlier save opens with everyone in their seat, and one sitting" {
  tab = opened_from(each(Source.all), older_school)
  expect tab.is_checked("Lock the seating")
  expect tab.texts(css(".headline")) == ["178 of 178 students seated"]
  expect tab.texts(css(".packet b"))
    == ["13 × Class 8 English", "25 × Class 9 Mathematics", "15 × Class 10 Science"]

  exam = saved_exam(tab)
  expect not exam.rooms.any(room => room.is_upstairs)
  older = json.parse(older_school)
  for p in exam.seating().placed {
    seat = older.at("students").at(p.student.roll).at("locked_seat")
    expect (seat.at("room").int(), seat.at("row").int(), seat.at("column").int())
      == (p.seat.place.room, Int(p.seat.place.row), Int(p.seat.place.column))
  }

  expect exam.classes.values().map(class => "{class.name}, {class.code}, {class.color}") == [
    "Class 8 English, 8 ENG, 0",
    "Class 9 Mathematics, 9 MAT, 1",
    "Class 10 Science, 10 SCI, 2",
    "Class 11 Economics, 11 ECO, 3",
  ]

  tab.click("Date sheet")
  expect tab.texts(css(".sitting h3")) == ["Mar 8, 2027, 9:30 to 12:30"]
  expect papers(tab)
    == [
      "Class 8 English|46 students|Class 8 English",
      "Class 9 Mathematics|54 students|Class 9 Mathematics",
      "Class 10 Science|48 students|Class 10 Science",
      "Class 11 Economics|30 students|Class 11 Economics",
    ].join("|")
}

test "a save from before there were floors has no room upstairs, and everyone in the same seats" {
  tab = opened_from(each(Source.all), before_floors)
  expect saved_exam(tab) == two_rooms() and tab.count(css(".room-card .badge")) == 0
  expect drawn_rows(tab) == ["9A03 C9|10A01 C10|9A01 C9|10A02 C10"]
  tab.click("Open Room 2")
  expect drawn_rows(tab) == ["9A02 C9|10A03 C10|9A04 C9|10A04 C10"]
}

test "a copy keeps the date sheet, and is named for its first day" {
  tab = open_with(exam_week())
  for control in ["File", "Save a copy"] { tab.click(control) }
  expect tab.downloads()[0].name == "seating-2027-03-08.json"

  other = open_tab("/", browser: "office")
  open_file(other, tab.downloads()[0].body)
  expect saved_exam(other) == exam_week()
}

test "a new exam in these rooms has no date sheet, even after a reload" {
  tab = opened_from(:safe_place, older_school)
  for control in ["File", "New exam in these rooms", "Replace"] { tab.click(control) }
  tab.reload()
  tab.click("Date sheet")
  expect tab.count(css(".sitting")) == 0 and saved_exam(tab).rooms.size == 5
}
