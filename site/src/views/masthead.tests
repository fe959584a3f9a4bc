import json
import random
import test_tabs { BrowserTab, css, open_blank_tab, open_tab }
import ../rules/builders { sit }
import ../rules/changes { made_up_change }
import ../rules/exam { Exam }
import ../rules/locking { settled }
import ../rules/schools { made_up_week }
import ../rules/sketch { exam_in }
import ../rules/student { Student }
import ./visit { drawn_rows, open_file, open_with, saved_picture, seat }

with test_tabs

fn choose(tab: BrowserTab, item: Str) {
  tab.click("File")
  tab.click(item)
}

test "a saved copy opens in another browser" {
  tab = open_with(exam_in([["Ab xa"]], [2, 1]))
  choose(tab, "Save a copy")
  other = open_tab("/", browser: "office")
  open_file(other, tab.downloads()[0].body)
  expect drawn_rows(other) == ["101 C1|201 C2||102 C1"]
}

fn copy_of(exam: Exam) -> Text { "\{\"exam_hall_seating\":{json.encode(exam)}}" }

test "a locked exam that was edited by hand is locked again as it's opened" {
  (seed, is_file) = (u32(each(0..6)), each(false, true))
  var exam = made_up_week(seed), rng = random.stream(seed, 1)
  exam.lock()
  for _ in 0..6 { exam = made_up_change(exam, edit rng).applied_to(exam) }

  tab = open_with(if is_file { Exam() } else { exam })
  if is_file { open_file(tab, copy_of(exam)) }
  choose(tab, "Save a copy")
  expect tab.downloads()[0].text() == copy_of(settled(exam))
}

test "a file of some other kind changes nothing" {
  tab = open_with(exam_in([["ab"]], [1, 1]))
  open_file(tab, `{"name":"something else"}`.bytes)
  expect tab.has_text(css(".toast"), "That isn't a file that this page saved")
  expect tab.is_disabled("Undo")
}

test "the export has everyone, seated or not" {
  tab = open_with(exam_in([["ba"]], [2, 0]))
  choose(tab, "Export the seating as CSV")
  expect tab.downloads()[0].text().lines()[1..]
    == ["101,,no,Class 1,Room 1,A2", "102,,no,Class 1,Unseated,"]
}

test "the export keeps a spreadsheet from reading 10E01 as a number, and doesn't lock the seating" {
  var exam = exam_in([["AB"]], [])
  expect exam.enroll(Student { roll: "10D01", class: exam.add_class("10 D", "10 D") })
  expect exam.enroll(Student {
    roll: "10E01",
    name: "Rao, Asha",
    class: exam.add_class("10 E", "10 E"),
  })

  sit(edit exam, 10, [])
  tab = open_with(exam)
  choose(tab, "Export the seating as CSV")
  expect tab.downloads()[0].name == "seating-2027-03-10.csv"
  expect tab.downloads()[0].text().lines()[1..]
    == ["10D01,,no,10 D,Room 1,A1", `"'10E01","Rao, Asha","no","10 E","Room 1","A2"`]
  expect not tab.is_checked("Lock the seating")
}

test "a new exam in the same rooms asks first, and keeps the broken seats" {
  tab = open_with(exam_in([["ab xa"]], [2, 1]))
  for answer in ["Cancel", "Replace"] {
    expect saved_picture(tab) == ["ab xa"]
    choose(tab, "New exam in these rooms")
    tab.click(answer)
  }

  expect saved_picture(tab) == [".. x."] and tab.is_visible("Add a class")
  tab.click("Undo")
  expect saved_picture(tab) == ["ab xa"]
}

test "a damaged save is reported" {
  tab = open_blank_tab()
  tab.store(:local, "exam", `{"rooms": 7}`)
  tab.visit("/")
  expect tab.has_text(css(".alert"), "couldn't be read")
}

test "work goes on when the browser's storage is full" {
  tab = open_with(exam_in([[".."]], [1, 1]))
  tab.set_storage_full(true)
  for label in ["A1", "A2"] { tab.click(seat(label)) }
  expect drawn_rows(tab) == ["101 C1|201 C2"] and tab.screen().contains("saved")
}
