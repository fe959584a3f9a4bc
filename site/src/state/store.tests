import test_tabs { BrowserTab, css, open_blank_tab }
import ../rules/samples { full_and_locked }
import ../rules/sketch { exam_in }
import ../rules/student { Student }
import ../views/visit { drawn_rows, seat }

with test_tabs

// Opens the page on what an older version of it saved.
fn upgraded() -> BrowserTab {
  tab = open_blank_tab()
  tab.store(:local, "exam", json.encode(full_and_locked()))
  tab.visit("/")
  tab
}

test "an older page's exam opens as it was, and a change is saved where it outlasts a crash" {
  tab = upgraded()
  expect drawn_rows(tab) == ["6A01 C6|7A02 C7|6A03 C6|7A04 C7", "7A01 C7|6A02 C6|7A03 C7|6A04 C6"]
  expect tab.is_checked("Lock the seating")
  tab.click("Broken")
  tab.press_in(seat("A1"), "enter")
  tab.reload()
  expect tab.name_of(seat("A1")) == "A1: broken, near the door"
  expect tab.stored(:unsent, "exam") is not none
}

// The text of a copy of the exam that's open.
fn open_exam(tab: BrowserTab) -> Text {
  for control in ["File", "Save a copy"] { tab.click(control) }
  tab.downloads().last()?.text() else panic("no copy was saved")
}

test "each way of saving uses the safe place, and an older page's exam never replaces it" {
  ways: List<List<Text>> = [
    ["Lock the seating"],
    ["Lock the seating", "Undo"],
    ["Lock the seating", "Undo", "Redo"],
    ["File", "New exam from nothing", "Replace"],
    ["File", "Load the example school", "Replace"],
  ]

  tab = upgraded()
  for control in each(ways) { tab.click(control) }
  text = open_exam(tab)
  expect text == "\{\"exam_hall_seating\":{tab.stored(:unsent, "exam") else ""}}"

  tab.store(:local, "exam", each(json.encode(exam_in([["ab"]], [1, 1])), "damaged"))
  expect open_exam(tab) == text
  tab.reload()
  expect open_exam(tab) == text and tab.count(css(".alert")) == 0
}

// After a crash, the safe place may be empty until a moment after the page opens.
test "opening an older page's exam saves nothing, so work that a crash took can come back" {
  tab = upgraded()
  expect tab.stored(:unsent, "exam") is none
  tab.store(:unsent, "exam", json.encode(exam_in([["ab"]], [1, 1])))
  expect drawn_rows(tab) == ["101 C1|201 C2"]
}

test "a damaged save is reported, and an older page's exam isn't passed off as it" {
  tab = upgraded()
  tab.store(:unsent, "exam", "damaged")
  tab.reload()
  expect tab.count(css(".alert"), showing: "couldn't be read") == 1
  expect tab.is_visible("Start your own exam")
}

test "a locked exam that was edited by hand in the safe place is locked again too" {
  var edited = exam_in([["ab"]], [0])
  edited.lock()
  expect edited.enroll(Student { roll: "101", class: 1 })
  tab = upgraded()
  tab.store(:unsent, "exam", json.encode(edited))
  tab.reload()
  expect open_exam(tab).contains(json.encode(settled(edited))) and settled(edited) != edited
}
