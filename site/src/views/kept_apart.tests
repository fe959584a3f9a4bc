import test_tabs { BrowserTab, css, wait }
import ../rules/builders { sit }
import ../rules/sitting { Draft }
import ../rules/sketch { exam_in }
import ./scheduling { add_paper, add_sitting, open_date_sheet }
import ./visit { drawn_rows, open_with, seat }

with test_tabs

fn with_english() -> BrowserTab {
  tab = open_date_sheet()
  add_sitting(tab, "2027-03-12")
  add_paper(tab, "Mar 12, 2027", "English", ["11 Commerce", "11 Science"])
  tab
}

fn kept_apart(tab: BrowserTab) -> List<Text> { tab.texts(css(".kept-apart li > *")) }

test "a shared paper marks a clash and unseats one student, until it's undone" {
  tab = with_english()
  expect tab.texts(css(".toast")) == ["11B01 has no seat now. ×"]
  for control in ["Seats", "Open Room 2"] { tab.click(control) }
  expect kept_apart(tab) == ["11 Science and 11 Commerce", "English: Mar 12, 2027"]
  expect drawn_rows(tab) == ["11A05 11A|11B|9A05 9A|11B02 11B"]
  expect tab.count(css(".seat.clashing")) == 2
  expect tab.name_of(seat("A2"))
    == "A2: empty, 11 Commerce, near the door, same class or paper as a neighbor"

  tab.click("Move")
  for label in ["A4", "A2"] { tab.press_in(seat(label), "enter") }
  expect tab.is_visible(
    "That would make 11B02 and 11A05 neighbors, and their classes share a paper."
  )

  tab.click("Undo")
  expect tab.is_visible("11B01 now sits in Room 2, A2.")
  expect tab.count(css(".kept-apart, .clashing")) == 0
}

test "a paper for two named students keeps just their classes apart" {
  tab = with_english()
  wait(10s)
  add_sitting(tab, "2027-03-13")
  add_paper(tab, "Mar 13, 2027", "Art", [], rolls: "9A01, 11B02")
  expect tab.texts(css(".toast")) == ["11B02 has no seat now. ×"]
  tab.click("Seats")
  expect tab.texts(css(".clashes li")) == ["Room 2: 3 pairs"]
  expect kept_apart(tab)[2..] == ["Class 9 and 11 Commerce", "Art: Mar 13, 2027"]
}

test "classes that share several papers are listed once, and a repaint keeps them apart" {
  var exam = exam_in(List.filled(2, List.filled(6, ".. .. ..")), [18, 6, 36, 12])
  for (day, name) in [(9, "Yoga"), (8, "English")] {
    sit(edit exam, day, [Draft { name, classes: [4, 2, 1] }, Draft { name: "Art", classes: [3] }])
  }

  tab = open_with(exam)
  expect kept_apart(tab)
    == ["Class 1, Class 2 and Class 4", "English: Mar 8, 2027", "Yoga: Mar 9, 2027"]
  tab.click("Repaint all rooms for me")
  expect tab.texts(css(".headline")) == ["72 of 72 students seated"]
    and tab.count(css(".clashes")) == 0
}
