import test_tabs { css, open_tab }
import ./rules/sketch { exam_in }
import ./views/visit { drawn_rows, open_with, seat }

with test_tabs

test "a first visit shows an example school" {
  tab = open_tab("/")
  expect tab.count(css(".room-card")) == 5 and tab.count(css(".seat")) == 48
}

test "each room shows its own students, and flags its own clashes" {
  tab = open_with(exam_in([["Ab xa", "ba .b"], ["aa"]], [4, 2]))
  expect drawn_rows(tab) == ["101 P1|202 P2||103 P1", "201 P2|102 P1||P2"]
  expect tab.name_of(seat("A1")) == "A1: 101, Paper 1, near the door"
  expect tab.name_of(seat("A3")) == "A3: broken" and tab.count(css(".seat.clashing")) == 0
  expect tab.texts(css(".room-card small")) == ["5 of 7 seats", "1 of 2 seats", "Has clashes"]

  tab.click("Open Room 2")
  expect drawn_rows(tab) == ["104 P1|P1"] and tab.count(css(".seat.clashing")) == 2
  expect tab.name_of(seat("A2")) == "A2: empty, Paper 1, same paper as a neighbor"
}
