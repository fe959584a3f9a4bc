import test_tabs { css }
import ../rules/sketch { exam_in }
import ../rules/student { Student }
import ./visit { drawn_rows, open_with, saved_picture }

with test_tabs

test "each class's seats are compared with its enrollment, and the unseated are listed" {
  tab = open_with(exam_in([["ab xb", "cc dc", "d. .d"]], [4, 2, 3, 1]))
  expect tab.texts(css(".headline")) == ["6 of 10 students seated"]
  expect tab.texts(css(".figures"))
    == ["1 seat for 4", "2 seats for 2", "3 seats for 3", "3 seats for 1"]
  expect tab.texts(css(".verdict"))
    == ["3 short", "All seated", "1 blocked by clashes", "2 to spare"]
  expect tab.count(css(".meter > [style*='25%']")) == 1
  expect tab.texts(css(".unseated :is(h3, li)")) == ["4 unseated", "C1: 102–104", "C3: 303"]
  expect tab.texts(css(".clashes :is(h3, li)")) == ["1 clash", "Room 1: 1 pair"]
}

test "the neighbor rule decides what's flagged and who's seated" {
  tab = open_with(exam_in([["aba aba", "aba aba"]], [8, 4]))
  expect tab.texts(css(".clashes h3")) == ["8 clashes"]
  tab.click("Also diagonally")
  expect tab.texts(css(".clashes h3")) == ["10 clashes"]
  tab.click("Striped")
  tab.click("Count only side by side")
  expect tab.texts(css(".clashes h3")) == ["2 clashes"] and tab.is_checked("Side by side")
  expect tab.texts(css(".headline")) == ["10 of 12 students seated"]
  tab.click("Even across an aisle")
  expect tab.count(css(".clashes, .unseated")) == 0
  expect tab.texts(css(".headline")) == ["12 of 12 students seated"]
}

test "the missing seats are painted round the teacher's own, and a repaint starts afresh" {
  tab = open_with(exam_in([["b. .."]], [2, 2]))
  tab.click("Paint the missing seats")
  expect saved_picture(tab) == ["ba ba"] and tab.is_visible("Everyone has a seat.")
  tab.click("Repaint all rooms for me")
  expect saved_picture(tab) == ["ab ab"]
}

test "the page says when the rooms are too small" {
  tab = open_with(exam_in([[".. .."]], [5]))
  tab.click("Paint the missing seats")
  expect drawn_rows(tab) == ["101 C1||102 C1|"]
  expect tab.has_text(css(".toast"), "No place was found for 3 students.")
}

test "a student with access needs who isn't near a door is pointed out" {
  var exam = exam_in([["Ab"], ["cb"]], [1, 0, 0])
  expect exam.enroll(Student { roll: "301", class: 3, needs_access: true })
  tab = open_with(exam)
  expect tab.texts(css(".far li")) == ["301 is in Room 2, A1"]
  tab.click("301")
  expect drawn_rows(tab) == ["301 C3|C2"]
}
