import ./sketch { exam_in, picture, whereabouts }

test "rooms fill in the order that they're listed" {
  var exam = exam_in([["ab"], ["ba"]], [2, 1])
  expect whereabouts(exam) == ["101 1:A1", "102 2:A2", "201 1:A2"]
  exam.move_room(2, 0)
  expect whereabouts(exam) == ["101 2:A2", "102 1:A1", "201 2:A1"]
  exam.remove_room(2)
  expect whereabouts(exam) == ["101 1:A1", "102 unseated", "201 1:A2"]
}

test "students are seated by roll number, and not in the order that they were enrolled" {
  var exam = exam_in([["a. a."]], [0])
  for roll in ["9A10", "9A9"] { expect exam.enroll(Student { roll, class: 1 }) }
  expect whereabouts(exam) == ["9A10 1:A3", "9A9 1:A1"]
}

test "a roll number can't be used twice, by enrolling or by amending" {
  var exam = exam_in([], [2, 0])
  expect not exam.enroll(Student { roll: "101", class: 2 })
  expect not exam.amend("102", Student { roll: "101", class: 1 })
  expect exam.amend("102", Student { roll: "207", class: 2 })
  expect exam.students.keys() == ["101", "207"]
}

test "removing a class removes its students and its paint, and frees its color" {
  var exam = exam_in([["ab Ab"]], [1, 1])
  exam.remove_class(1)
  expect picture(exam.rooms[0]) == [".b .b"] and whereabouts(exam) == ["201 1:A2"]
  id = exam.add_class("Art", "ART")
  expect exam.classes.get(id)?.color == 0
}

test "an exam reads back from JSON, unless it has been made inconsistent" {
  exam = exam_in([["ab xa"], ["Ba"]], [2, 1])
  text = json.encode(exam)
  expect json.try_decode<Exam>(text) == exam
  expect json.try_decode<Exam>(text.replace(`"roll":"102"`, `"roll":"101"`)) is none
  expect json.try_decode<Exam>(text.replace(`"benches":2`, `"benches":3`)) is none
}

test "an exam doesn't read back if it's unlocked and yet has locked seats" {
  var exam = exam_in([["ab"]], [1, 1])
  exam.lock()
  text = json.encode(exam)
  expect json.try_decode<Exam>(text) == exam
  expect json.try_decode<Exam>(text.replace(`"is_locked":true`, `"is_locked":false`)) is none
}
