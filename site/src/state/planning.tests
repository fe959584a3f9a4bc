import test_tabs { BrowserTab, css }
import ../rules/exam { Exam }
import ../rules/sitting { Draft }
import ../rules/sketch { blank_hall, checker, sit, with_grades, with_upstairs }
import ../views/visit { open_with }

with test_tabs

const paint_missing = "Paint the missing seats"
const repaint_all = "Repaint all rooms for me"

fn after_choosing(button: Str, exam: Exam) -> BrowserTab {
  tab = open_with(exam)
  tab.click(button)
  tab
}

fn check_all_seated(tab: BrowserTab, count: Int) {
  expect tab.texts(css(".headline")) == ["{count} of {count} students seated"]
  expect tab.count(css(".clashes")) == 0 and tab.is_visible("Everyone has a seat.")
}

// Only Room 1 is downstairs, and Class 9 can't sit beside either of the others.
fn three_grades() -> Exam {
  var exam = with_upstairs(with_grades(blank_hall(3), [36, 18, 18]), [2, 3])
  exam.set_access("10A04", true)
  sit(edit exam, 8, [Draft { name: "English", classes: [1, 2] }])
  sit(edit exam, 9, [Draft { name: "Hindi", classes: [1, 3] }])
  exam
}

test "either button gives the room downstairs to the class that needs it" {
  tab = after_choosing(each(repaint_all, paint_missing), three_grades())
  check_all_seated(tab, 72)
  expect tab.texts(css(".workbench h2, #seat-0-0 b")) == ["Room 1", "10A04"]
}

test "Repaint leaves a student downstairs whom the teacher has put there by hand" {
  var exam = three_grades()
  checker(edit exam, 1, [2, 3])
  for room in [2, 3] { checker(edit exam, room, [1]) }
  tab = after_choosing(repaint_all, exam)
  check_all_seated(tab, 72)
  expect tab.texts(css(".workbench h2, #seat-0-0 b")) == ["Room 1", "10A04"]
}
