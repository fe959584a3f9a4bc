import json
import test_tabs { BrowserTab, css, open_tab, role }
import ../rules/changes { Change }
import ../rules/sketch { exam_in }
import ../rules/student { Student }
import ./visit { open_with, saved_exam }

with test_tabs

fn student_list() -> BrowserTab {
  tab = open_with(exam_in([["Ab"], ["ab"]], [3, 1]))
  tab.click("Students")
  tab
}

// Each row's roll number, room and seat.
fn listed(tab: BrowserTab) -> List<Text> {
  cells = tab.texts(css("tbody td:is(:nth-child(2), :nth-child(5), :nth-child(6))"))
  cells.chunks(3).map(row => row.join(" ").trim())
}

test "everyone is listed with their seat, and access needs go to the front" {
  tab = student_list()
  expect listed(tab) == ["101 Room 1 A1", "102 Room 2 A1", "103 Unseated", "201 Room 1 A2"]
  tab.click("103 has access needs")
  expect listed(tab) == ["101 Room 2 A1", "102 Unseated", "103 Room 1 A1", "201 Room 1 A2"]
  tab.type(css("input[type=search]"), "201")
  expect listed(tab) == ["201 Room 1 A2"]
}

test "a student can change class and roll number, but not to one that's taken" {
  tab = student_list()
  tab.click("Edit 103")
  tab.type(role(:field, "Roll number"), "201")
  tab.click("Save student")
  expect tab.is_visible("Another student has the roll number 201.")
  tab.type(role(:field, "Roll number"), "202")
  tab.type(css("dialog select"), "Class 2")
  tab.click("Save student")
  expect listed(tab) == ["101 Room 1 A1", "102 Room 2 A1", "201 Room 1 A2", "202 Room 2 A2"]
}

test "selected students are removed in one step" {
  tab = student_list()
  for row in [1, 4] {
    tab.click(css("tbody tr:nth-of-type({row}) td:first-child input"))
  }

  tab.click("Remove 2 selected")
  expect listed(tab) == ["102 Room 1 A1", "103 Room 2 A1"]
  tab.click("Undo")
  expect listed(tab).size == 4
}

test "a correction isn't dropped in silence if another tab has removed its class" {
  tab = student_list()
  tab.click("Edit 103")
  tab.type(css("dialog select"), "Class 2")
  other = open_tab("/")
  for control in ["Students", "More for Class 2", "Remove class", "Remove"] { other.click(control) }
  tab.click("Save student")
  expect tab.is_visible("That class has been removed, so choose another.")
}

test "whatever another tab does meanwhile, a correction is saved or the form says why not" {
  changes: List<Change> = [
    :remove_class(2),
    :enroll(Student { roll: "202", class: 1 }),
    :amend("201", Student { roll: "202", class: 2 }),
    :amend("103", Student { roll: "103", class: 2 }),
    :switch_access("103"),
    :withdraw("101"),
    :remove_room(1),
    :switch_lock,
  ]

  tab = student_list()
  tab.click("Edit 103")
  tab.type(role(:field, "Roll number"), "202")
  tab.type(role(:field, "Name"), "Asha")
  tab.type(css("dialog select"), "Class 2")
  meanwhile = each(changes).applied_to(saved_exam(tab))
  tab.store(:unsent, "exam", json.encode(meanwhile))
  tab.click("Save student")

  if meanwhile.classes.has(2) and not meanwhile.students.has("202") {
    saved = saved_exam(tab).students.get("202") else panic("the correction was lost")
    expect (saved.name, saved.class) == ("Asha", 2) and not tab.is_visible(role(:dialog))
    expect saved.needs_access == meanwhile.students.get("103")?.needs_access
  } else {
    expect saved_exam(tab) == meanwhile and tab.is_visible(css("dialog .alert"))
  }
}
