// Makes generated changes by the page's own controls. rules/locking.tests checks what each change
// may do, so this checks that the page saves the same exam, and says who moved.
import random
import test_tabs { BrowserTab, css, role, wait }
import ../rules/changes { Change, made_up_change }
import ../rules/date_sheet { date_sheet }
import ../rules/exam { Exam }
import ../rules/locking { expected_news, settled }
import ../rules/place { Place, RoomId }
import ../rules/schools { made_up_week }
import ../rules/sitting { PaperId, SittingId }
import ../rules/sketch { exam_in, whereabouts }
import ../rules/student { Student }
import ./scheduling { add_sitting, fill_in }
import ./visit { open_with, saved_exam, seat }

with test_tabs

fn open_room(tab: BrowserTab, exam: Exam, id: RoomId) {
  tab.click("Open {exam.room(id)?.name else ""}")
}

fn use_tool(tab: BrowserTab, exam: Exam, place: Place) {
  open_room(tab, exam, place.room)
  tab.press_in(seat(place.label()), "enter")
}

fn find_student(tab: BrowserTab, roll: Str) {
  tab.click("Students")
  tab.type(css("input[type=search]"), roll)
}

// Opens the date sheet, and returns a selector for this sitting's card.
fn card(tab: BrowserTab, exam: Exam, id: SittingId) -> Text {
  tab.click("Date sheet")
  at = date_sheet(exam).find_where(sitting => sitting.id == id) else panic("no sitting")
  ".sitting:nth-of-type({at + 1})"
}

fn open_paper_menu(tab: BrowserTab, exam: Exam, sitting: SittingId, id: PaperId) {
  name = exam.sittings.get(sitting)?.papers.get(id)?.name else panic("no paper")
  tab.click(css("{card(tab, exam, sitting)} button[aria-label^='More for {name},']"))
}

fn make(tab: BrowserTab, exam: Exam, change: Change) {
  tab.click("Seats")
  match change {
    :paint(place, class) => {
      for control in ["Single", "C{class}"] { tab.click(control) }
      use_tool(tab, exam, place)
    }
    :erase(place) => {
      tab.click("Erase")
      use_tool(tab, exam, place)
    }
    :break_or_mend(place) => {
      tab.click("Broken")
      use_tool(tab, exam, place)
    }
    :enroll(student) => {
      for control in ["Students", "Add students to Class {student.class}"] { tab.click(control) }
      answer = if student.needs_access { "yes" } else { "no" }
      tab.type("Roll numbers", "{student.roll}, {student.name}, {answer}")
      tab.click("Enroll 1 student")
    }
    :withdraw(roll) => {
      find_student(tab, roll)
      tab.click(css("tbody td:first-child input"))
      tab.click("Remove 1 selected")
    }
    :amend(roll, student) => {
      find_student(tab, roll)
      tab.click("Edit {roll}")
      tab.type(role(:field, "Roll number"), student.roll)
      tab.type(role(:field, "Name"), student.name)
      tab.type(css("dialog select"), "Class {student.class}")
      tab.click("Save student")
    }
    :switch_access(roll) => {
      find_student(tab, roll)
      tab.click("{roll} has access needs")
    }
    :move(roll, to) => {
      tab.click("Move")
      if exam.seating().placed.first_where(p => p.student.roll == roll) is some(p) {
        use_tool(tab, exam, p.seat.place)
      } else {
        tab.type("Unseated student to place", exam.students.get(roll)?.title() else "")
      }

      use_tool(tab, exam, to)
    }
    :set_reach(reach) => tab.click(reach.label)
    :switch_aisles => tab.click("Even across an aisle")
    :paint_missing => tab.click("Paint the missing seats")
    :resize_room(id, layout) => {
      open_room(tab, exam, id)
      tab.click("Edit room")
      tab.type("Rows", "{layout.rows}")
      tab.type("Benches across", "{layout.benches}")
      tab.type("Seats per bench", "{layout.bench_size}")
      tab.type(css("dialog select"), layout.door.label)
      tab.click("Save room")
    }
    :switch_floor(id) => {
      open_room(tab, exam, id)
      for control in ["Edit room", "Upstairs", "Save room"] { tab.click(control) }
    }
    :move_room(id, to) => {
      from = exam.rooms.find_where(room => room.id == id) else panic("no room")
      tab.focus(css(".cards li:nth-of-type({from + 1}) button:not(.room-card)"))
      tab.press("space")
      for _ in 0..(to - from).abs() {
        tab.press(if to < from { "up" } else { "down" })
      }

      tab.press("space")
    }
    :remove_room(id) => {
      open_room(tab, exam, id)
      for control in ["More for this room", "Remove room"] { tab.click(control) }
    }
    :remove_class(id) => for control in [
      "Students",
      "More for Class {id}",
      "Remove class",
      "Remove",
    ] {
      tab.click(control)
    }
    :switch_lock => tab.click("Lock the seating")
    :add_sitting(date) => {
      tab.click("Date sheet")
      add_sitting(tab, date.map(day => "{day}") else "")
    }
    :reschedule(id, date) => {
      for control in [css("{card(tab, exam, id)} header > button"), "Edit sitting"] {
        tab.click(control)
      }

      tab.type("Date", date.map(day => "{day}") else "")
      tab.type("Time", "")
      tab.click("Save sitting")
    }
    :remove_sitting(id) => {
      for control in [css("{card(tab, exam, id)} header > button"), "Remove sitting"] {
        tab.click(control)
      }
    }
    :put_paper(at, id, draft) => {
      if id is some(own) {
        open_paper_menu(tab, exam, at, own)
        tab.click("Edit paper")
      } else {
        tab.click(css("{card(tab, exam, at)} > button"))
      }

      tab.type("Paper name", draft.name)
      for _ in 0..tab.count(css(".chip")) { tab.press_in("Whole classes", "backspace") }
      fill_in(tab, draft.classes.map(class => "Class {class}"), rolls: draft.rolls.join(", "))
      if tab.is_visible(css("dialog .alert")) { tab.click("Cancel") }
    }
    :remove_paper(at, id) => {
      open_paper_menu(tab, exam, at, id)
      tab.click("Remove paper")
    }
  }
}

// Reads the toasts that are about moves and the lock, each with its closing button, and waits for
// them all to go.
fn check_step(tab: BrowserTab, before: Exam, after: Exam) {
  expect saved_exam(tab) == after
  news = tab.texts(css(".toast")).filter(text => {
    ["now sits in", "has no seat now", "Seats have changed"].any(words => text.contains(words))
  })

  expect news == if expected_news(before, after) is some(text) { ["{text} ×"] } else { [] }

  // Moves go untold once the lock is off, so it mustn't come off unnoticed.
  is_told = tab.texts(css(".toast")).any(text => text.contains("no longer locked"))
  expect is_told == (before.is_locked and not after.is_locked)
  wait(20s)
}

// Makes the change, undoes it and makes it again.
fn check_change(tab: BrowserTab, before: Exam, change: Change) -> Exam {
  after = settled(change.applied_to(before))
  make(tab, before, change)
  check_step(tab, before, after)
  if after == before { return after }
  tab.click("Undo")
  check_step(tab, after, before)
  tab.click("Redo")
  check_step(tab, before, after)
  after
}

fn opened_and_locked(take exam: Exam) -> (BrowserTab, Exam) {
  tab = open_with(exam)
  (tab, check_change(tab, exam, :switch_lock))
}

// A run takes seconds, so this has a few fixed seeds, which between them make every kind of change.
test "the page keeps a locked seating through any changes, and says who moves" {
  set_time_limit(120s)
  seed = u32(each(0..20))
  (tab, start) = opened_and_locked(made_up_week(seed))
  var exam = start, rng = random.stream(seed, 1)
  for _ in 0..8 {
    change = made_up_change(exam, edit rng)

    // Reordering needs Chromium, which is too slow for many runs, so it has the next test.
    if change is not :move_room(_, _) { exam = check_change(tab, exam, change) }
  }
}

test "reordering the rooms of a locked seating moves nobody, until it's unlocked" {
  (tab, start) = opened_and_locked(exam_in([["ab"], ["ba"]], [1, 2]))
  reordered = check_change(tab, start, :move_room(2, 0))
  expect whereabouts(reordered) == ["101 1:A1", "201 1:A2", "202 2:A1"]
  expect whereabouts(check_change(tab, reordered, :switch_lock))
    == ["101 2:A2", "201 2:A1", "202 1:A2"]
}

test "a student whose details are corrected keeps their seat, even if an earlier one is free" {
  (tab, start) = opened_and_locked(exam_in([["ab ab"]], [2]))
  alone = check_change(tab, start, :withdraw("101"))
  corrected =
    check_change(tab, alone, :amend("102", Student { roll: "107", name: "Asha", class: 1 }))
  expect whereabouts(corrected) == ["107 1:A3"]
}
