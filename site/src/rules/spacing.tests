import ./builders { sit }
import ./exam { Exam }
import ./locking { describe_moves, settled, with_move }
import ./room { clashes }
import ./samples { exam_week }
import ./schools { class_ids, made_up_exam, made_up_week, must_sit_apart }
import ./sitting { Draft }
import ./sketch { exam_in, whereabouts }
import ./student { Student }

const english = Draft { name: "English", classes: [2, 3] }

fn flagged(exam: Exam) -> List<Text> {
  clashes(exam.seats(), exam.spacing())
    .map(((a, b)) => { "{a.place.room}:{a.place.label()}-{b.place.label()}" })
}

fn with_paper(take exam: Exam, day: Int, draft: Draft) -> Exam {
  sit(edit exam, day, [draft])
  settled(exam)
}

test "classes that share a paper clash, and the later roll number loses its locked seat" {
  after = with_paper(exam_week(), 12, english)
  expect flagged(exam_week()).is_empty() and flagged(after) == ["2:A1-A2"]
  expect describe_moves(exam_week(), after) == "11B01 has no seat now."
}

test "a student with access needs keeps their seat, and the other class's student goes" {
  var before = exam_week()
  before.set_access("11B01", true)
  expect describe_moves(before, with_paper(before, 12, english)) == "11A05 has no seat now."
}

test "named students make their classes share, but sharing with a third class doesn't" {
  before = with_paper(exam_week(), 12, english)
  after = with_paper(before, 13, Draft { name: "Art", rolls: ["9A01", "11B02"] })
  expect flagged(after) == ["2:A1-A2", "2:A2-A3", "2:A3-A4"]
  expect describe_moves(before, after) == "11B02 has no seat now."
}

test "equal names at different sittings mean nothing" {
  after = with_paper(exam_week(), 12, Draft { name: "Physics", classes: [3] })
  expect flagged(after).is_empty() and whereabouts(after) == whereabouts(exam_week())
}

test "moving a named student to another class makes that class share their paper" {
  var exam = exam_week()
  expect exam.amend("9A05", Student { roll: "9A05", class: 3 })
  expect flagged(exam) == ["2:A2-A3", "2:A3-A4"]
  exam.withdraw("9A02")
  expect flagged(exam).is_empty()
}

test "filling leaves a seat empty beside a class that shares a paper, and access needs go first" {
  var exam = exam_in([["ab cb"]], [1, 2, 1])
  sit(edit exam, 8, [Draft { name: "English", classes: [1, 2] }])
  expect whereabouts(exam) == ["101 1:A1", "201 1:A4", "202 unseated", "301 1:A3"]
  for roll in ["201", "202"] { exam.set_access(roll, true) }
  expect whereabouts(exam) == ["101 unseated", "201 1:A2", "202 1:A4", "301 1:A3"]
}

test "a move is refused if it makes neighbors of classes that share a paper" {
  exam = with_paper(exam_week(), 12, english)
  _ = with_move(exam, "11B02", exam.rooms[1].place(0, 1)) catch refusal {
    expect refusal.explanation()
      == "That would make 11B02 and 11A05 neighbors, and their classes share a paper."
    return
  }

  panic("the move was allowed")
}

test "a date sheet affects the seats only by which classes it keeps apart" (seed: u32) {
  week = made_up_week(seed)
  var plain = made_up_exam(seed)
  for room in week.rooms { plain.put_room(room) }  // The same ones are upstairs.
  for a in class_ids {
    for b in class_ids {
      expect week.spacing().keeps_apart(a, b) == must_sit_apart(week, a, b)
      if a < b and must_sit_apart(week, a, b) {
        sit(edit plain, 8, [Draft { name: "English", classes: [a, b] }])
      }
    }
  }

  expect whereabouts(week) == whereabouts(plain)
}
