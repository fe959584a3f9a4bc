import ./builders { march }
import ./samples { exam_week }
import ./sitting { Draft, SittingId }
import ./student { Student }

// Each paper with those who write it, as in "Hindi: 9A01, 9A03–9A04".
fn writers_at(exam: Exam, at: SittingId) -> List<Text> {
  sitting = exam.sittings.get(at) else panic("no sitting")
  sitting.papers.values().map(paper => {
    rolls = exam.students.values().filter(s => sitting.paper_of(s) == paper.id).map(s => s.roll)
    expect writer_count(exam, sitting, paper.id) == rolls.size
    "{paper.name}: {as_ranges(rolls)}"
  })
}

test "a named student writes that paper in place of their class's, and the rest may have none" {
  exam = exam_week()
  expect writers_at(exam, 2)
    == ["Hindi: 9A01, 9A03–9A04", "Sanskrit: 9A02, 9A05", "Accountancy: 11B01–11B02"]
  off = date_sheet(exam).flat_map(sitting => days_off(exam, sitting))
  expect off.map(day => "{day.students} of {day.class.name}")
    == ["2 of 11 Commerce", "5 of 11 Science"]
}

test "sittings are listed by date, with undated ones last, and otherwise as added" {
  var exam = Exam()
  (far, early) = (time.Date.of(9999, 1, 1), time.Date.of(2026, 12, 31))
  for date in [none, march(10), far, march(9), none, march(10), early] {
    _ = exam.add_sitting(date, "{9 - exam.sittings.size}:00")
  }

  expect date_sheet(exam).map(sitting => sitting.id) == [7, 4, 2, 6, 3, 1, 5]
  exam.remove_sitting(2)
  exam.reschedule(1, march(10), "")
  expect date_sheet(exam).map(sitting => sitting.id) == [7, 4, 1, 6, 3, 5]
}

fn refusal(at: SittingId, id: PaperId?, draft: Draft) -> Text {
  var exam = exam_week()
  exam.put_paper(at, id, draft) catch objection {
    expect exam == exam_week()
    return explanation(objection, exam)
  }

  "accepted"
}

test "a paper that's refused changes nothing, and the teacher is told why" {
  expect refusal(2, 3, Draft { name: "Accountancy", classes: [3, 1] })
    == "Class 9 already writes Hindi at this sitting."
  expect refusal(2, 3, Draft { name: "Accountancy", classes: [3], rolls: ["9A01", "9A02"] })
    == "Already named for Sanskrit at this sitting: 9A02."
  expect refusal(2, 2, Draft { name: "Sanskrit", rolls: ["9A02", "9A77"] }) == "Not enrolled: 9A77."
  expect refusal(2, none, Draft { name: "hindi" })
    == "This sitting already has a paper called Hindi. Try adding the class to the name, as in “Class 9 Mathematics”."
  expect refusal(2, none, Draft { name: " " }) == "Give the paper a name."
  expect refusal(2, none, Draft { name: "Art", classes: [4] }).contains("has been removed")
  expect refusal(3, none, Draft { name: "Art" }) == "That sitting has been removed."
  expect refusal(1, none, Draft { name: "Hindi", classes: [3] }) == "accepted"
}

test "an edited paper keeps its place, and lets go of those who are taken off it" {
  var exam = exam_week()
  exam.put_paper(2, 1, Draft { name: "HINDI", classes: [2], rolls: ["11B01"] })
  exam.put_paper(2, 2, Draft { name: "Sanskrit", rolls: ["9A05", "9A01"] })
  expect writers_at(exam, 2)
    == ["HINDI: 11A01–11A05, 11B01", "Sanskrit: 9A01, 9A05", "Accountancy: 11B02"]
  exam.remove_paper(2, 1)
  expect writers_at(exam, 2) == ["Sanskrit: 9A01, 9A05", "Accountancy: 11B01–11B02"]
}

test "a student stays named when they're edited, and comes off when they're removed" {
  var exam = exam_week()
  expect exam.amend("9A02", Student { roll: "9A12", class: 2 })
  exam.withdraw("9A05")
  for roll in ["9A02", "9A05"] { expect exam.enroll(Student { roll, class: 1 }) }
  expect writers_at(exam, 2)[..2] == ["Hindi: 9A01–9A05", "Sanskrit: 9A12"]
}

test "a removed class comes off every paper, so a new one with its id inherits nothing" {
  var exam = exam_week()
  exam.put_paper(2, 2, Draft { name: "Sanskrit", rolls: ["9A02", "11B01"] })
  exam.remove_class(3)
  expect exam.enroll(Student { roll: "11B01", class: exam.add_class("11 Arts", "11C") })
  expect writers_at(exam, 2)[1..] == ["Sanskrit: 9A02", "Accountancy: "]
}
