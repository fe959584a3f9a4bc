// The sample exams that several files of tests share.
import ./builders { enroll_class, sit, with_grades }
import ./exam { Exam }
import ./sitting { Draft }
import ./sketch { exam_in }

// A locked exam with no seat to spare. Row A has 6A01, 7A02, 6A03 and 7A04, and row B has 7A01,
// 6A02, 7A03 and 6A04. Only 6A01 has access needs.
pub fn full_and_locked() -> Exam {
  var exam = with_grades(exam_in([["AB ab", "ba ba"]], []), [4, 4], from: 6)
  exam.set_access("6A01", true)
  exam.lock()
  exam
}

// An unlocked exam. Room 1 has 9A03, 10A01, 9A01 and 10A02, and Room 2 has 9A02, 10A03, 9A04 and
// 10A04. Only 9A03 has access needs.
pub fn two_rooms() -> Exam {
  var exam = with_grades(exam_in([["AB ab"], ["AB ab"]], []), [4, 4])
  exam.set_access("9A03", true)
  exam
}

// A locked exam with sittings on 8 and 10 March. Room 1's row A has 9A01, 11A02, 9A03 and 11A04,
// and its row B has 11A01, 9A02, 11A03 and 9A04. Room 2 has 11A05, 11B01, 9A05 and 11B02.
pub fn exam_week() -> Exam {
  var exam = exam_in([["AB ab", "ba ba"], ["BC ac"]], [])
  enroll_class(edit exam, "Class 9", "9A", "9A", 5)
  enroll_class(edit exam, "11 Science", "11A", "11A", 5)
  enroll_class(edit exam, "11 Commerce", "11B", "11B", 2)

  sit(edit exam, 8, [
    Draft { name: "Mathematics", classes: [1] },
    Draft { name: "Physics", classes: [2] },
  ])
  sit(edit exam, 10, [
    Draft { name: "Hindi", classes: [1] },
    Draft { name: "Sanskrit", rolls: ["9A02", "9A05"] },
    Draft { name: "Accountancy", classes: [3] },
  ])

  exam.lock()
  exam
}

// Two classes that share a paper, on seats that clash, with 3 seated. If 10A01 left for the blank
// seat in Room 1, then 9A01 would take the seat that blocks all the others.
pub fn tangled() -> Exam {
  var exam = with_grades(exam_in([["A"], ["BAB", ".b."]], []), [1, 5])
  exam.put_room(exam.rooms[0].repainted(_ => none))
  exam.set_access("10A01", true)
  sit(edit exam, 8, [Draft { name: "English", classes: [1, 2] }])
  exam
}
