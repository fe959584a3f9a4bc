// Enrolls the students that have been read from a class list.
import ./exam { Exam }
import ./place { ClassId }
import ./student { Student }
import ./typed_lines { Entry }

// Enrolls each of the entries in this class.
pub fn with_enrolled(take exam: Exam, class: ClassId, entries: [Entry]) -> Exam {
  claim if exam.classes.has(class) and entries.all_distinct(entry => entry.roll) {
    every entry in entries {
      exam.students.has(entry.roll) or is_enrolled_in(result, class, entry)
    }
  }

  claim every roll, student in exam.students { result.students.get(roll) == student }
  claim every roll, _ in result.students {
    exam.students.has(roll) or any entry in entries { entry.roll == roll }
  }

  for at, entry in entries {
    invariant every roll, _ in exam.students {
      (old exam).students.has(roll) or any done in entries[..at] { done.roll == roll }
    }

    invariant if exam.classes.has(class) and entries.all_distinct(each => each.roll) {
      every done in entries[..at] {
        (old exam).students.has(done.roll) or is_enrolled_in(exam, class, done)
      }
    }

    (roll, name, needs_access) = (entry.roll, entry.name, entry.needs_access)
    _ = exam.enroll(Student { roll, name, class, needs_access })
  }

  exam
}

spec fn is_enrolled_in(exam: Exam, class: ClassId, entry: Entry) -> Bool {
  exam.students.get(entry.roll)
    == Student { roll: entry.roll, name: entry.name, class, needs_access: entry.needs_access }
}
