// The date sheet as the teacher reads it.
import time
import ./class { Class }
import ./exam { Exam }
import ./rolls { as_ranges }
import ./sitting { Objection, Paper, PaperId, Sitting }

// The sittings by date, with undated ones last, and otherwise as they were added.
pub fn date_sheet(exam: Exam) -> List<Sitting> {
  claim is_permutation(result, exam.sittings.values())

  exam.sittings.values().sorted_by(sitting => day_order(sitting.date))
}

fn day_order(date: time.Date?) -> (Bool, Int, Int, Int) {
  day = date else return (true, 0, 0, 0)
  (false, day.year, day.month, day.day)
}

// How many write the paper, whether or not they have seats.
pub fn writer_count(exam: Exam, sitting: Sitting, paper: PaperId) -> Int {
  exam.students.count((_, student) => sitting.paper_of(student) == paper)
}

pub data DayOff { class: Class, students: Int }

// The classes in which anyone has no paper at this sitting.
pub fn days_off(exam: Exam, sitting: Sitting) -> List<DayOff> {
  free = exam.students.values().filter(student => sitting.paper_of(student) is none)
  exam.classes.values()
    .map(class => DayOff { class, students: free.count(student => student.class == class.id) })
    .filter(off => off.students > 0)
}

// A paper that two or more classes share, with those classes in the exam's order.
pub data Shared { classes: List<Class>, paper: Paper, sitting: Sitting }

pub fn shared_papers(exam: Exam) -> List<Shared> {
  var shared = List<Shared>()
  for sitting in date_sheet(exam) {
    for id, paper in sitting.papers {
      ids = sitting.classes_on(id, exam.students)
      classes = exam.classes.values().filter(class => ids.has(class.id))
      if classes.size > 1 { shared.push(Shared { classes, paper, sitting }) }
    }
  }

  shared
}

pub fn explanation(objection: Objection, exam: Exam) -> Text {
  match objection {
    :no_sitting => "That sitting has been removed."
    :no_name => "Give the paper a name."
    :no_class => "One of those classes has been removed, so take it off."
    :not_enrolled(rolls) => "Not enrolled: {as_ranges(rolls)}."
    :name_taken(paper) => "This sitting already has a paper called {paper}. Try adding the class to the name, as in “Class 9 Mathematics”."
    :class_taken(class, paper) => "{exam.class_name(class)} already writes {paper} at this sitting."
    :rolls_taken(rolls, paper) => "Already named for {paper} at this sitting: {as_ranges(rolls)}."
  }
}
