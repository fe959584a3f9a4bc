// Makes up untidy exams for generated tests. A generated Exam would seldom seat anyone, since its
// paint and its students would have different classes.
import random
import ./builders { march, with_upstairs }
import ./exam { Exam }
import ./place { ClassId, NeighborRule, Reach }
import ./room { Door, Layout, Marks, Room }
import ./sitting { Draft }
import ./student { Student }

pub const class_ids = [2, 3, 4]

// Three classes in three rooms, with clashes, blanks, broken seats and often too few seats. No id
// is the same as its position, and students aren't enrolled in order.
pub fn made_up_exam(seed: u32) -> Exam {
  var rng = random.new(seed), exam = Exam()
  exam.rule = NeighborRule { reach: Reach.all[rng.below(3)], crosses_aisles: rng.below(2) == 0 }
  exam.spares = rng.below(4)
  for number in 1..=4 { _ = exam.add_class("Class {number}", "C{number}") }
  exam.remove_class(1)

  for number in 1..=3 {
    layout = made_up_layout(edit rng)
    var room = Room("Room {number}", layout)
    if rng.below(2) == 0 { room.spares = rng.below(8) }
    for row in 0..layout.rows {
      for column in 0..layout.columns() { room.mark(row, column, made_up_marks(edit rng)) }
    }

    _ = exam.add_room(room)
  }

  exam.move_room(3, 0)
  for number in 0..rng.below(36) {
    roll = "{100 + number * 7 % 40}"
    (class, needs_access) = (class_ids[rng.below(3)], rng.below(5) == 0)
    expect exam.enroll(Student { roll, name: "Pupil {roll}", class, needs_access })
  }

  exam
}

// The same, with up to three sittings that have days off, electives and sometimes shared papers.
// They aren't added in order, and may have the same date or none. Some rooms may be upstairs.
pub fn made_up_week(seed: u32) -> Exam {
  var exam = made_up_exam(seed), rng = random.stream(seed, 2)
  for number in 0..rng.below(4) {
    at = exam.add_sitting(march(9 * rng.below(3)), "{9 - number}:00")
    for _ in 0..rng.below(5) {
      exam.put_paper(at, none, made_up_draft(exam, edit rng)) catch _ {}
    }
  }

  var upstairs = List<Int>()
  for room in exam.rooms {
    if rng.below(3) == 0 { upstairs.push(room.id) }
  }

  with_upstairs(exam, upstairs)
}

// A sitting may well refuse it.
pub fn made_up_draft(exam: Exam, edit rng: random.Rng) -> Draft {
  var draft = Draft { name: ["Urdu", "Music", "Art", "Tamil", "Civics", "ART"][rng.below(6)] }
  main = exam.classes.keys()[rng.below(exam.classes.size)]
  is_elective = rng.below(3) == 0
  for class, _ in exam.classes {
    if (class == main and not is_elective) or rng.below(10) == 0 { draft.classes.push(class) }
  }

  for roll, student in exam.students {
    if is_elective and rng.below(if student.class == main { 3 } else { 30 }) == 0 {
      draft.rolls.push(roll)
    }
  }

  draft
}

pub fn made_up_layout(edit rng: random.Rng) -> Layout {
  Layout {
    rows: 1 + rng.below(4),
    benches: 1 + rng.below(3),
    bench_size: 1 + rng.below(3),
    door: Door.all[rng.below(4)],
  }
}

fn made_up_marks(edit rng: random.Rng) -> Marks {
  Marks {
    class: class_ids.get(rng.below(4)),
    is_broken: rng.below(8) == 0,
    is_near_door: rng.below(5) == 0,
  }
}

// A slow model of which classes are kept apart, straight from the rule's words.
pub fn must_sit_apart(exam: Exam, a: ClassId, b: ClassId) -> Bool {
  a == b or exam.sittings.any((_, sitting) => {
    sitting.papers.any((paper, _) => [a, b].all(class => {
      sitting.given.get(class) == paper
        or exam.students.any(
          (roll, student) => student.class == class and sitting.named.get(roll) == paper
        )
    }))
  })
}
