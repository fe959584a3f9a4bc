// The changes that a teacher can make, for generated tests of the rules and of the page.
import random
import time
import ./auto_paint { paint_missing }
import ./brush { Area, Brush, Cell, Stroke }
import ./builders { march }
import ./exam { Exam }
import ./locking { with_move }
import ./place { ClassId, Place, Reach, RoomId }
import ./room { Layout }
import ./schools { made_up_draft, made_up_layout }
import ./sitting { Draft, PaperId, SittingId }
import ./student { Student }

pub type Change =
  | paint(Place, ClassId)
  | erase(Place)
  | break_or_mend(Place)
  | enroll(Student)
  | withdraw(roll: Text)
  | amend(roll: Text, Student)
  | switch_access(roll: Text)
  | move(roll: Text, to: Place)
  | set_reach(Reach)
  | switch_aisles
  | paint_missing
  | resize_room(RoomId, Layout)
  | switch_floor(RoomId)
  | move_room(RoomId, to: Size)
  | remove_room(RoomId)
  | remove_class(ClassId)
  | switch_lock
  | add_sitting(time.Date?)
  | reschedule(SittingId, time.Date?)
  | remove_sitting(SittingId)
  | put_paper(SittingId, PaperId?, Draft)
  | remove_paper(SittingId, PaperId)

// A change that's about this exam's own rooms, classes and students. It never removes the last room
// or the last class.
pub fn made_up_change(exam: Exam, edit rng: random.Rng) -> Change {
  room = exam.rooms[rng.below(exam.rooms.size)]
  place = room.place(rng.below(room.layout.rows), rng.below(room.layout.columns()))
  class = exam.classes.keys()[rng.below(exam.classes.size)]
  unused = "{(exam.students.keys().filter_map(roll => roll.to_int()).max() else 200) + 1}"
  newcomer = Student { roll: unused, name: "Newcomer", class, needs_access: rng.below(2) == 0 }
  if not exam.is_locked and rng.below(2) == 0 { return :switch_lock }
  if exam.students.is_empty() { return :enroll(newcomer) }
  student = copy exam.students.values()[rng.below(exam.students.size)]

  match rng.below(30) {
    0 | 1 => :paint(place, class)
    2 => :erase(place)
    3 | 4 => :break_or_mend(place)
    5 => :withdraw(student.roll)
    6 => :amend(student.roll, Student { ..student, class })
    7 => :amend(student.roll, Student { ..student, roll: unused, name: "Corrected" })
    8 => :switch_access(student.roll)
    9 | 10 => :move(student.roll, place)
    11 => :set_reach(Reach.all[rng.below(3)])
    12 => :switch_aisles
    13 if not exam.seating().unseated.is_empty() => :paint_missing
    14 | 15 => :resize_room(room.id, made_up_layout(edit rng))
    16 => :move_room(room.id, rng.below(exam.rooms.size))
    17 if exam.rooms.size > 1 => :remove_room(room.id)
    18 if exam.classes.size > 1 => :remove_class(class)
    19 => :switch_lock
    20..=27 => date_sheet_change(exam, edit rng)
    28 => :switch_floor(room.id)
    else => :enroll(newcomer)
  }
}

fn date_sheet_change(exam: Exam, edit rng: random.Rng) -> Change {
  date = march(1 + rng.below(20))
  if exam.sittings.is_empty() { return :add_sitting(date) }
  sitting = copy exam.sittings.values()[rng.below(exam.sittings.size)]
  paper = sitting.papers.keys().get(rng.below(sitting.papers.size + 1))

  match (rng.below(8), paper) {
    (0, _) => :add_sitting(date)
    (1, _) => :reschedule(sitting.id, date)
    (2, _) => :remove_sitting(sitting.id)
    (3 | 4, some(id)) => :remove_paper(sitting.id, id)
    else => :put_paper(sitting.id, paper, made_up_draft(exam, edit rng))
  }
}

pub fn Change.applied_to(self, take exam: Exam) -> Exam {
  match self {
    :paint(place, class) => return dabbed(exam, place, :paint(:solid, [class]))
    :erase(place) => return dabbed(exam, place, :erase)
    :break_or_mend(place) => {
      was_broken = exam.room(place.room)?.grid[place.row][place.column].is_broken == true
      return dabbed(exam, place, :broken(not was_broken))
    }
    :enroll(student) => expect exam.enroll(student)
    :withdraw(roll) => exam.withdraw(roll)
    :amend(roll, student) => expect exam.amend(roll, student)
    :switch_access(roll) => exam.set_access(roll, exam.students.get(roll)?.needs_access == false)
    :move(roll, to) => return with_move(exam, roll, to) catch _ { exam }
    :set_reach(reach) => exam.rule.reach = reach
    :switch_aisles => exam.rule.crosses_aisles = not exam.rule.crosses_aisles
    :paint_missing => paint_missing(edit exam) catch _ {}
    :resize_room(id, layout) =>
      exam.put_room(exam.room(id)?.rearranged(layout) else panic("no room"))
    :switch_floor(id) => {
      var room = copy (exam.room(id) else panic("no room"))
      room.is_upstairs = not room.is_upstairs
      exam.put_room(room)
    }
    :move_room(id, to) => exam.move_room(id, to)
    :remove_room(id) => exam.remove_room(id)
    :remove_class(id) => exam.remove_class(id)
    :switch_lock => if exam.is_locked { exam.unlock() } else { exam.lock() }
    :add_sitting(date) => _ = exam.add_sitting(date, "")
    :reschedule(id, date) => exam.reschedule(id, date, "")
    :remove_sitting(id) => exam.remove_sitting(id)
    :put_paper(at, id, draft) => exam.put_paper(at, id, draft) catch _ {}
    :remove_paper(at, id) => exam.remove_paper(at, id)
  }

  exam
}

fn dabbed(exam: Exam, place: Place, brush: Brush) -> Exam {
  cell = Cell { row: place.row, column: place.column }
  Stroke { room: place.room, area: Area { from: cell, to: cell }, brush }.applied_to(exam)
}
