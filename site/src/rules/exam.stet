// An exam: all that the teacher has entered. The seating is worked out from it.
import json { Json }
import time
import ./class { Class, color_count }
import ./place { NeighborRule, ClassId, Place, RoomId }
import ./rolls { roll_order }
import ./room { Room, Seat, Spares }
import ./seating { Seating, fill }
import ./sitting { Draft, Objection, PaperId, Sitting, SittingId, is_put }
import ./spacing { Spacing }
import ./student { Student }

part older_exam

// What's printed at the top of each sheet.
pub data Heading is Json { school: Text = "", title: Text = "" }

// Rooms are filled in the order that they're listed. Students are found by their roll numbers, and
// sittings are kept in the order that they were added.
pub type Exam {
  pub heading: Heading = Heading {},
  pub rule: NeighborRule = NeighborRule {},
  pub spares: Spares = 2,
  pub readonly classes: Map<ClassId, Class> = Map(),
  pub readonly students: Map<Text, Student> = Map(),
  pub readonly rooms: List<Room> = [],
  pub readonly is_locked: Bool = false,
  pub readonly sittings: Map<SittingId, Sitting> = Map(),
}
  // No two students have the same roll number, and each is in one of the exam's classes.
  claim every roll, student in @students { student.roll == roll and @classes.has(student.class) }
  claim every id, class in @classes { class.id == id }
  // allow(slow-guard): a school has tens of rooms.
  claim every i, a in @rooms {
    every j, b in @rooms { i == j or a.id != b.id }
  }
  // No paper is given to a class or a student that the exam doesn't have.
  claim every id, sitting in @sittings {
    sitting.id == id
      and (every class, _ in sitting.given { @classes.has(class) })
      and every roll, _ in sitting.named { @students.has(roll) }
  }
  // Only a locked exam has locked seats.
  claim @is_locked or every _, student in @students { student.locked_seat is none }
  // No other change lifts the lock, or touches anyone's locked seat.
  claim every method except [lock, lock_student, unlock, amend] {
    @is_locked == old @is_locked and keeps_locks(old @students, @students)
  }
  // Nor does any other change drop a student, who would then be neither seated nor listed.
  claim every method except [withdraw, remove_class, amend] {
    every roll, _ in old @students { @students.has(roll) }
  }

spec fn fits(
  id: SittingId,
  sitting: Sitting,
  classes: Map<ClassId, Class>,
  students: Map<Text, Student>,
) -> Bool {
  sitting.id == id
    and (every class, _ in sitting.given { classes.has(class) })
    and every roll, _ in sitting.named { students.has(roll) }
}

pub spec fn keeps_locks(before: Map<Text, Student>, after: Map<Text, Student>) -> Bool {
  every roll, student in after { student.locked_seat == before.get(roll)?.locked_seat }
}

pub Exam is Json {
  is_saved = true
  version = 2

  fn upgrade(take old: ExamV1) -> Exam { old.with_date_sheet() }
}

pub fn Exam.new() -> Exam { Exam {} }

// The start of another exam in the same school. Broken seats and doors stay, but the paint and the
// date sheet go.
pub fn Exam.with_only_rooms(self) -> Exam {
  Exam {
    heading: Heading { school: @heading.school },
    rule: @rule,
    spares: @spares,
    rooms: @rooms.map(room => room.repainted(_ => none)),
    sittings: Map(),
  }
}

pub fn Exam.add_class(edit self, name: Str, code: Str) -> ClassId {
  id = (@classes.keys().max() else 0) + 1
  colors = List.filled_by(color_count, color => Int(color))
  color = colors.min_by(color => @classes.count((_, class) => class.color == color)) else 0
  @classes[id] = Class { id, name, code, color }
  id
}

pub fn Exam.rename_class(edit self, id: ClassId, name: Str, code: Str) {
  class = @classes.get(id) else return
  @classes[id] = Class { ..class, name, code }
}

pub fn Exam.class_name(self, id: ClassId) -> Text {
  @classes.get(id)?.name else panic("students and papers only have the exam's classes")
}

// The class's students and its paint go with it, and they all come off the date sheet.
pub fn Exam.remove_class(edit self, id: ClassId) {
  claim every roll, student in old @students {
    @students.get(roll) == if student.class == id { none } else { student }
  }

  @students.retain((_, student) => student.class != id)
  @classes.retain((other, _) => other != id)
  for _, edit sitting in @sittings {
    invariant every at, each in @sittings {
      if _rest.has(at) {
        identical(each, (old @sittings)[at])
      } else {
        fits(at, each, @classes, @students)
      }
    }

    sitting.drop_class(id, @students)
  }

  @rooms = @rooms.map(room => room.repainted(class => if class == id { none } else { class }))
}

// Returns false, and changes nothing, if the roll number is taken or there's no such class.
pub fn Exam.enroll(edit self, student: Student) -> Bool {
  proved require student.locked_seat is none
  claim result == (not old @students.has(student.roll) and @classes.has(student.class))
  claim if result { @students.get(student.roll) == student } else { identical(self, old self) }
  claim every roll, other in old @students { @students.get(roll) == other }

  if @students.has(student.roll) or not @classes.has(student.class) { return false }
  @students[student.roll] = student
  true
}

// Returns false, and changes nothing, if the student has gone, or the new details can't be
// enrolled.
pub fn Exam.amend(edit self, roll: Str, student: Student) -> Bool {
  claim result
    == (old @students.has(roll)
      and @classes.has(student.class)
      and (student.roll == roll or not old @students.has(student.roll)))
  claim @is_locked == old @is_locked
  claim if result {
    @students.get(student.roll)
      == Student { ..student, locked_seat: (old @students).get(roll)?.locked_seat }
  } else {
    identical(self, old self)
  }

  claim every other, was in old @students { other == roll or @students.get(other) == was }
  claim @students.size == old @students.size

  // The student stays named on the same papers.
  claim if result {
    every id, sitting in old @sittings {
      @sittings.get(id)?.named.get(student.roll) == sitting.named.get(roll)
    }
  }

  is_taken = student.roll != roll and @students.has(student.roll)
  if is_taken or not @classes.has(student.class) { return false }
  before = @students.swap_remove(roll) else return false
  @students[student.roll] = Student { ..student, locked_seat: before.locked_seat }
  for _, edit sitting in @sittings {
    invariant every at, was in old @sittings {
      @sittings.get(at) is some(now)
        and if _rest.has(at) {
          identical(now, was)
        } else {
          fits(at, now, @classes, @students) and now.named.get(student.roll) == was.named.get(roll)
        }
    }

    sitting.change_roll(roll, student.roll)
  }

  true
}

pub fn Exam.set_access(edit self, roll: Str, needs_access: Bool) {
  if edit @students.get(roll) is some(student) { student.needs_access = needs_access }
}

pub fn Exam.withdraw(edit self, roll: Str) {
  claim every other, student in old @students {
    @students.get(other) == if other == roll { none } else { student }
  }

  _ = @students.swap_remove(roll)
  for _, edit sitting in @sittings { sitting.drop_roll(roll) }
}

pub fn Exam.add_sitting(edit self, date: time.Date?, hours: Str) -> SittingId {
  id = (@sittings.keys().max() else 0) + 1
  @sittings[id] = Sitting(id, date, hours)
  id
}

pub fn Exam.reschedule(edit self, id: SittingId, date: time.Date?, hours: Str) {
  if edit @sittings.get(id) is some(sitting) { (sitting.date, sitting.hours) = (date, hours) }
}

pub fn Exam.remove_sitting(edit self, id: SittingId) { @sittings.retain((other, _) => other != id) }

// Adds a paper to a sitting, or replaces the one that has this id.
pub fn Exam.put_paper(edit self, at: SittingId, id: PaperId?, draft: Draft) {
  claim if (old @sittings).get(at) is some(before) {
    succeeds
      == (not draft.name.is_blank()
        and draft.classes.all(class => @classes.has(class))
        and draft.rolls.all(roll => @students.has(roll))
        and not before.is_in_the_way(id else before.unused_paper_id(), draft))
  }

  claim if fails {
    identical(self, old self)
  } else {
    (old @sittings).get(at) is some(before)
      and @sittings.get(at) is some(after)
      and is_put(before, after, id else before.unused_paper_id(), draft)
  }

  claim every other, sitting in old @sittings { other == at or @sittings.get(other) == sitting }

  var sitting = copy (@sittings.get(at) else fail Objection.no_sitting)
  if draft.name.is_blank() { fail Objection.no_name }
  if not draft.classes.all(class => @classes.has(class)) { fail Objection.no_class }
  strangers = draft.rolls.filter(roll => not @students.has(roll))
  if not strangers.is_empty() { fail Objection.not_enrolled(strangers) }

  sitting.put_paper(id else sitting.unused_paper_id(), draft)
  @sittings[at] = sitting
}

pub fn Exam.remove_paper(edit self, at: SittingId, id: PaperId) {
  if edit @sittings.get(at) is some(sitting) { sitting.remove_paper(id) }
}

pub fn Exam.room(self, id: RoomId) -> read Room? { @rooms.first_where(room => room.id == id) }

pub fn Exam.room_name(self, place: Place) -> Text {
  @room(place.room)?.name else panic("a seat is always in one of the exam's rooms")
}

// Puts the room last in the list, and gives it an id of its own.
pub fn Exam.add_room(edit self, room: Room) -> RoomId {
  id = (@rooms.map(other => other.id).max() else 0) + 1
  @rooms.push(room.with_id(id))
  id
}

// Replaces the room that has the same id, if it's still there.
pub fn Exam.put_room(edit self, take room: Room) {
  at = @rooms.find_where(other => other.id == room.id) else return
  @rooms[at] = room
}

pub fn Exam.remove_room(edit self, id: RoomId) { @rooms.retain(room => room.id != id) }

pub fn Exam.move_room(edit self, id: RoomId, to: Size) {
  from = @rooms.find_where(room => room.id == id) else return
  room = @rooms.remove(from)
  @rooms.insert(min(to, @rooms.size), room)
}

// Every seat that's painted and isn't broken, in the order that they're filled.
pub fn Exam.seats(self) -> List<Seat> {
  claim every seat in result {
    any room in @rooms { is_usable_seat(room, seat) and room.seats().has(seat) }
  }

  claim every room in @rooms {
    every seat in room.seats() { result.has(seat) }
  }

  claim result.all_distinct(seat => seat.place)

  var seats = List<Seat>()
  for at, room in @rooms {
    invariant every seat in seats {
      any done in @rooms[..at] { seat.place.room == done.id }
    }

    seats.extend(room.seats())
  }

  seats
}

// Whether they're one class, or are both on one paper at any sitting.
pub spec fn Exam.keeps_apart(self, a: ClassId, b: ClassId) -> Bool {
  a == b or any _, sitting in @sittings { sitting.is_shared_by(a, b, @students) }
}

pub fn Exam.spacing(self) -> Spacing {
  claim result.rule == @rule
  claim every a: ClassId {
    every b: ClassId { result.keeps_apart(a, b) == @keeps_apart(a, b) }
  }

  var spacing = Spacing { rule: @rule }
  for _, sitting in @sittings {
    invariant every a: ClassId {
      every b: ClassId {
        a == b
          or spacing.keeps_apart(a, b) == any id, done in @sittings {
            not _rest.has(id) and done.is_shared_by(a, b, @students)
          }
      }
    }

    spacing.add(sitting.sharers(@students))
  }

  spacing
}

pub fn Exam.seating(self) -> Seating {
  // Every student is seated once or is on the unseated list, and nobody else is in either.
  claim is_permutation(result.everyone(), @students.values())
  claim result.everyone().all_distinct(student => student.roll)
  claim every p in result.placed {
    any room in @rooms { is_usable_seat(room, p.seat) }
  }

  claim result.spacing == @spacing()
    and result.accounts_for(@seats())
    and result.puts_access_first()
    and result.has_no_better_seat_to_spare()
  claim result.honors_locks(@students.values(), @seats())

  fill(@students.values().sorted_by(student => roll_order(student.roll)), @seats(), @spacing())
}

// Records where everyone sits now, so that later changes leave them there.
pub fn Exam.lock(edit self) {
  claim @is_locked and differ_only_in_locks(old self, self)
  claim records(self, (old self).seating())

  placed = @seating().placed

  // Each seated student is enrolled, and comes up once, so no turn of the loop undoes another.
  prove every p in placed { @students.has(p.student.roll) } by {
    prove @seating().everyone().has(p.student)
    prove @students.values().has(p.student)
  }

  // That's the first part of `everyone`, whose roll numbers all differ.
  prove placed.all_distinct(p => p.student.roll) by {
    prove every at, p in placed { @seating().everyone()[at] == p.student }
  }

  @unlock()
  @is_locked = true
  for at, p in placed {
    invariant @is_locked and differ_only_in_locks(old self, self)
    invariant every done in placed[..at] {
      @students.get(done.student.roll)?.locked_seat == done.seat.place
    }

    // Nobody else has been given a locked seat.
    invariant every roll, student in @students {
      student.locked_seat is none or any done in placed[..at] {
        done.student.roll == roll and student.locked_seat == done.seat.place
      }
    }

    @lock_student(p.student.roll, p.seat.place)
  }
}

// The exam's locked seats are just where this seating has its students.
pub spec fn records(exam: Exam, seating: Seating) -> Bool {
  (every p in seating.placed {
    exam.students.get(p.student.roll)?.locked_seat == p.seat.place
  })
    and every roll, student in exam.students {
      student.locked_seat is none or any p in seating.placed {
        p.student.roll == roll and student.locked_seat == p.seat.place
      }
    }
}

pub spec fn differ_only_in_locks(a: Exam, b: Exam) -> Bool {
  a.heading == b.heading
    and a.rule == b.rule
    and a.spares == b.spares
    and a.classes == b.classes
    and identical(a.rooms, b.rooms)
    and identical(a.sittings, b.sittings)
    and (every roll, _ in b.students { a.students.has(roll) })
    and every roll, student in a.students {
      b.students.get(roll) is some(same)
        and same == Student { ..student, locked_seat: same.locked_seat }
    }
}

pub fn Exam.lock_student(edit self, roll: Str, place: Place) {
  proved require @is_locked
  claim every other, student in old @students { other == roll or @students.get(other) == student }

  if edit @students.get(roll) is some(student) { student.locked_seat = place }
}

pub fn Exam.unlock(edit self) {
  claim not @is_locked and differ_only_in_locks(old self, self)

  for _, edit student in @students { student.locked_seat = none }
  @is_locked = false
}

// The seat is in this room and on its floor, isn't broken, and has the paint that the room's grid
// shows. It's near the door just if it's marked so, and is downstairs.
spec fn is_usable_seat(room: Room, seat: Seat) -> Bool {
  room.has(seat.place)
    and seat.is_upstairs == room.is_upstairs
    and room.grid[seat.place.row].get(seat.place.column) is some(marks)
    and marks.class == seat.class
    and not marks.is_broken
    and seat.is_near_door == (marks.is_near_door and not room.is_upstairs)
}
