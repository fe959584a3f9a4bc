// Paints blank seats for the students who have none, without making any neighbors clash.
import ./exam { Exam }
import ./paint_plan { Need, propose }
import ./place { NeighborRule, ClassId, Row }
import ./room { Marks, Room }

// No neighbor of this seat is a usable seat for the class.
spec fn is_clear(room: Room, row: Row, column: Size, class: ClassId, rule: NeighborRule) -> Bool {
  every r in 0..room.layout.rows {
    every c in 0..room.layout.columns() {
      room.grid[r][c].usable_class() != class
        or not rule.are_neighbors(room.place(row, column), room.place(r, c))
    }
  }
}

// The only changes are blank seats that have been painted with a class that no neighbor has.
spec fn is_safely_painted(before: Room, after: Room, rule: NeighborRule) -> Bool {
  after.id == before.id and after.layout == before.layout and every row in 0..after.layout.rows {
    every column in 0..after.layout.columns() {
      after.grid[row][column] == before.grid[row][column]
        or (before.grid[row][column] == Marks { ..after.grid[row][column], class: none }
          and not after.grid[row][column].is_broken
          and after.grid[row][column].class is some(class)
          and is_clear(after, row, column, class, rule))
    }
  }
}

// The seat is broken, is painted already, or is next to a seat for this class.
spec fn is_ruled_out(
  room: Room,
  row: Row,
  column: Size,
  class: ClassId,
  rule: NeighborRule,
) -> Bool {
  room.grid[row][column].is_broken
    or room.grid[row][column].class is not none
    or not is_clear(room, row, column, class, rule)
}

spec fn is_full_for(room: Room, class: ClassId, rule: NeighborRule) -> Bool {
  every row in 0..room.layout.rows {
    every column in 0..room.layout.columns() { is_ruled_out(room, row, column, class, rule) }
  }
}

spec fn has_only_gained_paint(before: Exam, after: Exam) -> Bool {
  identical(after.students, before.students)
    and identical(after.classes, before.classes)
    and after.rule == before.rule
    and after.is_locked == before.is_locked
    and after.rooms.size == before.rooms.size
    and every at, room in after.rooms { is_safely_painted(before.rooms[at], room, before.rule) }
}

pub fn auto_paint(edit exam: Exam) {
  claim has_only_gained_paint(old exam, exam)

  // It leaves a student out only if there's no blank seat that it could paint for them.
  claim every student in exam.seating().unseated {
    every room in exam.rooms { is_full_for(room, student.class, exam.rule) }
  }

  paint_as_proposed(edit exam)

  // A new seat can draw a student with access needs away from clashing seats, so that they fill in
  // another order, and hold fewer than the proposal counted on.
  loop {
    invariant has_only_gained_paint(old exam, exam)

    room = room_with_another_seat(exam) else return
    exam.put_room(room)
  }
}

fn paint_as_proposed(edit exam: Exam) {
  claim has_only_gained_paint(old exam, exam)

  proposals = propose(exam.rooms, needs(exam), exam.rule)
  for at in 0..exam.rooms.size {
    invariant every i, room in exam.rooms {
      if i < at {
        is_safely_painted((old exam.rooms)[i], room, exam.rule)
      } else {
        room == (old exam.rooms)[i]
      }
    }

    exam.put_room(accept(exam.rooms[at], proposals[at], exam.rule))
  }
}

// One of the exam's rooms, with a blank seat painted for someone who's unseated.
fn room_with_another_seat(exam: Exam) -> Room? {
  claim if result is some(painted) {
    any room in exam.rooms { is_safely_painted(room, painted, exam.rule) }
  } else {
    every student in exam.seating().unseated {
      every room in exam.rooms { is_full_for(room, student.class, exam.rule) }
    }
  }

  unseated = exam.seating().unseated
  for class, _ in exam.classes {
    invariant every student in unseated {
      _rest.has(student.class)
        or every room in exam.rooms { is_full_for(room, student.class, exam.rule) }
    }

    if not unseated.any(student => student.class == class) { continue }
    for at, room in exam.rooms {
      invariant every done in exam.rooms[..at] { is_full_for(done, class, exam.rule) }

      if with_another_seat(room, class, exam.rule) is some(painted) { return painted }
    }
  }

  none
}

fn with_another_seat(take room: Room, class: ClassId, rule: NeighborRule) -> Room? {
  claim if result is some(painted) {
    is_safely_painted(room, painted, rule)
  } else {
    is_full_for(room, class, rule)
  }

  for row in 0..room.layout.rows {
    for column in 0..room.layout.columns() {
      invariant identical(room, old room)
      invariant every c in 0..column { is_ruled_out(room, row, c, class, rule) }

      if paint_if_clear(edit room, row, column, class, rule) { return room }
    }
  }

  none
}

pub data SeatsFewer { would_seat: Size, seated: Size }

// Starts afresh, with no paint and no locked seats, unless that would seat fewer students.
pub fn repaint(edit exam: Exam) {
  claim exam.seating().placed.size >= (old exam).seating().placed.size
  claim if fails { identical(exam, old exam) } else { not exam.is_locked }

  var fresh = copy exam
  fresh.unlock()
  for room in exam.rooms { fresh.put_room(room.repainted(_ => none)) }
  auto_paint(edit fresh)

  (would_seat, seated) = (fresh.seating().placed.size, exam.seating().placed.size)
  if would_seat < seated { fail SeatsFewer { would_seat, seated } }
  exam = fresh
}

fn needs(exam: Exam) -> List<Need> {
  unseated = exam.seating().unseated
  exam.classes.keys().map(class => Need {
    class,
    seats: unseated.count(student => student.class == class),
    near_door: unseated.count(student => student.class == class and student.needs_access),
  })
}

// Copies as much of the proposal's paint as is safe.
fn accept(room: Room, proposal: Room, rule: NeighborRule) -> Room {
  claim is_safely_painted(room, result, rule)

  var painted = room
  for row in 0..room.layout.rows {
    invariant is_safely_painted(room, painted, rule)

    for column in 0..room.layout.columns() {
      class = proposal.grid[row][column].class else continue
      _ = paint_if_clear(edit painted, row, column, class, rule)
    }
  }

  painted
}

pub fn paint_if_clear(
  edit room: Room,
  row: Row,
  column: Size,
  class: ClassId,
  rule: NeighborRule,
) -> Bool {
  marks = room.grid[row][column]
  if marks.is_broken or marks.class is not none { return false }
  if has_neighbor_with(room, row, column, class, rule) { return false }
  room.mark(row, column, Marks { ..marks, class })
  true
}

fn has_neighbor_with(
  room: Room,
  row: Row,
  column: Size,
  class: ClassId,
  rule: NeighborRule,
) -> Bool {
  claim result == not is_clear(room, row, column, class, rule)

  for r in max(row - 1, 0)..min(row + 2, room.layout.rows) {
    for c in max(column - 1, 0)..min(column + 2, room.layout.columns()) {
      is_same = room.grid[r][c].usable_class() == class
      if is_same and rule.are_neighbors(room.place(row, column), room.place(r, c)) { return true }
    }
  }

  false
}
