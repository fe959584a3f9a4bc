// Paints blank seats for the students who have none, without making any neighbors clash. paint_plan
// proposes the paintings. This file takes only what's safe from each, and chooses among them.
import ./clear_seats { is_clear, paint_if_clear }
import ./exam { Exam }
import ./paint_plan { propose }
import ./place { ClassId, Row }
import ./room { Marks, Room }
import ./seating { Seating }
import ./spacing { Spacing }

// The only changes are blank seats that have been painted with a class that clashes with no
// neighbor.
spec fn is_safely_painted(before: Room, after: Room, spacing: Spacing) -> Bool {
  after.id == before.id
    and after.layout == before.layout
    and after.is_upstairs == before.is_upstairs
    and every row in 0..after.layout.rows {
      every column in 0..after.layout.columns() {
        after.grid[row][column] == before.grid[row][column]
          or (before.grid[row][column] == Marks { ..after.grid[row][column], class: none }
            and not after.grid[row][column].is_broken
            and after.grid[row][column].class is some(class)
            and is_clear(after, row, column, class, spacing))
      }
    }
}

// The seat is broken, is painted already, or would clash if it were painted with this class.
spec fn is_ruled_out(room: Room, row: Row, column: Size, class: ClassId, spacing: Spacing) -> Bool {
  room.grid[row][column].is_broken
    or room.grid[row][column].class is not none
    or not is_clear(room, row, column, class, spacing)
}

spec fn is_full_for(room: Room, class: ClassId, spacing: Spacing) -> Bool {
  every row in 0..room.layout.rows {
    every column in 0..room.layout.columns() { is_ruled_out(room, row, column, class, spacing) }
  }
}

spec fn has_only_gained_paint(before: Exam, after: Exam) -> Bool {
  identical(after.students, before.students)
    and identical(after.classes, before.classes)
    and identical(after.sittings, before.sittings)
    and after.rule == before.rule
    and after.is_locked == before.is_locked
    and after.rooms.size == before.rooms.size
    and every at, room in after.rooms {
      is_safely_painted(before.rooms[at], room, before.spacing())
    }
}

// A student is left out only if there's no blank seat that could be painted for them.
spec fn has_no_seat_to_paint(exam: Exam) -> Bool {
  every student in exam.seating().unseated {
    every room in exam.rooms { is_full_for(room, student.class, exam.spacing()) }
  }
}

// Takes the first of the proposals that turn out best.
fn auto_paint(edit exam: Exam) {
  claim has_only_gained_paint(old exam, exam)
  claim has_no_seat_to_paint(exam)

  proposals = propose(exam)
  var best = copy exam
  follow(edit best, proposals[0])
  for proposal in proposals[1..] {
    invariant has_only_gained_paint(exam, best) and has_no_seat_to_paint(best)

    var other = copy exam
    follow(edit other, proposal)
    if merit(other.seating()) > merit(best.seating()) { best = other }
  }

  exam = best
}

// Seating more students comes first, and then having more of those with access needs downstairs.
// This judges a real seating, where the planner's `cost` is only an estimate of the same things.
fn merit(seating: Seating) -> (Size, Size) {
  (seating.placed.size, downstairs_with_needs(seating).size)
}

fn downstairs_with_needs(seating: Seating) -> List<Text> {
  seating.placed
    .filter(p => p.student.needs_access and not p.seat.is_upstairs)
    .map(p => p.student.roll)
}

fn follow(edit exam: Exam, proposal: [Room]) {
  claim has_only_gained_paint(old exam, exam)
  claim has_no_seat_to_paint(exam)

  paint_as_proposed(edit exam, proposal)

  // A new seat can draw a student with access needs away from clashing seats, so that they fill in
  // another order, and hold fewer than the proposal counted on.
  loop {
    invariant has_only_gained_paint(old exam, exam)

    room = room_with_another_seat(exam) else return
    exam.put_room(room)
  }
}

fn paint_as_proposed(edit exam: Exam, proposal: [Room]) {
  claim has_only_gained_paint(old exam, exam)

  spacing = exam.spacing()
  for at in 0..exam.rooms.size {
    invariant every i, room in exam.rooms {
      if i < at {
        is_safely_painted((old exam.rooms)[i], room, spacing)
      } else {
        room == (old exam.rooms)[i]
      }
    }

    exam.put_room(accept(exam.rooms[at], proposal[at], spacing))
  }
}

// One of the exam's rooms, with a blank seat painted for someone who's unseated.
fn room_with_another_seat(exam: Exam) -> Room? {
  claim if result is some(painted) {
    any room in exam.rooms { is_safely_painted(room, painted, exam.spacing()) }
  } else {
    has_no_seat_to_paint(exam)
  }

  (unseated, spacing) = (exam.seating().unseated, exam.spacing())
  for class, _ in exam.classes {
    invariant every student in unseated {
      _rest.has(student.class)
        or every room in exam.rooms { is_full_for(room, student.class, exam.spacing()) }
    }

    if not unseated.any(student => student.class == class) { continue }
    for at, room in exam.rooms {
      invariant every done in exam.rooms[..at] { is_full_for(done, class, spacing) }

      if with_another_seat(room, class, spacing) is some(painted) { return painted }
    }
  }

  none
}

fn with_another_seat(take room: Room, class: ClassId, spacing: Spacing) -> Room? {
  claim if result is some(painted) {
    is_safely_painted(room, painted, spacing)
  } else {
    is_full_for(room, class, spacing)
  }

  for row in 0..room.layout.rows {
    for column in 0..room.layout.columns() {
      invariant identical(room, old room)
      invariant every c in 0..column { is_ruled_out(room, row, c, class, spacing) }

      if paint_if_clear(edit room, row, column, class, spacing) { return room }
    }
  }

  none
}

// Why a new painting is worse than the one that it would replace.
pub type Setback = seats_fewer(would_seat: Size, seated: Size) | loses_downstairs(rolls: List<Text>)

fn check_no_fewer(now: Seating, next: Seating) {
  (would_seat, seated) = (next.placed.size, now.placed.size)
  if would_seat < seated { fail Setback.seats_fewer(would_seat, seated) }
}

fn check_no_worse(now: Seating, next: Seating) {
  claim fails == (merit(next) < merit(now))

  check_no_fewer(now, next)
  (had, kept) = (downstairs_with_needs(now), downstairs_with_needs(next))
  if next.placed.size == now.placed.size and kept.size < had.size {
    fail Setback.loses_downstairs(had.filter(roll => not kept.has(roll)))
  }
}

// Adds to the paint that's there, unless that would seat fewer. It can, where seats already clash,
// by changing which of them are filled.
pub fn paint_missing(edit exam: Exam) {
  claim exam.seating().placed.size >= (old exam).seating().placed.size
  claim if fails {
    identical(exam, old exam)
  } else {
    has_only_gained_paint(old exam, exam) and has_no_seat_to_paint(exam)
  }

  var painted = copy exam
  auto_paint(edit painted)
  check_no_fewer(exam.seating(), painted.seating())
  exam = painted
}

// Starts afresh, with no paint and no locked seats, unless that would be a setback.
pub fn repaint(edit exam: Exam) {
  claim exam.seating().placed.size >= (old exam).seating().placed.size
  claim if fails { identical(exam, old exam) } else { not exam.is_locked }

  // Unless it seats more students, it leaves no fewer with access needs seated downstairs.
  claim exam.seating().placed.size > (old exam).seating().placed.size
    or exam.seating().placed.count(p => p.student.needs_access and not p.seat.is_upstairs)
      >= (old exam).seating().placed.count(p => p.student.needs_access and not p.seat.is_upstairs)

  var fresh = copy exam
  fresh.unlock()
  for room in exam.rooms { fresh.put_room(room.repainted(_ => none)) }
  auto_paint(edit fresh)
  check_no_worse(exam.seating(), fresh.seating())
  exam = fresh
}

// Copies as much of the proposal's paint as is safe.
fn accept(room: Room, proposal: Room, spacing: Spacing) -> Room {
  claim is_safely_painted(room, result, spacing)

  var painted = room
  for row in 0..room.layout.rows {
    invariant is_safely_painted(room, painted, spacing)

    for column in 0..room.layout.columns() {
      class = proposal.grid[row][column].class else continue
      _ = paint_if_clear(edit painted, row, column, class, spacing)
    }
  }

  painted
}
