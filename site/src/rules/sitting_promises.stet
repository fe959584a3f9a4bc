// What the page promises about each sitting, for every exam. These are worded by what the date
// sheet says, and not by the helpers that the filling and the sheets use.
import ./counts { Copies, copies_to_print, packet }
import ./exam { Exam }
import ./promises { are_apart_by, every_seat_works_and_has_the_right_class, nobody_can_copy }
import ./room { Room }
import ./room_lists { Roster, rooms_in_use, rosters }
import ./seating { Placement }
import ./sitting { PaperId, Sitting }
import ./student { Student }

// They're named on the paper, or else they're named on none, and it's their class's.
spec fn writes(student: Student, paper: PaperId, sitting: Sitting) -> Bool {
  sitting.named.get(student.roll) == paper
    or (not sitting.named.has(student.roll) and sitting.given.get(student.class) == paper)
}

pub proof fn no_neighbors_write_one_paper(
  exam: Exam,
  sitting: Sitting,
  paper: PaperId,
  a: Placement,
  b: Placement,
) {
  require exam.sittings.get(sitting.id) is some(own) and identical(own, sitting)
  require exam.seating().placed.has(a) and exam.seating().placed.has(b)
  require writes(a.student, paper, sitting) and writes(b.student, paper, sitting)
  require exam.rule.crosses_aisles or a.seat.place.bench == b.seat.place.bench
  claim not are_apart_by(a, b, down: 0, across: 1)
  claim exam.rule.reach == :sideways or not are_apart_by(a, b, down: 1, across: 0)
  claim exam.rule.reach != :all_round or not are_apart_by(a, b, down: 1, across: 1)

  every_seat_works_and_has_the_right_class(exam, a)
  every_seat_works_and_has_the_right_class(exam, b)
  prove sitting.involves(paper, a.student.class, exam.students)
  prove sitting.involves(paper, b.student.class, exam.students)
  nobody_can_copy(exam, a, b)
}

// Their room gets sheets, and has a list for their paper with them on it.
pub proof fn every_seated_writer_is_on_a_list(
  exam: Exam,
  sitting: Sitting,
  p: Placement,
  paper: PaperId,
) {
  require exam.seating().placed.has(p) and writes(p.student, paper, sitting)
  claim any room in rooms_in_use(exam, exam.seating()) {
    room.id == p.seat.place.room and any roster in rosters(sitting, exam.seating(), room) {
      roster.paper.id == paper and roster.placed.has(p)
    }
  }

  every_seat_works_and_has_the_right_class(exam, p)
  if exam.rooms.first_where(room => room.id == p.seat.place.room) is some(room) {
    prove rooms_in_use(exam, exam.seating()).has(room)
    prove any roster in rosters(sitting, exam.seating(), room) {
      roster.paper.id == paper and roster.placed.has(p)
    }
  }
}

// A list has only those who sit in its room and write its paper, each once. A student has one seat
// and one paper, and a room has one list for each paper, so nobody is on two.
pub proof fn nobody_else_is_on_a_list(exam: Exam, sitting: Sitting, room: Room, roster: Roster) {
  require rosters(sitting, exam.seating(), room).has(roster)
  claim every p in roster.placed {
    exam.seating().placed.has(p)
      and p.seat.place.room == room.id
      and writes(p.student, roster.paper.id, sitting)
  }

  claim roster.placed.all_distinct(p => p.student.roll)
  claim every other in rosters(sitting, exam.seating(), room) {
    other.paper.id != roster.paper.id or other == roster
  }

  prove exam.seating().placed.all_distinct(p => p.student.roll)

  spec writers = exam.seating().placed
    .filter(p => p.seat.place.room == room.id and sitting.paper_of(p.student) == roster.paper.id)
  prove writers.all_distinct(p => p.student.roll)
  prove is_permutation(roster.placed, writers)
}

pub proof fn nothing_is_packed_without_a_list(
  exam: Exam,
  sitting: Sitting,
  room: Room,
  line: Copies,
) {
  require packet(exam, exam.seating(), room, sitting).has(line)
  claim any roster in rosters(sitting, exam.seating(), room) { roster.paper.id == line.paper.id }
}

pub proof fn nobody_goes_without_a_paper(
  exam: Exam,
  sitting: Sitting,
  room: Room,
  p: Placement,
  paper: PaperId,
) {
  require exam.seating().placed.has(p) and p.seat.place.room == room.id
  require writes(p.student, paper, sitting)
  claim any line in packet(exam, exam.seating(), room, sitting) { line.paper.id == paper }
}

pub proof fn each_packet_matches_its_attendance_list(
  exam: Exam,
  sitting: Sitting,
  room: Room,
  roster: Roster,
) {
  require rosters(sitting, exam.seating(), room).has(roster)
  claim any line in packet(exam, exam.seating(), room, sitting) {
    line.paper.id == roster.paper.id
      and line.total == roster.placed.size + (room.spares else exam.spares)
  }

  spec writers = exam.seating().placed
    .filter(p => p.seat.place.room == room.id and sitting.paper_of(p.student) == roster.paper.id)
  nobody_goes_without_a_paper(exam, sitting, room, writers[0], roster.paper.id)
}

pub proof fn the_totals_count_everyone_seated(exam: Exam, sitting: Sitting, line: Copies) {
  require copies_to_print(exam, exam.seating(), sitting).has(line)
  claim line.seated == exam.seating().placed.count(p => writes(p.student, line.paper.id, sitting))

  prove every p in exam.seating().placed { exam.rooms.any(room => room.id == p.seat.place.room) }
  prove exam.rooms.all_distinct(room => room.id)

  counted_room_by_room(exam.seating().placed, exam.rooms, sitting, line.paper.id)
}

proof fn counted_room_by_room(
  placed: [Placement],
  rooms: [Room],
  sitting: Sitting,
  paper: PaperId,
) {
  require rooms.all_distinct(room => room.id)
  claim rooms.sum(
    room => placed.count(p => p.seat.place.room == room.id and sitting.paper_of(p.student) == paper)
  )
    == placed.count(
      p => sitting.paper_of(p.student) == paper and rooms.any(room => room.id == p.seat.place.room)
    )

  if rooms.size > 0 {
    counted_room_by_room(placed, rooms[..rooms.size - 1], sitting, paper)
  }
}
