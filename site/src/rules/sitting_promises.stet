// What the page promises about each sitting, for every exam. These are worded by what the date
// sheet says, and not by the helpers that the filling and the sheets use.
import ./counts { Copies, copies_to_print, packet }
import ./exam { Exam }
import ./room { Room }
import ./room_lists { Roster, rosters }
import ./seating { Placement }
import ./sitting { PaperId, Sitting }
import ./student { Student }

// They're named on the paper, or else they're named on none, and it's their class's.
spec fn writes(student: Student, paper: PaperId, sitting: Sitting) -> Bool {
  sitting.named.get(student.roll) == paper
    or (not sitting.named.has(student.roll) and sitting.given.get(student.class) == paper)
}

pub proof fn nobody_goes_without_a_paper(
  exam: Exam,
  sitting: Sitting,
  room: Room,
  p: Placement,
  paper: PaperId,
) {
  require exam.seating().placed.has(p) and p.seat.place.room == room.id
  require writes(p.student, paper, sitting)
  claim any line in packet(exam, exam.seating(), room, sitting) { line.paper.id == paper }
}

pub proof fn each_packet_matches_its_attendance_list(
  exam: Exam,
  sitting: Sitting,
  room: Room,
  roster: Roster,
) {
  require rosters(sitting, exam.seating(), room).has(roster)
  claim any line in packet(exam, exam.seating(), room, sitting) {
    line.paper.id == roster.paper.id
      and line.total == roster.placed.size + (room.spares else exam.spares)
  }

  spec writers = exam.seating().placed
    .filter(p => p.seat.place.room == room.id and sitting.paper_of(p.student) == roster.paper.id)
  nobody_goes_without_a_paper(exam, sitting, room, writers[0], roster.paper.id)
}

pub proof fn the_totals_count_everyone_seated(exam: Exam, sitting: Sitting, line: Copies) {
  require copies_to_print(exam, exam.seating(), sitting).has(line)
  claim line.seated == exam.seating().placed.count(p => writes(p.student, line.paper.id, sitting))

  prove every p in exam.seating().placed { exam.rooms.any(room => room.id == p.seat.place.room) }
  prove exam.rooms.all_distinct(room => room.id)

  counted_room_by_room(exam.seating().placed, exam.rooms, sitting, line.paper.id)
}

proof fn counted_room_by_room(
  placed: [Placement],
  rooms: [Room],
  sitting: Sitting,
  paper: PaperId,
) {
  require rooms.all_distinct(room => room.id)
  claim rooms.sum(
    room => placed.count(p => p.seat.place.room == room.id and sitting.paper_of(p.student) == paper)
  )
    == placed.count(
      p => sitting.paper_of(p.student) == paper and rooms.any(room => room.id == p.seat.place.room)
    )

  if rooms.size > 0 {
    counted_room_by_room(placed, rooms[..rooms.size - 1], sitting, paper)
  }
}
