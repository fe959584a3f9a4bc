// The figures that are worked out from a seating.
import ./exam { Exam }
import ./class { Class }
import ./place { ClassId }
import ./room { Room, Seat }
import ./seating { Placement, Seating, are_in_conflict }
import ./sitting { Paper, PaperId, Sitting }

// How many copies of one question paper to pack.
pub data Copies { paper: Paper, seated: Int, spares: Int, total: Int }

spec fn writers(placed: [Placement], room: Room, sitting: Sitting, paper: PaperId) -> Int {
  placed.count(p => p.seat.place.room == room.id and sitting.paper_of(p.student) == paper)
}

// What goes in a room's packet for a sitting. A room gets no spares of a paper that nobody there is
// writing.
pub fn packet(exam: Exam, seating: Seating, room: Room, sitting: Sitting) -> List<Copies> {
  claim every line in result {
    line.seated == writers(seating.placed, room, sitting, line.paper.id)
      and line.seated > 0
      and line.spares == (room.spares else exam.spares)
      and line.total == line.seated + line.spares
  }

  // No student sits down to find that their paper wasn't packed.
  claim every p in seating.placed {
    if p.seat.place.room == room.id and sitting.paper_of(p.student) is some(id) {
      any line in result { line.paper.id == id }
    }
  }

  claim every i, a in result {
    every j, b in result { i == j or a.paper.id != b.paper.id }
  }

  spares = room.spares else exam.spares
  var lines = List<Copies>()
  for id, paper in sitting.papers {
    invariant every line in lines { not _rest.has(line.paper.id) }
    invariant every done, _ in sitting.papers {
      _rest.has(done)
        or writers(seating.placed, room, sitting, done) == 0
        or any line in lines { line.paper.id == done }
    }

    seated =
      seating.placed.count(p => p.seat.place.room == room.id and sitting.paper_of(p.student) == id)
    if seated > 0 {
      lines.push(Copies { paper, seated, spares, total: seated + spares })
    }
  }

  lines
}

// How many copies of each paper a sitting needs, which is the sum of the rooms' packets.
pub fn copies_to_print(exam: Exam, seating: Seating, sitting: Sitting) -> List<Copies> {
  claim result.map(line => line.paper) == sitting.papers.values()
  claim every line in result { adds_up(line, exam, sitting, seating.placed, exam.rooms) }

  var totals =
    sitting.papers.values().map(paper => Copies { paper, seated: 0, spares: 0, total: 0 })
  for at, room in exam.rooms {
    invariant totals.map(line => line.paper) == sitting.papers.values()
    invariant every line in totals {
      sitting.papers.has(line.paper.id)
        and adds_up(line, exam, sitting, seating.placed, exam.rooms[..at])
    }

    packed = packet(exam, seating, room, sitting)
    totals = totals.map(line => line.plus_share_of(packed))
  }

  totals
}

fn Copies.plus_share_of(self, packed: [Copies]) -> Copies {
  share = packed.first_where(line => line.paper.id == @paper.id) else return self
  Copies {
    ..self,
    seated: @seated + share.seated,
    spares: @spares + share.spares,
    total: @total + share.total,
  }
}

// The line counts its paper's writers in these rooms, and the spares of each room that has any.
spec fn adds_up(
  line: Copies,
  exam: Exam,
  sitting: Sitting,
  placed: [Placement],
  rooms: [Room],
) -> Bool {
  line.seated == rooms.sum(room => writers(placed, room, sitting, line.paper.id))
    and line.spares == rooms.sum(room => {
      if writers(placed, room, sitting, line.paper.id) > 0 {
        room.spares else exam.spares
      } else {
        0
      }
    })
    and line.total == line.seated + line.spares
}

// How many who have a paper at this sitting have no seat, and so no copy.
pub fn left_out(seating: Seating, sitting: Sitting) -> Int {
  seating.unseated.count(student => sitting.paper_of(student) is not none)
}

// One class's seats, beside its enrollment. `seats` counts those that are painted and not broken,
// and `spare` is how many more students they could take.
pub data Tally { class: Class, enrolled: Int, seats: Int, unseated: Int, spare: Int }

pub fn tallies(exam: Exam, seating: Seating) -> List<Tally> {
  claim result.map(tally => tally.class) == exam.classes.values()
  claim every tally in result {
    tally.enrolled == exam.students.values().count(student => student.class == tally.class.id)
      and tally.seats == exam.seats().count(seat => seat.class == tally.class.id)
      and tally.unseated == seating.unseated.count(student => student.class == tally.class.id)
      and tally.spare == spare_seats(seating, tally.class.id).size
  }

  seats = exam.seats()
  exam.classes.values().map(class => Tally {
    class,
    enrolled: exam.students.count((_, student) => student.class == class.id),
    seats: seats.count(seat => seat.class == class.id),
    unseated: seating.unseated.count(student => student.class == class.id),
    spare: spare_seats(seating, class.id).size,
  })
}

// The seats that more students of this class would get, one after another. Open seats can clash
// with each other, so that may not be all of them. Another class's spare seats may clash with
// these, since each is taken alone.
pub fn spare_seats(seating: Seating, class: ClassId) -> List<Seat> {
  // They could all be used at once, and then no other seat for the class could.
  claim every seat in result { seat.class == class and seating.open.has(seat) }
  claim every i, a in result {
    every j, b in result { i == j or not are_in_conflict(seating.spacing, a, b) }
  }

  claim every seat in seating.open {
    seat.class != class or any taken in result { are_in_conflict(seating.spacing, taken, seat) }
  }

  var spare = List<Seat>()
  for seat in seating.open {
    if seat.class == class
        and not spare.any(taken => are_in_conflict(seating.spacing, taken, seat)) {
      spare.push(seat)
    }
  }

  spare
}

// Students are unseated either because seats are short, or because a clash blocks the ones there
// are.
pub fn Tally.short(self) -> Int { max(@enrolled - @seats, 0) }

pub fn Tally.blocked(self) -> Int { @unseated - @short() }

pub fn Tally.verdict(self) -> Text {
  (short, blocked) = (@short(), @blocked())
  match (short > 0, blocked > 0) {
    (true, true) => "{short} short, {blocked} blocked"
    (true, false) => "{short} short"
    (false, true) => "{blocked} blocked by clashes"
    (false, false) => if @spare > 0 { "{@spare} to spare" } else { "All seated" }
  }
}
