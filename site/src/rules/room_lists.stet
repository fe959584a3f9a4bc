// Who sits in each room, as the printed sheets list them.
import ./exam { Exam }
import ./class { Class }
import ./place { ClassId }
import ./rolls { as_ranges, roll_order }
import ./room { Room }
import ./seating { Placement, Seating }
import ./sitting { Paper, Sitting }

// The rooms that get a door list.
pub fn rooms_in_use(exam: Exam, seating: Seating) -> List<Room> {
  claim every room in exam.rooms {
    result.has(room) == any p in seating.placed { p.seat.place.room == room.id }
  }

  claim result.all(room => exam.rooms.has(room)) and result.all_distinct(room => room.id)

  exam.rooms.filter(room => seating.placed.any(p => p.seat.place.room == room.id))
}

// Those of one class who sit in one room, in order of roll number.
pub data Group { class: Class, placed: List<Placement> }

pub fn groups(exam: Exam, seating: Seating, room: Room) -> List<Group> {
  claim every group in result {
    exam.classes.get(group.class.id) == group.class
      and not group.placed.is_empty()
      and is_permutation(group.placed, seating.placed.filter(p => {
        p.seat.place.room == room.id and p.student.class == group.class.id
      }))
  }

  claim every p in seating.placed {
    if p.seat.place.room == room.id and exam.classes.has(p.student.class) {
      any group in result { group.class.id == p.student.class }
    }
  }

  claim result.all_distinct(group => group.class.id)

  in_room = seating.placed.filter(p => p.seat.place.room == room.id)
  all = exam.classes.values().map(class => Group { class, placed: members(class, in_room) })
  all.filter(group => not group.placed.is_empty())
}

fn members(class: Class, placed: [Placement]) -> List<Placement> {
  placed.filter(p => p.student.class == class.id).sorted_by(p => roll_order(p.student.roll))
}

pub fn Group.ranges(self) -> Text { as_ranges(@placed.map(p => p.student.roll)) }

// An attendance list: those who write one paper in one room, in order of roll number.
pub data Roster { paper: Paper, placed: List<Placement> }

pub fn rosters(sitting: Sitting, seating: Seating, room: Room) -> List<Roster> {
  claim every roster in result {
    sitting.papers.get(roster.paper.id) == roster.paper
      and not roster.placed.is_empty()
      and is_permutation(roster.placed, seating.placed.filter(p => {
        p.seat.place.room == room.id and sitting.paper_of(p.student) == roster.paper.id
      }))
  }

  claim every p in seating.placed {
    if p.seat.place.room == room.id and sitting.paper_of(p.student) is some(id) {
      any roster in result { roster.paper.id == id }
    }
  }

  claim result.all_distinct(roster => roster.paper.id)

  in_room = seating.placed.filter(p => p.seat.place.room == room.id)
  all = sitting.papers.values()
    .map(paper => Roster { paper, placed: writing(paper, sitting, in_room) })
  prove every _, paper in sitting.papers {
    all.has(Roster { paper, placed: writing(paper, sitting, in_room) })
  }

  all.filter(roster => not roster.placed.is_empty())
}

fn writing(paper: Paper, sitting: Sitting, placed: [Placement]) -> List<Placement> {
  placed
    .filter(p => sitting.paper_of(p.student) == paper.id)
    .sorted_by(p => roll_order(p.student.roll))
}

// A line of the notice board. `room` is none for those who have no seat.
pub data Direction { room: Room?, rolls: List<Text> }

pub fn directions(exam: Exam, seating: Seating, class: ClassId) -> List<Direction> {
  // Nobody is sent to a room that they don't sit in, or to the office if they have a seat.
  claim every line in result {
    every roll in line.rolls {
      if line.room is some(room) {
        any p in seating.placed {
          p.student.roll == roll and p.student.class == class and p.seat.place.room == room.id
        }
      } else {
        any student in seating.unseated { student.roll == roll and student.class == class }
      }
    }
  }

  claim every p in seating.placed {
    every room in exam.rooms {
      if p.student.class == class and p.seat.place.room == room.id {
        any line in result { line.room == room and line.rolls.has(p.student.roll) }
      }
    }
  }

  claim every student in seating.unseated {
    if student.class == class {
      any line in result { line.room is none and line.rolls.has(student.roll) }
    }
  }

  placed = seating.placed.filter(p => p.student.class == class)
  var lines = List<Direction>()
  for at, room in exam.rooms {
    invariant every p in placed {
      every done in exam.rooms[..at] {
        if p.seat.place.room == done.id {
          any line in lines { line.room == done and line.rolls.has(p.student.roll) }
        }
      }
    }

    rolls = placed.filter(p => p.seat.place.room == room.id).map(p => p.student.roll)
    if not rolls.is_empty() { lines.push(Direction { room, rolls }) }
  }

  rolls = seating.unseated.filter(student => student.class == class).map(student => student.roll)
  if not rolls.is_empty() { lines.push(Direction { room: none, rolls }) }
  lines
}
