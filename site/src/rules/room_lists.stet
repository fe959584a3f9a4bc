// Who sits in each room, as the printed sheets list them.
import ./exam { Exam }
import ./paper { Paper }
import ./rolls { as_ranges, roll_order }
import ./room { Room }
import ./seating { Placement, Seating }

// Those who write one paper in one room, in order of roll number.
pub data Group { paper: Paper, placed: List<Placement> }

pub fn groups(exam: Exam, seating: Seating, room: Room) -> List<Group> {
  in_room = seating.placed.filter(p => p.seat.place.room == room.id)
  all = exam.papers.values().map(paper => Group { paper, placed: writing(paper, in_room) })
  all.filter(group => not group.placed.is_empty())
}

fn writing(paper: Paper, placed: [Placement]) -> List<Placement> {
  placed.filter(p => p.student.paper == paper.id).sorted_by(p => roll_order(p.student.roll))
}

pub fn Group.ranges(self) -> Text { as_ranges(@placed.map(p => p.student.roll)) }
