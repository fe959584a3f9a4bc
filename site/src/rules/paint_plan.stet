// Proposes ways to paint the blank seats. Nothing here is proved, since auto_paint checks each
// proposal, seats the students on it, and keeps the first that has the most `merit`.
//
// There are up to three proposals, in this order:
//
// 1. The classes are poured through the rooms as they're listed. This is always tried.
// 2. If that leaves a class wanting seats downstairs, they're poured again, with the rooms
//    downstairs moved to where that class fell.
// 3. If the first leaves someone out, and no more than two classes are short, each room is
//    checkered.
//
// Each of them uses as few rooms as it can, and then tries to give those with access needs a seat
// near a door, or at least downstairs. The steps themselves are in paint_plan/.
import ./exam { Exam }
import ./paint_plan/access { rerouted, traded_downstairs, with_seats_aside }
import ./paint_plan/checkering { checkered }
import ./paint_plan/plan { Blank, Need, Plan, cost }
import ./paint_plan/pouring { in_pouring_order, poured }
import ./room { Room }

pub fn propose(exam: Exam) -> List<List<Room>> {
  start = in_pouring_order(Plan(exam.rooms, needs(exam), exam.spacing()))
  usual = carried_out(start, poured)
  var proposals: List<List<Room>> = [usual.rooms]
  if rerouted(start, usual) is some(other) { proposals.push(carried_out(other, poured).rooms) }

  short = start.needs.filter(need => need.seats > 0)
  if short.size <= 2 and usual.shortfall() > 0 {
    proposals.push(carried_out(Plan { ..start, needs: short }, checkered).rooms)
  }

  proposals
}

// Students with access needs choose first, so one who's upstairs and isn't locked there would take
// a new seat downstairs, and leave their own to a classmate.
fn needs(exam: Exam) -> List<Need> {
  seating = exam.seating()
  choosers = seating.unseated.filter(student => student.needs_access)
    + seating.upstairs_with_needs().filter(p => not p.is_locked()).map(p => p.student)

  // With no room upstairs, any seat is downstairs, so there's nothing to set aside for that.
  has_floors = exam.rooms.any(room => room.is_upstairs)
  exam.classes.keys().map(class => {
    seats = seating.unseated.count(student => student.class == class)
    near_door = min(seats, choosers.count(student => student.class == class))
    Need { class, seats, near_door, downstairs: if has_floors { near_door } else { 0 } }
  })
}

// `spread` paints the seats that it's given, by pouring or by checkering. The draft ignores access
// needs. If they aren't all met by chance, it's done again with seats set aside for them, and that
// wins unless it costs more.
fn carried_out(start: Plan, spread: fn(Plan, [Blank]) -> Plan) -> Plan {
  draft = in_fewest_rooms(start, spread)
  if draft.needs.all(need => need.near_door <= 0) { return draft }

  blanks = start.blanks()
  redraft = in_fewest_rooms(with_seats_aside(start, blanks, draft), spread)
  first_cheapest(traded_downstairs(redraft, blanks), traded_downstairs(draft, blanks))
}

fn first_cheapest(take first: Plan, take second: Plan) -> Plan {
  if cost(first.needs) <= cost(second.needs) { first } else { second }
}

// Begins with just as many seats as there are students, and adds a room at a time until they fit.
fn in_fewest_rooms(start: Plan, spread: fn(Plan, [Blank]) -> Plan) -> Plan {
  blanks = start.blanks()
  var used = min(start.shortfall(), blanks.size)
  loop {
    plan = spread(start, blanks[..used])
    if plan.shortfall() == 0 or used == blanks.size { return plan }
    room = blanks[used].room
    used += blanks[used..].count(blank => blank.room == room)
  }
}
