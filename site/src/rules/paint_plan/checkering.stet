// A way to paint for two classes. On three-seat benches one lane is longer than the other, and
// pouring can't always share them out. So this makes each room one chessboard, either way round.
import ./plan { Blank, Need, Plan, cost }
import ./pouring { poured_along }

// Checkers each room with the two classes, and pours anyone who's left into any gaps.
pub fn checkered(start: Plan, blanks: [Blank]) -> Plan {
  firsts = best_firsts(start, blanks)
  var plan = copy start
  for blank in blanks {
    turn = whose_turn(plan, blank, firsts[blank.room]) else continue
    if plan.needs[turn].seats > 0 { _ = plan.paint(blank, turn) }
  }

  poured_along(plan, blanks)
}

// Whose seat this is, if the need at `first` has its room's corner.
fn whose_turn(plan: Plan, blank: Blank, first: Size) -> Size? {
  turn = (blank.row + blank.column + first) % 2
  if plan.suits(blank, (try plan.needs.get(turn)).class) { turn } else { none }
}

// Which need should have each room's corner. This weighs every choice, but a room at a time, and
// keeps just one of the choices that leave the same needs. Surplus seats and doors are left out,
// since they don't affect the cost, and would keep such choices apart.
fn best_firsts(plan: Plan, blanks: [Blank]) -> List<Size> {
  var choices = Map<List<Need>, List<Size>>()
  choices[plan.needs] = []
  for at, room in plan.rooms {
    own = blanks.filter(blank => blank.room == at)
    var longer = Map<List<Need>, List<Size>>()
    for first in 0..2 {
      counts = [0, 1].map(turn => own.count(blank => whose_turn(plan, blank, first) == turn))
      for needs, firsts in choices {
        left = List.filled_by(needs.size, turn => {
          needs[turn].less(counts[turn], room.is_upstairs, is_near_door: false).without_surplus()
        })

        if not longer.has(left) { longer[left] = firsts + [first] }
      }
    }

    choices = longer
  }

  choices[choices.keys().min_by(needs => cost(needs)) else panic("there's always a choice")]
}
