// Three ways to get a class the seats that its students with access needs want, which are near a
// door, or at least downstairs: setting seats aside, trading for them, and rerouting the rooms.
import ./plan { Blank, Need, Plan }

// Paints just those seats: first the ones near a door, and then the closest others downstairs.
pub fn with_seats_aside(take plan: Plan, blanks: [Blank], draft: Plan) -> Plan {
  set_aside(edit plan, blanks.filter(blank => blank.is_near_door), draft, need => need.near_door)
  set_aside(edit plan, downstairs_by_door(blanks), draft, need => need.downstairs)
  plan
}

// Gives each class as many of these seats as it wants, beginning with those that `draft` gave to
// the same class.
fn set_aside(edit plan: Plan, blanks: [Blank], draft: Plan, wanted: fn(Need) -> Int) {
  for must_match in [true, false] {
    for blank in blanks {
      drafted = draft.class_at(blank)
      for turn in 0..plan.needs.size {
        is_suited = not must_match or drafted == plan.needs[turn].class
        if is_suited and wanted(plan.needs[turn]) > 0 and plan.paint(blank, turn) { break }
      }
    }
  }
}

fn downstairs_by_door(blanks: [Blank]) -> List<Blank> {
  blanks
    .filter(blank => not blank.is_upstairs)
    .sorted_by(blank => (not blank.is_near_door, blank.steps_from_door))
}

// Seats that are set aside can break the lanes, which a full hall has no room for. So a class that
// still wants seats downstairs trades its own upstairs for them, which leaves nobody else out.
pub fn traded_downstairs(take plan: Plan, blanks: [Blank]) -> Plan {
  downstairs = downstairs_by_door(blanks)
  for turn in 0..plan.needs.size {
    class = plan.needs[turn].class
    var own = blanks.filter(blank => blank.is_upstairs and plan.class_at(blank) == class)
    for low in downstairs {
      if plan.needs[turn].downstairs <= 0 { break }
      if not can_spare(plan, low) or not plan.suits(low, class) { continue }
      other = plan.class_at(low)
      high = own.remove(own.find_last_where(blank => plan.suits(blank, other)) else continue)
      plan.set_class(low, class)
      plan.set_class(high, other)
    }
  }

  plan
}

// Whether a seat downstairs is unpainted, or its class has enough such seats without it.
fn can_spare(plan: Plan, blank: Blank) -> Bool {
  need = plan.needs.first_where(need => need.class == plan.class_at(blank)) else return true
  need.downstairs < 0 and (need.near_door < 0 or not blank.is_near_door)
}

// A class can't trade its way into a room that's full of one that it's kept apart from. So if
// `painted` leaves a class wanting seats downstairs, those rooms move to where that class fell.
pub fn rerouted(start: Plan, painted: Plan) -> Plan? {
  wanting = painted.needs.filter(need => need.downstairs > 0)
  found = try start.blanks().first_where(
    blank => blank.is_upstairs and wanting.any(need => need.class == painted.class_at(blank))
  )

  upstairs = start.route.filter(at => start.rooms[at].is_upstairs)
  downstairs = start.route.filter(at => not start.rooms[at].is_upstairs)
  before = min(found.room, upstairs.size)
  route = upstairs[..before] + downstairs + upstairs[before..]
  if route == start.route { none } else { Plan { ..start, route } }
}
