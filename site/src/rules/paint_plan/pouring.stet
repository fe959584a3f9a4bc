// The usual way to paint. The lanes are laid end to end through all the rooms, and the classes are
// poured along them in turn. So most rooms get just two classes, and each class's roll numbers run
// on from one room to the next.
import ../spacing { Spacing }
import ./plan { Blank, Need, Plan }

// Paint that's already there may suit the lanes better if they're taken in the other order.
pub fn poured(start: Plan, blanks: [Blank]) -> Plan {
  forward = poured_along(start, blanks.sorted_by(blank => blank.lane))
  if forward.shortfall() == 0 { return forward }
  backward = poured_along(start, blanks.sorted_by(blank => -blank.lane))
  if backward.shortfall() < forward.shortfall() { backward } else { forward }
}

// Gives each of these seats to the first class that needs one and can have it.
pub fn poured_along(take plan: Plan, blanks: [Blank]) -> Plan {
  for blank in blanks {
    for turn in 0..plan.needs.size {
      if plan.needs[turn].seats > 0 and plan.paint(blank, turn) { break }
    }
  }

  plan
}

// Classes that share a paper are poured one after another, so that they tend to fall in one lane,
// or in different rooms. While that leaves anyone out, this tries each class in each other
// position, and keeps any order that seats more.
pub fn in_pouring_order(take plan: Plan) -> Plan {
  if plan.spacing.groups.is_empty() { return plan }
  plan.needs = sharers_together(plan.needs, plan.spacing)

  blanks = plan.blanks()
  unavoidable = max(plan.shortfall() - blanks.size, 0)
  var least = poured(plan, blanks).shortfall()
  loop {
    had = least
    for from in 0..plan.needs.size {
      for to in 0..plan.needs.size {
        if least == unavoidable { return plan }
        if to == from { continue }
        var other = copy plan
        need = other.needs.remove(from)
        other.needs.insert(to, need)
        shortfall = poured(other, blanks).shortfall()
        if shortfall < least { (plan, least) = (other, shortfall) }
      }
    }

    if least == had { return plan }
  }
}

// Gathers the classes that shared papers link, however indirectly, and puts the largest lot first.
fn sharers_together(needs: [Need], spacing: Spacing) -> List<Need> {
  var lots = List<List<Need>>()
  for need in needs.filter(need => need.seats > 0) {
    linked = lots.filter(lot => lot.any(other => spacing.keeps_apart(need.class, other.class)))
    lots.retain(lot => not linked.has(lot))
    lots.push(linked.flat_map(lot => lot) + [need])
  }

  lots.sorted_by(lot => -lot.sum(need => need.seats)).flat_map(lot => lot)
}
