// Moving students by hand. One is picked up, and then put down on a seat in any room.
import widgets/toasts
import ../rules/locking { with_move }
import ../rules/place { Place }
import ./store

var held_roll: Text? = none

// The seat where the latest press picked a student up, if it did.
var lifted_from: Place? = none

pub live held = if @held_roll is some(roll) { store.exam.students.get(roll) } else { none }

pub fn hold(roll: Text?) { @held_roll = roll }

// Picks up whoever sits here, or else puts down the student who's held.
pub fn choose(place: Place) {
  sitter = store.seating.placed.first_where(p => p.seat.place == place)?.student.roll
  if @held is none { return hold(sitter) }
  if sitter == @held_roll { hold(none) } else { put_down(place) }
}

// A student is picked up as a press begins and put down as one ends, so a drag does both.
pub fn press(place: Place) {
  @lifted_from = if @held is none { place } else { none }
  if @held is none { choose(place) }
}

pub fn release(place: Place) {
  if @held is not none and @lifted_from != place { choose(place) }
}

pub fn interrupt() {
  if @lifted_from is not none { hold(none) }
}

fn put_down(place: Place) {
  roll = @held?.roll else return
  moved = with_move(store.exam, roll, place) catch refusal {
    toasts.show(refusal.explanation(), kind: :warning)
    return
  }

  if not store.exam.is_locked {
    toasts.show("The seating is now locked, so that this move stays.")
  }

  store.change(exam => exam = moved)
  hold(none)
}
