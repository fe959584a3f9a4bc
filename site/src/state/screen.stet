// Which part of the exam is being looked at.
import ../rules/place { RoomId }
import ../rules/sitting { SittingId }
import ./sittings
import ./store

pub table Step | label: Str {
  students     | "Students"
  date_sheet   | "Date sheet"
  seats        | "Seats"
  print        | "Print"
}

pub var step = Step.seats
var chosen_room: RoomId? = none
var chosen_sitting: SittingId? = none

// If the chosen room has gone, the first one is shown in its place.
pub live room =
  store.exam.rooms.first_where(room => room.id == @chosen_room) else store.exam.rooms.first()

// The sitting whose question papers are counted under the room.
pub live sitting =
  sittings.listed.first_where(sitting => sitting.id == @chosen_sitting) else sittings.listed.first()

pub fn choose_sitting(id: SittingId?) { @chosen_sitting = id }

pub fn go_to(next: Step) {
  store.preview(none)
  @step = next
}

pub fn open_room(id: RoomId) {
  go_to(:seats)
  @chosen_room = id
}
