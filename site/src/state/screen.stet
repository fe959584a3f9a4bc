// Which part of the exam is being looked at.
import ../rules/place { RoomId }
import ./store

var chosen_room: RoomId? = none

// If the chosen room has gone, the first one is shown in its place.
pub live room =
  store.exam.rooms.first_where(room => room.id == @chosen_room) else store.exam.rooms.first()

pub fn open_room(id: RoomId) { @chosen_room = id }
