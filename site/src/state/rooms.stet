// Adding, changing and removing rooms.
import unicode
import widgets/toasts
import ../rules/place { RoomId }
import ../rules/rolls { next_roll }
import ../rules/room { Layout, Room, Spares }
import ./screen
import ./store

pub const usual_layout = Layout { rows: 6, benches: 3, bench_size: 2, door: :front_left }

// Whether any room but `own` has this name.
pub fn is_name_taken(name: Str, own: RoomId?) -> Bool {
  store.exam.rooms.any(
    room => room.id != own and unicode.name_key(room.name) == unicode.name_key(name)
  )
}

// After "Room 103" comes "Room 104".
pub fn unused_name() -> Text {
  var name: Text = store.exam.rooms.filter_map(room => next_roll(room.name)).last() else "Room 1"
  while is_name_taken(name, none) { name = next_roll(name) else "Room 1" }
  name
}

// Adds the room if `id` is none, or if another tab has removed it meanwhile.
pub fn save(id: RoomId?, name: Str, layout: Layout, spares: Spares?, is_upstairs: Bool) {
  store.change(exam => {
    existing: read Room? = exam.rooms.first_where(room => room.id == id)
    var room = existing?.rearranged(layout) else Room(name, layout)
    (room.name, room.spares, room.is_upstairs) = (name, spares, is_upstairs)
    if existing is none { return screen.open_room(exam.add_room(room)) }

    if existing?.layout.door != layout.door {
      toasts.show("The door has moved, so the marks near the door have started over.")
    }

    screen.open_room(room.id)
    exam.put_room(room)
  })
}

pub fn duplicate(take room: Room) {
  room.name = unused_name()
  store.change(exam => screen.open_room(exam.add_room(room)))
}

pub fn remove(room: Room) {
  toasts.show("{room.name} was removed. Undo brings it back.")
  store.change(exam => exam.remove_room(room.id))
}

pub fn reorder(id: RoomId, to: Size) { store.change(exam => exam.move_room(id, to)) }
