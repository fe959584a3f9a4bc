// What's to be printed. The browser's own Print command prints it too, whichever screen is open.
import ../rules/place { RoomId }
import ../rules/room_lists { rooms_in_use }
import ./store

pub table Printout | label: Str              | detail: Str                     | is_by_room: Bool {
  door_lists       | "Door lists"            | "Who sits where in each room"   | true
  attendance       | "Attendance sheets"     | "For each paper in each room"   | true
  paper_counts     | "Question paper counts" | "How many to pack, with spares" | false
  notice           | "Notice board"          | "Which room each roll is in"    | false
}

pub var printout = Printout.door_lists
pub var is_printing = false
var only: RoomId? = none

pub live used_rooms = rooms_in_use(store.exam, store.seating)
pub live chosen_room = @used_rooms.first_where(room => room.id == @only)
pub live rooms = if @chosen_room is some(room) { [room] } else { @used_rooms }

pub fn choose(next: Printout) { @printout = next }

// With none, all the rooms are printed.
pub fn choose_room(id: RoomId?) { @only = id }

// A room that's added later could be given the same id.
task forget_removed_room {
  run while @only is some(id) and store.exam.room(id) is none

  @only = none
}

task follow_browser {
  loop {
    await Window.wait_for(["beforeprint"])
    lock()
    @is_printing = true
  }
}

task finish_printing {
  loop {
    await Window.wait_for(["afterprint"])
    @is_printing = false
  }
}

pub fn lock() {
  if not store.seating.placed.is_empty() { store.change(exam => exam.lock()) }
}
