// What's to be printed. The browser's own Print command prints it too, whichever screen is open.
import ../rules/place { RoomId }
import ../rules/room_lists { rooms_in_use, rosters }
import ../rules/sitting { SittingId }
import ./sittings
import ./store

pub table Printout | label: Str              | detail: Str                     | is_by_room: Bool | is_by_sitting: Bool {
  door_lists       | "Door lists"            | "Who sits where in each room"   | true             | false
  attendance       | "Attendance sheets"     | "For each paper in each room"   | true             | true
  paper_counts     | "Question paper counts" | "How many to pack, with spares" | false            | true
  notice           | "Notice board"          | "Which room each roll is in"    | false            | false
}

pub var printout = Printout.door_lists
pub var is_printing = false
var only: RoomId? = none
var only_sitting: SittingId? = none

pub live used_rooms = rooms_in_use(store.exam, store.seating)
pub live chosen_room = @used_rooms.first_where(room => room.id == @only)
pub live rooms = if @chosen_room is some(room) { [room] } else { @used_rooms }
pub live chosen_sitting = sittings.listed.first_where(sitting => sitting.id == @only_sitting)
pub live chosen_sittings = if @chosen_sitting is some(one) { [one] } else { sittings.listed }

live has_attendance = @chosen_sittings.any(sitting => {
  @rooms.any(room => not rosters(sitting, store.seating, room).is_empty())
})

// Why there are no sheets, if there are none.
pub live obstacle: Text? = if @printout.is_by_sitting and sittings.listed.is_empty() {
  "A date sheet is needed for these sheets, so add its sittings and papers first."
} else if @rooms.is_empty() {
  "There's nothing to print until some students have seats."
} else if @printout == :attendance and not @has_attendance {
  "There are no attendance sheets, since nobody who's seated there has a paper then."
} else {
  none
}

pub fn choose(next: Printout) { @printout = next }

// With none, all the rooms are printed.
pub fn choose_room(id: RoomId?) { @only = id }

// With none, all the sittings are printed, in order.
pub fn choose_sitting(id: SittingId?) { @only_sitting = id }

// A room or a sitting that's added later could be given the same id.
task forget_removed_room {
  run while @only is some(id) and store.exam.room(id) is none

  @only = none
}

task forget_removed_sitting {
  run while @only_sitting is some(id) and not store.exam.sittings.has(id)

  @only_sitting = none
}

task follow_browser {
  loop {
    await Window.wait_for(["beforeprint"])
    lock()
    @is_printing = true
  }
}

task finish_printing {
  loop {
    await Window.wait_for(["afterprint"])
    @is_printing = false
  }
}

pub fn lock() {
  if @obstacle is none { store.change(exam => exam.lock()) }
}
