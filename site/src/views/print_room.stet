// The screen on which the sheets are chosen, previewed and printed.
import icons { Icon }
import ../rules/place { RoomId }
import ../rules/room_lists { rooms_in_use }
import ../sheets/attendance { Attendance }
import ../sheets/door_list { DoorList }
import ../sheets/notice { Notice }
import ../sheets/paper_counts { PaperCounts }
import ../state/screen
import ../state/store
import ./heading_fields { HeadingFields }

table Printout | label: Str              | detail: Str                     | is_by_room: Bool {
  door_lists   | "Door lists"            | "Who sits where in each room"   | true
  attendance   | "Attendance sheets"     | "For each paper in each room"   | true
  paper_counts | "Question paper counts" | "How many to pack, with spares" | false
  notice       | "Notice board"          | "Which room each roll is in"    | false
}

// The browser's own Print command has to lock the seating too, whichever screen is open.
task lock_on_print {
  loop {
    await Window.wait_for(["beforeprint"])
    lock()
  }
}

pub view PrintRoom() {
  var printout = Printout.door_lists
  var only: RoomId? = none

  live used_rooms = rooms_in_use(store.exam, store.seating)
  live chosen = @used_rooms.first_where(room => room.id == @only)
  live rooms = if @chosen is some(room) { [room] } else { @used_rooms }

  // A field is saved when the cursor leaves it, which may not happen before printing or closing.
  // Each one needs an id for this, apart from the date, which is saved as it's typed.
  task save_typing {
    loop {
      await Window.wait_for(["beforeprint", "pagehide"])
      for (id, has_focus) in Window.find(".controls input[id]", "id") {
        if has_focus { Window.report_change(id) }
      }
    }
  }

  <div class="print-room">
    <section class="controls" aria-label="What to print">
      <fieldset>
        <legend class="eyebrow">"What to print"</legend>
        for choice in Printout.all {
          <label class="choice">
            <input
              type="radio"
              name="printout"
              aria-label={choice.label}
              checked={@printout == choice}
              on.change={@printout = choice}
            />
            <span><b>{choice.label}</b><small>{choice.detail}</small></span>
          </label>
        }
      </fieldset>
      if @printout.is_by_room {
        <select aria-label="Rooms to print" value={@chosen?.id} on.change={@only = value}>
          <option value="">"All rooms"</option>
          for room in @used_rooms key room.id { <option value={room.id}>{room.name}</option> }
        </select>
      }
      if @printout == :paper_counts { <SparesField/> }
      <PrintButton is_disabled={@rooms.is_empty()}/>
      <HeadingFields/>
    </section>
    <section class="preview" aria-label="Preview" tabindex="0">
      if @rooms.is_empty() {
        <p class="empty">"There's nothing to print until some students have seats."</p>
      } else {
        match @printout {
          :door_lists => for room in @rooms key room.id { <DoorList room={room}/> }
          :attendance => for room in @rooms key room.id { <Attendance room={room}/> }
          :paper_counts => <PaperCounts/>
          :notice => <Notice/>
        }
      }
    </section>
  </div>
}

view SparesField() {
  <label>
    "Spares of each paper, per room"
    <input
      id="spares"
      type="number"
      aria-label="Spares of each paper, per room"
      value={store.exam.spares}
      on.change={store.change(exam => exam.spares = value)}
    />
    <small>"A room can have its own number, under Edit room."</small>
  </label>
}

view PrintButton(is_disabled: Bool) {
  live unseated = store.seating.unseated.size

  if @unseated > 0 {
    <p class="alert warning">
      <span>
        "{@unseated.with_noun("student has", "students have")} no seat yet. "
        <button class="link" on.click={screen.go_to(:seats)}>"Back to the seats"</button>
      </span>
    </p>
  }
  <button
    class="primary"
    disabled={is_disabled}
    on.click={
      lock()
      Window.print()
    }
  >
    <Icon name={icons.printer}/>
    "Print these sheets"
  </button>
  <small>
    if store.exam.is_locked {
      "The seating is locked, so you'll be told if a change moves anyone."
    } else {
      "Printing locks the seating, so that the lists stay true."
    }
  </small>
}

fn lock() {
  if not store.seating.placed.is_empty() { store.change(exam => exam.lock()) }
}
