// The dialog that adds a room, or changes one.
import unicode
import widgets/dialog
import ../rules/place { RoomId }
import ../rules/room { BenchCount, BenchSize, Door, Layout, Room, RowCount, Spares }
import ../state/rooms
import ../state/store

// `id` is none for a new room, which starts out with the layout of the last one in the list.
pub view RoomForm(id: RoomId?, on.close) {
  live existing = store.exam.rooms.first_where(room => room.id == id)
  live model = @existing?.layout else (store.exam.rooms.last()?.layout else rooms.usual_layout)

  var name = @existing?.name else rooms.unused_name()
  var rows: RowCount? = @model.rows
  var benches: BenchCount? = @model.benches
  var bench_size: BenchSize? = @model.bench_size
  var door = @model.door
  var spares: Spares? = @existing?.spares
  var is_upstairs = @existing?.is_upstairs else false
  var problem = ""

  live layout = layout_of(@rows, @benches, @bench_size, @door)

  fn save() {
    trimmed = unicode.trim(@name)
    if trimmed.is_empty() {
      @problem = "Give the room a name."
    } else if rooms.is_name_taken(trimmed, id) {
      @problem = "There's already a room called {trimmed}."
    } else if @layout is some(layout) {
      rooms.save(id, trimmed, layout, @spares, @is_upstairs)
      on.close()
    } else {
      @problem = "Fill in the rows, the benches and the seats."
    }
  }

  <dialog.Dialog aria-labelledby="room-form-title" on.close={on.close()}>
    <form on.submit={save()}>
      <h2 id="room-form-title">
        if id is none { "Add a room" } else { "Edit room" }
      </h2>
      <label>"Room name" <input autofocus maxlength="40" value={edit @name}/></label>
      <div class="fields">
        <label>"Rows" <input type="number" value={edit @rows}/></label>
        <label>"Benches across" <input type="number" value={edit @benches}/></label>
        <label>"Seats per bench" <input type="number" value={edit @bench_size}/></label>
      </div>
      <div class="fields">
        <label>
          "Door"
          <select value={edit @door}>
            for corner in Door.all { <option value={corner.name}>{corner.label}</option> }
          </select>
        </label>
        <label>
          "Spares of each paper"
          <input type="number" placeholder="{store.exam.spares}, as usual" value={edit @spares}/>
        </label>
      </div>
      <label><input type="checkbox" checked={edit @is_upstairs}/>"Upstairs"</label>
      <p class="muted seat-total">
        if @layout is some(layout) {
          "That's {(layout.rows * layout.columns()).with_noun("seat", "seats")}."
        }
      </p>
      if @problem != "" { <p class="alert danger" role="alert">{@problem}</p> }
      <footer>
        <button type="button" on.click={on.close()}>"Cancel"</button>
        <button class="primary">"Save room"</button>
      </footer>
    </form>
  </dialog.Dialog>
}

fn layout_of(rows: RowCount?, benches: BenchCount?, bench_size: BenchSize?, door: Door) -> Layout? {
  Layout { rows: try rows, benches: try benches, bench_size: try bench_size, door }
}
