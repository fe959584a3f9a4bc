// A room from above, with the blackboard at the top.
import ../rules/brush { Area, Cell }
import ../rules/chart { chart }
import ../rules/place { row_letter }
import ../rules/room { Layout, Room }
import ../state/moving
import ../state/painting
import ../state/store
import ./aim { Aim, Press, cell_after, nearest_cell }
import ./seat { Key, SeatButton, mark_rects, seat_id }

pub view Floor(room: Room) {
  live longest_roll = store.exam.students.keys().map(roll => roll.size).max() else 0

  <div class="scroller">
    <div class="floor" style.--columns={room.layout.columns()} style.--letters={@longest_roll}>
      <div class="blackboard">"Front of the room"</div>
      <div class="door" data-corner={room.layout.door.name}>"Door"</div>
      <Rulers layout={room.layout}/>
      <Benches room={room}/>
    </div>
  </div>
  <Key/>
  <p class="narrow-only swipe">"If the room is too wide to see, swipe along the blackboard."</p>
}

view Rulers(layout: Layout) {
  <div class="column-names" aria-hidden="true">
    for bench in 0..layout.benches {
      <div>
        for seat in 1..=layout.bench_size { <span>{bench * layout.bench_size + seat}</span> }
      </div>
    }
  </div>
  <div class="row-names" aria-hidden="true">
    for row in 0..layout.rows { <span>{row_letter(row)}</span> }
  </div>
}

view Benches(room: Room) {
  // The Tab key stops at one seat, and the arrows move from there.
  var last_focused = Cell { row: 0, column: 0 }
  live cursor = nearest_cell(room.layout, @last_focused.row, @last_focused.column)

  // The press that's under way. While it paints, any other pointer is ignored.
  var press: Press? = none

  fn begin_press(cell: Cell, event: PointerEvent) {
    if event.button != 0 or (store.stroke is not none and @press?.pointer != event.id) { return }
    @press = Press(cell, event, mark_rects(cell))
    if painting.tool == :move { return moving.press(room.place(cell.row, cell.column)) }
    painting.begin_stroke(room, cell)
  }

  // This is none for any pointer but the one that's pressed.
  fn aim_of(event: PointerEvent) -> Aim? {
    if @press?.pointer == event.id { @press?.aim(event, room.layout) } else { none }
  }

  fn drag(event: PointerEvent) {
    if store.stroke is not none and aim_of(event) is some(aim) { painting.extend_stroke(aim.cell) }
  }

  fn release(event: PointerEvent) {
    aim = aim_of(event) else return
    @press = none
    if painting.tool != :move { return painting.finish_stroke() }
    if not aim.is_outside { moving.release(room.place(aim.cell.row, aim.cell.column)) }
  }

  // The browser takes a finger away like this when it begins to scroll.
  fn interrupt() {
    @press = none
    store.preview(none)
    moving.interrupt()
  }

  fn use_tool(cell: Cell) {
    if painting.tool == :move { return moving.choose(room.place(cell.row, cell.column)) }
    painting.paint(room, Area { from: cell, to: cell })
  }

  fn step(event: KeyEvent) {
    next = cell_after(event.key, @cursor, room.layout) else return
    event.prevent_default()
    Window.focus(seat_id(next))
  }

  <div
    class="benches"
    class.moving={painting.tool == :move}
    role="group"
    aria-label="Seats in {room.name}"
    on.keydown={step(event)}
    on.pointermove={drag(event)}
    on.pointerup={release(event)}
    on.pointercancel={interrupt()}
    on.wheel={if edit @press is some(press) { press.become_drag() }}
  >
    for row, desks in chart(store.exam, store.seating, room) key row {
      <div class="bench-row">
        for bench, seats in desks.chunks(room.layout.bench_size) key bench {
          <div class="bench">
            for desk in seats key desk.place.column {
              cell = Cell { row, column: desk.place.column }

              // With a handler for moves, even an empty one, a pressed seat follows the pointer
              // outside the room too. Its events then bubble up to the benches.
              <SeatButton
                desk={desk}
                is_upstairs={room.is_upstairs}
                tabindex={if cell == @cursor { 0 } else { -1 }}
                on.focus={@last_focused = cell}
                on.pointerdown={begin_press(cell, event)}
                on.pointermove={}
                on.click={if event.click_count == 0 { use_tool(cell) }}
              />
            }
          </div>
        }
      </div>
    }
  </div>
}
