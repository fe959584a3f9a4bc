// A room from above, with the blackboard at the top.
import icons { Icon }
import ../rules/brush { Area, Cell }
import ../rules/chart { Desk, chart }
import ../rules/place { row_letter }
import ../rules/room { Layout, Room }
import ../state/painting
import ../state/store

pub view Floor(room: Room) {
  <div class="scroller">
    <div class="floor" style.--columns={room.layout.columns()}>
      <div class="blackboard">"Front of the room"</div>
      <div class="door" data-corner={room.layout.door.name}>"Door"</div>
      <Rulers layout={room.layout}/>
      <Benches room={room}/>
    </div>
  </div>
}

view Rulers(layout: Layout) {
  <div class="column-names" aria-hidden="true">
    for bench in 0..layout.benches {
      <div>
        for seat in 1..=layout.bench_size { <span>{bench * layout.bench_size + seat}</span> }
      </div>
    }
  </div>
  <div class="row-names" aria-hidden="true">
    for row in 0..layout.rows { <span>{row_letter(row)}</span> }
  </div>
}

view Benches(room: Room) {
  // The Tab key stops at one seat, and the arrows move from there.
  var last_focused = Cell { row: 0, column: 0 }
  live cursor = nearest_cell(room.layout, @last_focused.row, @last_focused.column)

  // Only the pointer that began a stroke can extend it or finish it.
  var pointer = 0

  fn press(cell: Cell, event: PointerEvent) {
    if event.button != 0 or store.stroke is not none { return }
    @pointer = event.id
    painting.begin_stroke(room, cell)
  }

  fn step(event: KeyEvent) {
    (down, across) = arrow(event.key) else return
    event.prevent_default()
    next = nearest_cell(room.layout, @cursor.row + down, @cursor.column + across)
    Window.focus("seat-{next.row}-{next.column}")
  }

  <div
    class="benches"
    role="group"
    aria-label="Seats in {room.name}"
    on.keydown={step(event)}
    on.pointermove={
      if event.id == @pointer { painting.extend_stroke(cell_under(event, room.layout)) }
    }
    on.pointerup={if event.id == @pointer { painting.finish_stroke() }}
    on.pointercancel={painting.cancel_stroke()}
  >
    for row, desks in chart(store.exam, store.seating, room) key row {
      <div class="bench-row">
        for bench, seats in desks.chunks(room.layout.bench_size) key bench {
          <div class="bench">
            for desk in seats key desk.place.column {
              cell = Cell { row, column: desk.place.column }
              <SeatButton
                desk={desk}
                tabindex={if cell == @cursor { 0 } else { -1 }}
                on.focus={@last_focused = cell}
                on.pointerdown={press(cell, event)}
                on.pointermove={}
                on.click={
                  if event.click_count == 0 { painting.paint(room, Area { from: cell, to: cell }) }
                }
              />
            }
          </div>
        }
      </div>
    }
  </div>
}

table arrow(key: Str) -> (Int, Int)? {
  "ArrowUp"    => (-1, 0)
  "ArrowDown"  => (1, 0)
  "ArrowLeft"  => (0, -1)
  "ArrowRight" => (0, 1)
  else         => none
}

fn nearest_cell(layout: Layout, row: Int, column: Int) -> Cell {
  Cell { row: row.clamp(0, layout.rows - 1), column: column.clamp(0, layout.columns() - 1) }
}

fn cell_under(event: PointerEvent, layout: Layout) -> Cell {
  Cell {
    row: share_at(event.y, event.height, layout.rows),
    column: share_at(event.x, event.width, layout.columns()),
  }
}

// Which of `count` equal shares of a length a position is in, or is nearest to.
fn share_at(position: F64, length: F64, count: Size) -> Size {
  (position / length * F64(count)).floor().to_int_clamped(0, count - 1)
}

view SeatButton(desk: Desk, ...button) {
  <button
    id="seat-{desk.place.row}-{desk.place.column}"
    class="plain seat"
    class.taken={desk.student is not none}
    class.in-stroke={store.stroke?.area.has(desk.place.row, desk.place.column) == true}
    class.broken={desk.marks.is_broken}
    class.clashing={desk.is_clashing}
    data-color={desk.paper?.color}
    aria-label={desk.description()}
    data-tip={if store.stroke is none { desk.description() }}
    ...
  >
    if desk.marks.is_broken { <Icon name={icons.x}/> }
    if desk.student is some(student) { <b>{student.roll}</b> }
    if desk.paper is some(paper) { <small>{paper.code}</small> }
    if desk.marks.is_near_door {
      <i class="pin near-door"><Icon name={icons.door_open}/></i>
    }
    if desk.student?.needs_access == true {
      <i class="pin access"><Icon name={icons.accessibility}/></i>
    }
    if desk.is_clashing { <i class="pin clash">"!"</i> }
  </button>
}
