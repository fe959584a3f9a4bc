// A room from above, with the blackboard at the top.
import icons { Icon }
import ../rules/chart { Desk, chart }
import ../rules/place { row_letter }
import ../rules/room { Room }
import ../state/store

pub view Floor(room: Room) {
  live rows = chart(store.exam, store.seating, room)
  live layout = room.layout

  <div class="scroller">
    <div class="floor" style.--columns={@layout.columns()} style.--rows={@layout.rows}>
      <div class="blackboard">"Front of the room"</div>
      <div class="door" data-corner={@layout.door.name}>"Door"</div>
      <div class="column-names">
        for bench in 0..@layout.benches {
          <div>
            for seat in 0..@layout.bench_size {
              <span>{bench * @layout.bench_size + seat + 1}</span>
            }
          </div>
        }
      </div>
      <div class="row-names">
        for row in 0..@layout.rows { <span>{row_letter(row)}</span> }
      </div>
      <div class="benches" role="group" aria-label="Seats in {room.name}">
        for row, desks in @rows key row {
          <div class="bench-row">
            for bench, seats in desks.chunks(@layout.bench_size) key bench {
              <div class="bench">
                for desk in seats key desk.place.column { <SeatButton desk={desk}/> }
              </div>
            }
          </div>
        }
      </div>
    </div>
  </div>
}

view SeatButton(desk: Desk, ...button) {
  <button
    id="seat-{desk.place.row}-{desk.place.column}"
    class="plain seat"
    class.taken={desk.student is not none}
    class.broken={desk.marks.is_broken}
    class.clashing={desk.is_clashing}
    data-color={desk.paper?.color}
    aria-label={desk.description()}
    ...
  >
    if desk.marks.is_broken { <Icon name={icons.x}/> }
    if desk.student is some(student) { <b>{student.roll}</b> }
    if desk.paper is some(paper) { <small>{paper.code}</small> }
    if desk.marks.is_near_door {
      <i class="pin near-door"><Icon name={icons.door_open}/></i>
    }
    if desk.student?.needs_access == true {
      <i class="pin access"><Icon name={icons.accessibility}/></i>
    }
    if desk.is_clashing { <i class="pin clash">"!"</i> }
  </button>
}
