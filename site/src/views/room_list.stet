// The rooms, each with a small picture of its paint.
import ../rules/chart { chart }
import ../rules/room { Room }
import ../state/screen
import ../state/store

pub view RoomList() {
  <section class="room-list" aria-label="Rooms">
    <h2 class="eyebrow">"Rooms"</h2>
    <ul>
      for room in store.exam.rooms key room.id { <li><RoomCard room={room}/></li> }
    </ul>
  </section>
}

view RoomCard(room: Room) {
  live desks = chart(store.exam, store.seating, room).flat_map(row => row)
  live seated = @desks.count(desk => desk.student is not none)

  <button
    class="plain room-card"
    aria-label="Open {room.name}"
    aria-current={if screen.room?.id == room.id { "true" }}
    on.click={screen.open_room(room.id)}
  >
    <svg viewBox="0 0 {room.layout.columns()} {room.layout.rows}" aria-hidden="true">
      for at, desk in @desks key at {
        <rect
          x={desk.place.column}
          y={desk.place.row}
          width="0.84"
          height="0.84"
          rx="0.2"
          data-color={desk.paper?.color}
          class.broken={desk.marks.is_broken}
          class.clashing={desk.is_clashing}
        />
      }
    </svg>
    <span>
      <b>{room.name}</b>
      <small>"{@seated} of {room.working_seat_count()} seats"</small>
      if @desks.any(desk => desk.is_clashing) { <small class="danger">"Has clashes"</small> }
    </span>
  </button>
}
