// The rooms, each with a small picture of its paint.
import icons { Icon }
import extra/sortable { Sortable }
import ../rules/chart { chart }
import ../rules/room { Room }
import ../state/rooms
import ../state/screen
import ../state/store

pub view RoomList(on.add) {
  // On a narrow screen, room_list.css turns the list into a strip.
  var is_strip = false
  task watch_width {
    loop {
      @is_strip = Window.matches_media("(width < 52rem)")
      await Window.wait_for(["resize"])
    }
  }

  <section class="room-list" aria-label="Rooms">
    <h2 class="eyebrow">"Rooms, in filling order"</h2>
    <Sortable
      class="cards"
      items={store.exam.rooms}
      id={room => room.id}
      name={room => room.name}
      label="Rooms, in filling order"
      flow={if @is_strip { :across } else { :down }}
      by_handle_only
      on.move={rooms.reorder(value.id, value.to.index)}
    >
      view row(room) { <RoomCard room={room}/> }
    </Sortable>
    <button class="ghost" on.click={on.add()}><Icon name={icons.plus}/>"Add a room"</button>
  </section>
}

view RoomCard(room: Room) {
  live desks = chart(store.exam, store.seating, room).flat_map(row => row)
  live seated = @desks.count(desk => desk.student is not none)

  <button
    class="plain room-card"
    aria-label="Open {room.name}"
    aria-describedby={if room.is_upstairs { "upstairs-{room.id}" }}
    aria-current={if screen.room?.id == room.id { "true" }}
    on.click={screen.open_room(room.id)}
  >
    <svg viewBox="0 0 {room.layout.columns()} {room.layout.rows}" aria-hidden="true">
      for at, desk in @desks key at {
        <rect
          x={desk.place.column}
          y={desk.place.row}
          width="0.84"
          height="0.84"
          rx="0.2"
          data-color={desk.class?.color}
          class.broken={desk.marks.is_broken}
          class.clashing={desk.is_clashing}
        />
      }
    </svg>
    <span>
      <b>{room.name}</b>
      <small>"{@seated} of {room.working_seat_count()} seats filled"</small>
      if room.is_upstairs {
        <span id="upstairs-{room.id}" class="badge">"Upstairs"</span>
      }
    </span>
    if @desks.any(desk => desk.is_clashing) { <i title="Has clashes">"!"</i> }
  </button>
}
