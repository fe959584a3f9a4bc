// The screen on which rooms are painted.
import icons { Icon }
import widgets/menus
import ../rules/counts { Copies, packet }
import ../rules/place { RoomId }
import ../rules/room { Room }
import ../state/rooms
import ../state/screen
import ../state/sittings
import ../state/store
import ./floor { Floor }
import ./overview { Overview }
import ./room_form { RoomForm }
import ./room_list { RoomList }
import ./toolbox { Toolbox }

type Form = closed | adding | editing(RoomId)

pub view Hall() {
  var form = Form.closed

  <div class="hall">
    <RoomList on.add={@form = :adding}/>
    <section class="workbench" aria-label="Room">
      if screen.room is some(room) {
        <RoomHeading room={room} on.change_room={@form = :editing(room.id)}/>
        <Toolbox room={room}/>
        <Floor key={room.id} room={room}/>
        <Packet room={room}/>
      } else {
        <div class="empty">
          <Icon name={icons.school}/>
          <h2>"There are no rooms yet"</h2>
          <p>"Say how many benches a room has, and then paint them with classes."</p>
          <button class="primary" on.click={@form = :adding}>"Add the first room"</button>
        </div>
      }
    </section>
    <Overview/>
  </div>
  match @form {
    :closed => {}
    :adding => <RoomForm id={none} on.close={@form = :closed}/>
    :editing(id) => <RoomForm id={id} on.close={@form = :closed}/>
  }
}

view RoomHeading(room: Room, on.change_room) {
  <header>
    <h2>{room.name}</h2>
    <p class="muted wide-only">"Drag across the benches to paint. Roll numbers follow."</p>
    <button class="small" on.click={on.change_room()}>
      <Icon name={icons.pencil}/>"Edit room"
    </button>
    <menus.Menu class="ghost small icon" aria-label="More for this room">
      view label() { <Icon name={icons.ellipsis}/> }
      <menus.MenuItem on.click={rooms.duplicate(room)}>"Duplicate room"</menus.MenuItem>
      <menus.MenuItem on.click={rooms.remove(room)}>"Remove room"</menus.MenuItem>
    </menus.Menu>
  </header>
}

view Packet(room: Room) {
  <section class="packet" aria-label="Question papers for this room">
    <div class="choice">
      <h3 class="eyebrow">"Question papers for this room"</h3>
      if screen.sitting is some(chosen) {
        <select
          aria-label="Sitting to count for"
          value={chosen.id}
          on.change={screen.choose_sitting(value)}
        >
          for sitting in sittings.listed key sitting.id {
            <option value={sitting.id}>{sittings.title(sitting)}</option>
          }
        </select>
      }
    </div>
    if screen.sitting is some(sitting) {
      <PacketLines lines={packet(store.exam, store.seating, room, sitting)}/>
    } else {
      <p class="muted">
        "A date sheet is needed to count them. "
        <button class="link" on.click={screen.go_to(:date_sheet)}>"Add one"</button>
      </p>
    }
  </section>
}

view PacketLines(lines: [Copies]) {
  <ul>
    for line in lines key line.paper.id {
      <li>
        <b>"{line.total} × {line.paper.name}"</b>
        <small>"{line.seated} seated + {line.spares} spare"</small>
      </li>
    }
  </ul>
  if lines.is_empty() {
    <p class="muted">"None, since nobody here has a paper at this sitting."</p>
  }
}
