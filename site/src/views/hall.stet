// The screen on which rooms are painted.
import ../state/screen
import ./floor { Floor }
import ./overview { Overview }
import ./room_list { RoomList }
import ./toolbox { Toolbox }

pub view Hall() {
  <div class="hall">
    <RoomList/>
    <section class="workbench" aria-label="Room">
      if screen.room is some(room) {
        <header><h2>{room.name}</h2></header>
        <Toolbox room={room}/>
        <Floor key={room.id} room={room}/>
      }
    </section>
    <Overview/>
  </div>
}
