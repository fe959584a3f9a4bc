// The sheet for a room's door. Everyone reads it, so it doesn't say who has access needs.
import ../rules/chart { chart }
import ../rules/room { Room }
import ../rules/room_lists { Group, groups }
import ../state/store
import ./sheet { Sheet }

pub view DoorList(room: Room) {
  live in_room = groups(store.exam, store.seating, room)

  <Sheet kind="Door list" title={room.name}>
    <table class="summary">
      <thead>
        <tr><th>"Class"</th><th>"Roll numbers"</th><th class="count">"Students"</th></tr>
      </thead>
      <tbody>
        for group in @in_room key group.class.id {
          <tr>
            <td>{group.class.name}</td>
            <th scope="row">{group.ranges()}</th>
            <td class="count">{group.placed.size}</td>
          </tr>
        }
      </tbody>
    </table>
    <SeatMap room={room}/>
    <div class="names">
      for group in @in_room key group.class.id { <Names group={group}/> }
    </div>
  </Sheet>
}

view SeatMap(room: Room) {
  <div class="map" data-door={room.layout.door.name}>
    <p class="front">"Front of the room"</p>
    <p class="way-in">"Door"</p>
    for row, desks in chart(store.exam, store.seating, room) key row {
      <div class="map-row">
        for bench, seats in desks.chunks(room.layout.bench_size) key bench {
          <div>
            for desk in seats key desk.place.column {
              <div class="place" data-color={if desk.student is not none { desk.class?.color }}>
                <small>{desk.place.label()}</small>
                <b style.--letters={desk.student?.roll.size else 1}>
                  {desk.student?.roll else (if desk.marks.is_broken { "×" } else { "–" })}
                </b>
              </div>
            }
          </div>
        }
      </div>
    }
  </div>
}

view Names(group: Group) {
  <h3>{group.class.name}</h3>
  <ul>
    for p in group.placed key p.student.roll {
      <li><b>{p.student.roll}</b><span>{p.student.name}</span><b>{p.seat.place.label()}</b></li>
    }
  </ul>
}
