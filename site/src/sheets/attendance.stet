// The invigilator's sheets. There's one for each paper in a room, to be tied up with its answer
// books.
import ../rules/room { Room }
import ../rules/room_lists { Group, groups }
import ../state/store
import ./sheet { Sheet }

pub view Attendance(room: Room) {
  for group in groups(store.exam, store.seating, room) key group.paper.id {
    <Sheet kind="Attendance sheet" title="{room.name}: {group.paper.name}">
      <Signatures group={group}/>
      <dl>
        <div><dt>"On this sheet"</dt><dd>{group.placed.size}</dd></div>
        <div><dt>"Present"</dt><dd></dd></div>
        <div><dt>"Absent"</dt><dd></dd></div>
        <div class="signature"><dt>"Invigilator's signature"</dt><dd></dd></div>
      </dl>
    </Sheet>
  }
}

view Signatures(group: Group) {
  <table class="attendance">
    <thead>
      <tr>
        <th>"Roll number"</th>
        <th>"Name"</th>
        <th>"Seat"</th>
        <th class="blank">"Answer book no."</th>
        <th class="blank">"Signature"</th>
      </tr>
    </thead>
    <tbody>
      for p in group.placed key p.student.roll {
        <tr>
          <th scope="row">{p.student.roll}</th>
          <td>
            {p.student.name} if p.student.needs_access { <i>" (access needs)"</i> }
          </td>
          <td>{p.seat.place.label()}</td>
          <td></td>
          <td></td>
        </tr>
      }
    </tbody>
  </table>
}
