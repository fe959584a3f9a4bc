// The invigilator's sheets. There's one for each paper in a room at a sitting, to be tied up with
// its answer books.
import ../rules/room { Room }
import ../rules/room_lists { rosters }
import ../rules/seating { Placement }
import ../rules/sitting { Sitting }
import ../state/store
import ./sheet { Sheet }

// A longer list goes on to another sheet, which has a heading and totals of its own.
const rows_per_sheet = 25

pub view Attendance(sitting: Sitting, room: Room) {
  for roster in rosters(sitting, store.seating, room) key roster.paper.id {
    count = roster.placed.size.ceil_div(rows_per_sheet)
    for at, placed in roster.placed.chunks(rows_per_sheet) key at {
      kind = if count == 1 { "Attendance sheet" } else { "Attendance sheet {at + 1} of {count}" }
      <Sheet kind={kind} title="{room.name}: {roster.paper.name}" sitting={sitting}>
        <Signatures placed={placed}/>
        <dl>
          <div><dt>"On this sheet"</dt><dd>{placed.size}</dd></div>
          <div><dt>"Present"</dt><dd></dd></div>
          <div><dt>"Absent"</dt><dd></dd></div>
          <div class="signature"><dt>"Invigilator's signature"</dt><dd></dd></div>
        </dl>
      </Sheet>
    }
  }
}

view Signatures(placed: [Placement]) {
  <table class="attendance">
    <thead>
      <tr>
        <th class="whole">"Roll number"</th>
        <th>"Name"</th>
        <th class="whole">"Seat"</th>
        <th class="blank">"Answer book no."</th>
        <th class="blank">"Signature"</th>
      </tr>
    </thead>
    <tbody>
      for p in placed key p.student.roll {
        <tr>
          <th scope="row" class="whole">{p.student.roll}</th>
          <td>
            {p.student.name} if p.student.needs_access { <i>" (access needs)"</i> }
          </td>
          <td class="whole">{p.seat.place.label()}</td>
          <td></td>
          <td></td>
        </tr>
      }
    </tbody>
  </table>
}
