// The sheet for the notice board, which sends each roll number to its room.
import ../rules/paper { Paper }
import ../rules/rolls { as_ranges }
import ../rules/room_lists { directions }
import ../state/store
import ./sheet { Sheet }

pub view Notice() {
  <Sheet kind="Notice board" title="Find your room">
    for _, paper in store.exam.papers key paper.id { <Directions paper={paper}/> }
  </Sheet>
}

view Directions(paper: Paper) {
  live lines = directions(store.exam, store.seating, paper.id)

  if @lines.is_empty() { return }
  <h3>{paper.name}</h3>
  <table class="directions">
    <tbody>
      for at, line in @lines key at {
        <tr>
          <td>{as_ranges(line.rolls)}</td>
          <th scope="row" style.width="35%">
            {line.room?.name else "Unseated: ask at the office"}
          </th>
        </tr>
      }
    </tbody>
  </table>
}
