// The sheet for the notice board, which sends each roll number to its room.
import ../rules/class { Class }
import ../rules/rolls { as_ranges }
import ../rules/room_lists { directions }
import ../state/store
import ./sheet { Sheet }

pub view Notice() {
  <Sheet kind="Notice board" title="Find your room">
    for _, class in store.exam.classes key class.id { <Directions class={class}/> }
  </Sheet>
}

view Directions(class: Class) {
  live lines = directions(store.exam, store.seating, class.id)

  if @lines.is_empty() { return }
  <h3>{class.name}</h3>
  <table class="directions">
    <tbody>
      for at, line in @lines key at {
        <tr>
          <td>{as_ranges(line.rolls)}</td>
          <th scope="row" style.width="35%">
            {line.room?.name else "Unseated: ask at the office"}
          </th>
        </tr>
      }
    </tbody>
  </table>
}
