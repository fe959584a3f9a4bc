// The sheet for the notice board, which sends each roll number to its room.
import ../rules/paper { Paper }
import ../rules/rolls { as_ranges }
import ../state/store
import ./sheet { Sheet }

pub view Notice() {
  <Sheet kind="Notice board" title="Find your room">
    for _, paper in store.exam.papers key paper.id { <Directions paper={paper}/> }
  </Sheet>
}

view Directions(paper: Paper) {
  live placed = store.seating.placed.filter(p => p.student.paper == paper.id)
  live unseated = store.seating.unseated.filter(student => student.paper == paper.id)

  if @placed.is_empty() and @unseated.is_empty() { return }
  <h3>{paper.name}</h3>
  <table class="directions">
    <tbody>
      for room in store.exam.rooms key room.id {
        rolls = @placed.filter(p => p.seat.place.room == room.id).map(p => p.student.roll)
        if not rolls.is_empty() { <Direction rolls={rolls} to={room.name}/> }
      }
      if not @unseated.is_empty() {
        <Direction rolls={@unseated.map(student => student.roll)} to="Unseated: ask at the office"/>
      }
    </tbody>
  </table>
}

view Direction(rolls: [Text], to: Str) {
  <tr><td>{as_ranges(rolls)}</td><th scope="row" style.width="35%">{to}</th></tr>
}
