// The exam office's sheet, which says how many question papers to pack for each room at a sitting.
import ../rules/counts { Copies, copies_to_print, left_out, packet }
import ../rules/sitting { Sitting }
import ../state/store
import ./sheet { Sheet }

pub view PaperCounts(sitting: Sitting) {
  live totals = copies_to_print(store.exam, store.seating, sitting)
  live unseated = left_out(store.seating, sitting)

  <Sheet kind="For the exam office" title="Question papers" sitting={sitting}>
    <table class="packets">
      <thead><tr><th>"Room"</th><th>"Paper"</th><CountHeadings/></tr></thead>
      for room in store.exam.rooms key room.id {
        lines = packet(store.exam, store.seating, room, sitting)
        <tbody>
          for at, line in lines key line.paper.id {
            <tr>
              if at == 0 {
                <th scope="rowgroup" rowspan={lines.size}>{room.name}</th>
              }
              <Counts line={line}/>
            </tr>
          }
        </tbody>
      }
    </table>
    <h3>"All rooms together: {@totals.sum(line => line.total).with_noun("copy", "copies")}"</h3>
    <table class="totals">
      <thead><tr><th>"Paper"</th><CountHeadings/></tr></thead>
      <tbody>
        for line in @totals key line.paper.id { <tr><Counts line={line}/></tr> }
      </tbody>
    </table>
    if @unseated > 0 {
      <h3>
        "This leaves out {@unseated.with_noun("student who has", "students who have")} no seat."
      </h3>
    }
  </Sheet>
}

view CountHeadings() {
  <th class="count">"Students"</th>
  <th class="count">"Spares"</th>
  <th class="count">"Copies"</th>
}

view Counts(line: Copies) {
  <td>{line.paper.name}</td>
  <td class="count">{line.seated}</td>
  <td class="count">{line.spares}</td>
  <td class="count"><b>{line.total}</b></td>
}
