// What the Move tool is holding, and a way to pick up a student who has no seat.
import ../state/moving
import ../state/painting { Tool }
import ../state/store

pub view MoveTray() {
  if moving.held is some(student) {
    <p class="tool-hint" role="status">
      "Moving " <b>{"{student.roll} {student.name}".trim()}</b> ". Choose a seat in any room."
    </p>
    <button class="small" on.click={moving.hold(none)}>"Cancel move"</button>
    return
  }

  <p class="tool-hint">{Tool.move.hint}</p>
  if not store.seating.unseated.is_empty() {
    <select aria-label="Unseated student to place" value="" on.change={moving.hold(value)}>
      <option value="">"Place someone unseated…"</option>
      for student in store.seating.unseated {
        <option value={student.roll}>{"{student.roll} {student.name}".trim()}</option>
      }
    </select>
  }
}
