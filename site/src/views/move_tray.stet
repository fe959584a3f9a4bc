// What the Move tool is holding, and a way to pick up a student who has no seat.
import ../state/moving
import ../state/painting { Tool }
import ../state/store

// The notice covers the hint and doesn't replace it, so that the benches stay still under a press.
pub view MoveTray() {
  <div class="hint" class.covered={moving.held is not none}>
    <p class="tool-hint">{Tool.move.hint}</p>
    if not store.seating.unseated.is_empty() {
      <select aria-label="Unseated student to place" value="" on.change={moving.hold(value)}>
        <option value="">"Place someone unseated…"</option>
        for student in store.seating.unseated {
          <option value={student.roll}>{student.title()}</option>
        }
      </select>
    }
  </div>
  if moving.held is some(student) {
    <div class="notice">
      <p class="tool-hint" role="status">
        "Moving " <b>{student.title()}</b> ". Choose a seat in any room."
      </p>
      <button class="small" on.click={moving.hold(none)}>"Cancel move"</button>
    </div>
  }
}
