// The switch that stops roll numbers from shifting.
import ../state/store

pub view LockSwitch() {
  <label>
    <input
      type="checkbox"
      role="switch"
      aria-label="Lock the seating"
      checked={store.exam.is_locked}
      on.change={store.change(exam => if checked { exam.lock() } else { exam.unlock() })}
    />
    <span>
      <b>"Lock the seating"</b>
      <small>
        if store.exam.is_locked {
          "Everyone stays put, unless their own seat changes."
        } else {
          "Until then, roll numbers shift as you paint."
        }
      </small>
    </span>
  </label>
}
