// The panel beside the room, which compares seats with enrollment across the whole exam.
import icons { Icon }
import ../rules/counts { Tally, tallies }
import ../rules/place { Reach }
import ../state/planning
import ../state/store
import ./kept_apart { KeptApart }
import ./lock_switch { LockSwitch }
import ./warnings { Warnings }

pub view Overview() {
  <aside class="overview" aria-label="The whole exam">
    <section>
      <p class="headline" role="status">
        <b>{store.seating.placed.size.with_commas()}</b>
        " of {store.exam.students.size.with_noun("student", "students")} seated"
      </p>
      <ul class="tallies">
        for tally in tallies(store.exam, store.seating) key tally.class.id {
          <Meter tally={tally}/>
        }
      </ul>
      <AutoPaint/>
    </section>
    <Warnings/>
    <LockSwitch/>
    <KeptApart/>
    <NeighborChoice/>
  </aside>
}

view Meter(tally: Tally) {
  live percent = 100 * (tally.enrolled - tally.unseated) / max(tally.enrolled, 1)

  <li data-color={tally.class.color}>
    <b>{tally.class.name}</b>
    <div class="meter"><div style.width="{@percent}%"></div></div>
    <small class="figures">"{tally.seats.with_noun("seat", "seats")} for {tally.enrolled}"</small>
    <small class="verdict" class.danger={tally.unseated > 0}>{tally.verdict()}</small>
  </li>
}

view AutoPaint() {
  <div class="auto-paint">
    if not store.seating.unseated.is_empty() {
      <button class="primary" on.click={planning.paint_missing_seats()}>
        <Icon name={icons.sparkles}/>
        "Paint the missing seats"
      </button>
    }
    <button
      disabled={store.exam.students.is_empty() or store.exam.rooms.is_empty()}
      on.click={planning.repaint_all_rooms()}
    >
      <Icon name={icons.refresh_cw}/>
      "Repaint all rooms for me"
    </button>
  </div>
}

view NeighborChoice() {
  live rule = store.exam.rule

  <fieldset>
    <legend class="eyebrow">"Who counts as a neighbor"</legend>
    for reach in Reach.all {
      <label>
        <input
          type="radio"
          name="reach"
          checked={@rule.reach == reach}
          on.change={store.change(exam => exam.rule.reach = reach)}
        />
        {reach.label}
      </label>
    }
    <label>
      <input
        type="checkbox"
        checked={@rule.crosses_aisles}
        on.change={store.change(exam => exam.rule.crosses_aisles = checked)}
      />
      "Even across an aisle"
    </label>
  </fieldset>
}
