// The screen on which the sheets are chosen, previewed and printed.
import icons { Icon }
import ../sheets/chosen { ChosenSheets }
import ../state/print_job { Printout }
import ../state/screen
import ../state/sittings
import ../state/store
import ./heading_fields { HeadingFields }

pub view PrintRoom() {
  // A field is saved when the cursor leaves it, which may not happen before printing or closing.
  // Each one needs an id for this.
  task save_typing {
    loop {
      await Window.wait_for(["beforeprint", "pagehide"])
      for (id, has_focus) in Window.find(".controls input[id]", "id") {
        if has_focus { Window.report_change(id) }
      }
    }
  }

  <div class="print-room">
    <section class="controls" aria-label="What to print">
      <fieldset>
        <legend class="eyebrow">"What to print"</legend>
        for choice in Printout.all {
          <label class="choice">
            <input
              type="radio"
              name="printout"
              aria-label={choice.label}
              checked={print_job.printout == choice}
              on.change={print_job.choose(choice)}
            />
            <span><b>{choice.label}</b><small>{choice.detail}</small></span>
          </label>
        }
      </fieldset>
      if print_job.printout.is_by_sitting and not sittings.listed.is_empty() {
        <select
          aria-label="Sittings to print"
          value={print_job.chosen_sitting?.id}
          on.change={print_job.choose_sitting(value)}
        >
          <option value="">"All sittings"</option>
          for sitting in sittings.listed key sitting.id {
            <option value={sitting.id}>{sittings.title(sitting)}</option>
          }
        </select>
      }
      if print_job.printout.is_by_room {
        <select
          aria-label="Rooms to print"
          value={print_job.chosen_room?.id}
          on.change={print_job.choose_room(value)}
        >
          <option value="">"All rooms"</option>
          for room in print_job.used_rooms key room.id {
            <option value={room.id}>{room.name}</option>
          }
        </select>
      }
      if print_job.printout == :paper_counts { <SparesField/> }
      <PrintButton is_disabled={print_job.obstacle is not none}/>
      <HeadingFields/>
    </section>
    <section class="preview" aria-label="Preview" tabindex="0">
      <ChosenSheets/>
    </section>
  </div>
}

view SparesField() {
  <label>
    "Spares of each paper, per room"
    <input
      id="spares"
      type="number"
      aria-label="Spares of each paper, per room"
      value={store.exam.spares}
      on.change={store.change(exam => exam.spares = value)}
    />
    <small>"A room can have its own number, under Edit room."</small>
  </label>
}

view PrintButton(is_disabled: Bool) {
  live unseated = store.seating.unseated.size

  if @unseated > 0 {
    <p class="alert warning">
      <span>
        "{@unseated.with_noun("student has", "students have")} no seat yet. "
        <button class="link" on.click={screen.go_to(:seats)}>"Back to the seats"</button>
      </span>
    </p>
  }
  <button
    class="primary"
    disabled={is_disabled}
    on.click={
      print_job.lock()
      Window.print()
    }
  >
    <Icon name={icons.printer}/>
    "Print these sheets"
  </button>
  <small>
    if store.exam.is_locked {
      "The seating is locked, so you'll be told if a change moves anyone."
    } else {
      "Printing locks the seating, so that the lists stay true."
    }
  </small>
}
