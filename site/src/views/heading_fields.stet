// The fields for what's printed at the top of every sheet.
import ../state/store

pub view HeadingFields() {
  live heading = store.exam.heading

  // The date has a var of its own, so that one that's half typed isn't written over.
  var date = @heading.date
  task follow_undo {
    restart on @heading.date

    @date = @heading.date
  }

  <fieldset>
    <legend class="eyebrow">"At the top of each sheet"</legend>
    <label>
      "School"
      <input
        id="heading-school"
        value={@heading.school}
        on.change={store.change(exam => exam.heading.school = value)}
      />
    </label>
    <label>
      "Exam"
      <input
        id="heading-title"
        value={@heading.title}
        on.change={store.change(exam => exam.heading.title = value)}
      />
    </label>
    <div class="fields">
      <label>
        "Date"
        <input
          type="date"
          value={edit @date}
          on.change={store.change(exam => exam.heading.date = @date)}
        />
      </label>
      <label>
        "Time"
        <input
          id="heading-hours"
          value={@heading.hours}
          on.change={store.change(exam => exam.heading.hours = value)}
        />
      </label>
    </div>
  </fieldset>
}
