// The fields for what's printed at the top of every sheet.
import ../state/store

pub view HeadingFields() {
  live heading = store.exam.heading

  <fieldset>
    <legend class="eyebrow">"At the top of each sheet"</legend>
    <label>
      "School"
      <input
        id="heading-school"
        value={@heading.school}
        on.change={store.change(exam => exam.heading.school = value)}
      />
    </label>
    <label>
      "Exam"
      <input
        id="heading-title"
        value={@heading.title}
        on.change={store.change(exam => exam.heading.title = value)}
      />
    </label>
  </fieldset>
}
