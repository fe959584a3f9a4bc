// The dialog that adds a sitting, or changes its date and time.
import unicode
import widgets/dialog
import ../rules/sitting { SittingId }
import ../state/store

// `id` is none for a new sitting.
pub view SittingForm(id: SittingId?, on.close) {
  live existing = store.exam.sittings.values().first_where(sitting => sitting.id == id)

  var date = @existing?.date
  var hours = @existing?.hours else ""

  // This adds the sitting again if another tab has removed it meanwhile.
  fn save() {
    (own, day, trimmed) = (@existing?.id, @date, unicode.trim(@hours))
    store.change(exam => {
      if own is some(at) {
        exam.reschedule(at, day, trimmed)
      } else {
        _ = exam.add_sitting(day, trimmed)
      }
    })

    on.close()
  }

  <dialog.Dialog aria-labelledby="sitting-form-title" on.close={on.close()}>
    <form on.submit={save()}>
      <h2 id="sitting-form-title">
        if id is none { "New sitting" } else { "Edit sitting" }
      </h2>
      <div class="fields">
        <label>"Date" <input autofocus type="date" value={edit @date}/></label>
        <label>"Time" <input placeholder="9:30 to 12:30" value={edit @hours}/></label>
      </div>
      <footer>
        <button type="button" on.click={on.close()}>"Cancel"</button>
        <button class="primary">"Save sitting"</button>
      </footer>
    </form>
  </dialog.Dialog>
}
