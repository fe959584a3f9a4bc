// The dialog that enrolls students in a class, from ranges, a pasted list or a CSV file.
import uploads
import widgets/dialog
import widgets/toasts
import ../rules/class { Class }
import ../rules/class_list { read_class_list }
import ../rules/enrolling { with_enrolled }
import ../rules/rolls { as_ranges }
import ../state/store

const problems_shown = 4

pub view EnrollForm(class: Class, on.close) {
  var text = ""
  var prefix = ""
  var from_file = ""
  live list = read_class_list(@text, @prefix, store.exam.students)
  live is_ready = @list.problems.is_empty() and not @list.entries.is_empty()
  live with_needs = @list.entries.filter(entry => entry.needs_access).map(entry => entry.roll)

  // Undo can't bring back what has only been typed here.
  fn may_discard(question: Str) -> Bool {
    if @text.is_blank() or @text == @from_file { return true }
    await dialog.confirm(question, accept: "Discard it", decline: "Keep it", is_destructive: true)
  }

  action dismiss() {
    skip if running

    if await may_discard("Discard the list that you've typed?") { await on.close() }
  }

  action load(file: File) {
    restart if running

    if await Files.read_text(file) is some(contents) {
      if await may_discard("Discard the list that you've typed, and open the file?") {
        (@text, @from_file) = (contents, contents)
      }
    } else {
      toasts.show("That file isn't text. Save the sheet as CSV (UTF-8) first.", kind: :error)
    }
  }

  fn enroll() {
    if not @is_ready { return }
    store.change(exam => exam = with_enrolled(exam, class.id, @list.entries))
    on.close()
  }

  // A stray click outside the dialog mustn't throw away a long list.
  <dialog.AlertDialog aria-labelledby="enroll-title" on.close={dismiss()}>
    <form on.submit={enroll()}>
      <h2 id="enroll-title">"Add students to {class.name}"</h2>
      <label>
        "Roll numbers"
        <textarea
          autofocus
          placeholder="9A01-9A40\n9A41, Asha Rao\n9A42, Imran Khan, yes"
          value={edit @text}
        ></textarea>
      </label>
      <p class="muted help">
        "Type ranges, or paste a spreadsheet's columns for roll number, name and access needs (yes or no). Only the roll number is required."
      </p>
      <div class="fields">
        <label>
          "Section prefix, if rolls repeat" <input placeholder="9B-" value={edit @prefix}/>
        </label>
        <uploads.FileButton
          accept=".csv,.tsv,.txt"
          multiple={false}
          on.files={for file in value { load(file) }}
        >
          "Open a CSV file"
        </uploads.FileButton>
      </div>
      <div role="status" class="reading">
        if not @list.problems.is_empty() {
          <ul>
            for at, problem in @list.problems key at {
              if at < problems_shown { <li class="danger">{problem}</li> }
            }
            if @list.problems.size > problems_shown {
              <li>"And {@list.problems.size - problems_shown} more."</li>
            }
          </ul>
        } else if @is_ready {
          <p>"Ready to add {as_ranges(@list.entries.map(entry => entry.roll))}."</p>
          <p class="needs">
            if @with_needs.is_empty() {
              "Nobody on this list has access needs."
            } else {
              "With access needs: {as_ranges(@with_needs)}."
            }
          </p>
        }
      </div>
      <footer>
        <button type="button" on.click={on.close()}>"Cancel"</button>
        <button class="primary" disabled={not @is_ready}>
          if @is_ready {
            "Enroll {@list.entries.size.with_noun("student", "students")}"
          } else {
            "Enroll"
          }
        </button>
      </footer>
    </form>
  </dialog.AlertDialog>
}
