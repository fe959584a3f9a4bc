// The dialog that adds a paper, or renames one.
import unicode
import widgets/dialog
import ../rules/paper { Paper, suggest_code }
import ../state/store

pub view PaperForm(paper: Paper?, on.close) {
  var name = paper?.name else ""
  var code = paper?.code else ""
  var problem = ""

  fn save() {
    new_name = unicode.trim(@name)
    new_code = if @code.is_blank() { suggest_code(new_name) } else { unicode.trim(@code) }
    @problem = problem_with(new_name, new_code, paper) else ""
    if @problem != "" { return }
    store.change(exam => {
      if paper is some(own) {
        exam.rename_paper(own.id, new_name, new_code)
      } else {
        _ = exam.add_paper(new_name, new_code)
      }
    })

    on.close()
  }

  <dialog.Dialog aria-labelledby="paper-form-title" on.close={on.close()}>
    <form on.submit={save()}>
      <h2 id="paper-form-title">
        if paper is none { "New paper" } else { "Rename paper" }
      </h2>
      <label>
        "Class and subject"
        <input autofocus maxlength="60" placeholder="Class 9 Mathematics" value={edit @name}/>
      </label>
      <label>
        "Short code, for the seats"
        <input maxlength="8" placeholder={suggest_code(@name)} value={edit @code}/>
      </label>
      if @problem != "" { <p class="alert danger" role="alert">{@problem}</p> }
      <footer>
        <button type="button" on.click={on.close()}>"Cancel"</button>
        <button class="primary">"Save paper"</button>
      </footer>
    </form>
  </dialog.Dialog>
}

// Sheets are often printed without color, so a paper's name and its code both have to be its own.
fn problem_with(name: Str, code: Str, own: Paper?) -> Text? {
  if name.is_empty() { return "Give the paper a name." }
  if code.is_empty() { return "Give the paper a short code." }
  for id, other in store.exam.papers {
    if id == own?.id { continue }
    if unicode.name_key(other.name) == unicode.name_key(name) {
      return "There's already a paper called {other.name}."
    }

    if unicode.name_key(other.code) == unicode.name_key(code) {
      return "{other.name} has the code {other.code}, so choose another."
    }
  }

  none
}
