// The dialog that adds a class, or renames one.
import unicode
import widgets/dialog
import ../rules/class { Class, suggest_code }
import ../state/store

pub view ClassForm(class: Class?, on.close) {
  var name = class?.name else ""
  var code = class?.code else ""
  var problem = ""

  fn save() {
    new_name = unicode.trim(@name)
    new_code = if @code.is_blank() { suggest_code(new_name) } else { unicode.trim(@code) }
    @problem = problem_with(new_name, new_code, class) else ""
    if @problem != "" { return }
    store.change(exam => {
      if class is some(own) {
        exam.rename_class(own.id, new_name, new_code)
      } else {
        _ = exam.add_class(new_name, new_code)
      }
    })

    on.close()
  }

  <dialog.Dialog aria-labelledby="class-form-title" on.close={on.close()}>
    <form on.submit={save()}>
      <h2 id="class-form-title">
        if class is none { "New class" } else { "Rename class" }
      </h2>
      <label>
        "Class name"
        <input autofocus maxlength="60" placeholder="11 Science" value={edit @name}/>
      </label>
      <label>
        "Short code, for the seats"
        <input maxlength="8" placeholder={suggest_code(@name)} value={edit @code}/>
      </label>
      if @problem != "" { <p class="alert danger" role="alert">{@problem}</p> }
      <footer>
        <button type="button" on.click={on.close()}>"Cancel"</button>
        <button class="primary">"Save class"</button>
      </footer>
    </form>
  </dialog.Dialog>
}

// Sheets are often printed without color, so a class's name and its code both have to be its own.
fn problem_with(name: Str, code: Str, own: Class?) -> Text? {
  if name.is_empty() { return "Give the class a name." }
  if code.is_empty() { return "Give the class a short code." }
  for id, other in store.exam.classes {
    if id == own?.id { continue }
    if unicode.name_key(other.name) == unicode.name_key(name) {
      return "There's already a class called {other.name}."
    }

    if unicode.name_key(other.code) == unicode.name_key(code) {
      return "{other.name} has the code {other.code}, so choose another."
    }
  }

  none
}
