// The dialog that adds a paper to a sitting, or changes one.
import text_search
import unicode
import widgets/combobox { MultiSelect, Option }
import widgets/dialog
import ../rules/date_sheet { explanation }
import ../rules/named_rolls { read_rolls, write_rolls }
import ../rules/sitting { Draft, Paper, Sitting }
import ../state/sittings
import ../state/store

// `paper` is none for a new one.
pub view PaperForm(sitting: Sitting, paper: Paper?, on.close) {
  live all_classes =
    store.exam.classes.values().map(class => Option { value: "{class.id}", label: class.name })
  live given = paper.map(own => sitting.classes_given(own.id).map(id => "{id}")) else []

  var name = paper?.name else ""
  var classes = @all_classes.filter(option => @given.has(option.value))
  var rolls = paper.map(own => write_rolls(sitting.rolls_named(own.id))) else ""
  var search = ""
  var problem = ""

  fn save() {
    if not @search.is_blank() {
      @problem = "Choose “{@search}” from the list of classes, or clear it."
      return
    }

    named = read_rolls(@rolls, store.exam.students) catch mistake {
      @problem = mistake.message
      return
    }

    ids = @classes.map(option => option.value.to_int() else panic("an option's value is an id"))
    var next = copy store.exam
    next.put_paper(sitting.id, paper?.id, Draft {
      name: unicode.trim(@name),
      classes: ids,
      rolls: named,
    }) catch objection {
      @problem = explanation(objection, store.exam)
      return
    }

    store.change(exam => exam = copy next)
    on.close()
  }

  // A stray click outside the dialog mustn't throw away a long list.
  <dialog.AlertDialog aria-labelledby="paper-form-title" on.close={on.close()}>
    <form on.submit={save()}>
      <h2 id="paper-form-title">
        "{if paper is none { "New paper" } else { "Edit paper" }}: {sittings.title(sitting)}"
      </h2>
      <label>
        "Paper name" <input autofocus maxlength="60" placeholder="Mathematics" value={edit @name}/>
      </label>
      <div class="classes">
        <label for="paper-classes">"Whole classes"</label>
        <MultiSelect
          id="paper-classes"
          placeholder="Choose a class"
          chosen={@classes}
          options={@all_classes.filter(option => text_search.contains(option.label, @search))}
          no_options="There's no such class."
          on.search={@search = value}
          on.change={@classes = value}
        />
      </div>
      <label>
        "Named roll numbers"
        <textarea
          aria-label="Named roll numbers"
          placeholder="9A02, 9A11-9A15"
          value={edit @rolls}
        ></textarea>
        <small>"They write this paper in place of their class's."</small>
      </label>
      if @problem != "" { <p class="alert danger" role="alert">{@problem}</p> }
      <footer>
        <button type="button" on.click={on.close()}>"Cancel"</button>
        <button class="primary">"Save paper"</button>
      </footer>
    </form>
  </dialog.AlertDialog>
}
