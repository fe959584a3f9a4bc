// The dialog that corrects one student's details.
import unicode
import widgets/dialog
import ../rules/student { Student }
import ../rules/typed_lines { read_roll }
import ../state/store

pub view StudentForm(student: Student, on.close) {
  var roll = student.roll
  var name = student.name
  var class = student.class
  var problem = ""

  fn save() {
    new_roll = read_roll(@roll.trim()) catch mistake {
      @problem = mistake.message
      return
    }

    if new_roll != student.roll and store.exam.students.has(new_roll) {
      @problem = "Another student has the roll number {new_roll}."
      return
    }

    amended = Student { ..student, roll: new_roll, name: unicode.trim(@name), class: @class }
    var is_saved = false
    store.change(exam => is_saved = exam.amend(student.roll, amended))

    // The student is still here and the roll number is free, which leaves just one reason.
    if is_saved { on.close() } else { @problem = "That class has been removed, so choose another." }
  }

  <dialog.Dialog aria-labelledby="student-form-title" on.close={on.close()}>
    <form on.submit={save()}>
      <h2 id="student-form-title">"Edit student"</h2>
      <label>"Roll number" <input value={edit @roll}/></label>
      <label>"Name" <input autofocus value={edit @name}/></label>
      <label>
        "Class"
        <select value={edit @class}>
          for id, choice in store.exam.classes key id { <option value={id}>{choice.name}</option> }
        </select>
      </label>
      if @problem != "" { <p class="alert danger" role="alert">{@problem}</p> }
      <footer>
        <button type="button" on.click={on.close()}>"Cancel"</button>
        <button class="primary">"Save student"</button>
      </footer>
    </form>
  </dialog.Dialog>
}
