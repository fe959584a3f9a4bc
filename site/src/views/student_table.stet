// The list of all the students, in which one can be found, changed or removed.
import icons { Icon }
import extra/data_table { DataTable, column }
import widgets/toasts
import ../rules/register { Line, register }
import ../state/store
import ./student_form { StudentForm }

pub view StudentTable() {
  var editing: Text? = none

  live columns = [
    column("roll", "Roll number"),
    column("name", "Name"),
    column("class", "Class", filter: true),
    column("room", "Room", filter: true),
    column("seat", "Seat", searchable: false),
    column("needs_access", "Access needs", filter: true),
    data_table.actions_column("Edit"),
  ]
  live table = data_table.table(
    register(store.exam, store.seating),
    line => line.roll,
    @columns,
    selectable: true,
  )

  fn remove_selected() {
    rolls = @table.selected_rows().map(line => line.roll)
    store.change(exam => for roll in rolls { exam.withdraw(roll) })
    @table.clear_selection()
    toasts.show(
      "{rolls.size.with_noun("student was", "students were")} removed. Undo brings them back."
    )
  }

  <DataTable
    table={@table}
    label="Students"
    empty="Students appear here as you add them to a class."
  >
    view buttons() {
      count = @table.selected_rows().size
      if count > 0 {
        <button class="danger" on.click={remove_selected()}>"Remove {count} selected"</button>
      }
    }
    view cell(line, field) {
      match field {
        "roll" => <b>{line.roll}</b>
        "room" => <span class.danger={line.seat == ""}>{line.room}</span>
        "needs_access" => <AccessBox line={line}/>
        "actions" => <button
          class="ghost small icon"
          aria-label="Edit {line.roll}"
          on.click={@editing = line.roll}
        >
          <Icon name={icons.pencil}/>
        </button>
        else => "{@table.cell_text(line, field)}"
      }
    }
  </DataTable>
  if @editing is some(roll) and store.exam.students.get(roll) is some(student) {
    <StudentForm key={roll} student={student} on.close={@editing = none}/>
  }
}

view AccessBox(line: Line) {
  <input
    type="checkbox"
    role="switch"
    aria-label="{line.roll} has access needs"
    checked={line.needs_access}
    on.change={store.change(exam => exam.set_access(line.roll, checked))}
  />
}
