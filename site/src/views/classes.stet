// A card for each class, with the roll numbers that are enrolled in it.
import icons { Icon }
import widgets/dialog
import widgets/menus
import ../rules/class { Class }
import ../rules/place { ClassId }
import ../rules/rolls { as_ranges }
import ../state/store
import ./enroll_form { EnrollForm }
import ./class_form { ClassForm }

type Form = closed | adding | renaming(ClassId) | enrolling(ClassId)

pub view Classes() {
  var form = Form.closed

  <ul class="classes" aria-label="Classes">
    for _, class in store.exam.classes key class.id {
      <ClassCard
        class={class}
        on.rename={@form = :renaming(class.id)}
        on.enroll={@form = :enrolling(class.id)}
      />
    }
    <li class="add">
      if store.exam.classes.is_empty() {
        <p>"Begin with the classes that sit this exam."</p>
      }
      <button class.primary={store.exam.classes.is_empty()} on.click={@form = :adding}>
        <Icon name={icons.plus}/>
        "Add a class"
      </button>
    </li>
  </ul>
  match @form {
    :closed => {}
    :enrolling(id) => if store.exam.classes.get(id) is some(class) {
      <EnrollForm key={id} class={class} on.close={@form = :closed}/>
    }
    :adding => <ClassForm key="new" class={none} on.close={@form = :closed}/>
    :renaming(id) => <ClassForm
      key={id}
      class={store.exam.classes.get(id)}
      on.close={@form = :closed}
    />
  }
}

view ClassCard(class: Class, on.rename, on.enroll) {
  live rolls = store.exam.students.values().filter(s => s.class == class.id).map(s => s.roll)

  <li class="class-card" data-color={class.color}>
    <header>
      <span class="class-tag">{class.code}</span>
      <span class="muted count">{@rolls.size.with_noun("student", "students")}</span>
      <menus.Menu class="ghost small icon" aria-label="More for {class.name}">
        view label() { <Icon name={icons.ellipsis}/> }
        <menus.MenuItem on.click={on.rename()}>"Rename class"</menus.MenuItem>
        <menus.MenuItem on.click={remove(class, @rolls.size)}>"Remove class"</menus.MenuItem>
      </menus.Menu>
    </header>
    <h3>{class.name}</h3>
    <p class="muted rolls">
      if @rolls.is_empty() { "Nobody is enrolled yet." } else { {as_ranges(@rolls)} }
    </p>
    <button
      class="small"
      class.primary={@rolls.is_empty()}
      aria-label="Add students to {class.name}"
      on.click={on.enroll()}
    >
      <Icon name={icons.user_plus}/>
      "Add students"
    </button>
  </li>
}

action remove(class: Class, enrolled: Int) {
  skip if running

  students = enrolled.with_noun("student", "students")
  detail = "Its paint comes off the benches, and its {students} will be removed too."
  if await dialog.confirm(
    "Remove {class.name}?",
    detail: detail,
    accept: "Remove",
    is_destructive: true,
  ) {
    store.change(exam => exam.remove_class(class.id))
  }
}
