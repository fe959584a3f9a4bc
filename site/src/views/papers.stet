// A card for each paper, with the roll numbers that are enrolled for it.
import icons { Icon }
import widgets/dialog
import widgets/menus
import ../rules/paper { Paper }
import ../rules/place { PaperId }
import ../rules/rolls { as_ranges }
import ../state/store
import ./enroll_form { EnrollForm }
import ./paper_form { PaperForm }

type Form = closed | adding | renaming(PaperId) | enrolling(PaperId)

pub view Papers() {
  var form = Form.closed

  <ul class="papers" aria-label="Papers">
    for _, paper in store.exam.papers key paper.id {
      <PaperCard
        paper={paper}
        on.rename={@form = :renaming(paper.id)}
        on.enroll={@form = :enrolling(paper.id)}
      />
    }
    <li class="add">
      if store.exam.papers.is_empty() {
        <p>"Begin with the papers that are written in this sitting."</p>
      }
      <button class.primary={store.exam.papers.is_empty()} on.click={@form = :adding}>
        <Icon name={icons.plus}/>
        "Add a paper"
      </button>
    </li>
  </ul>
  match @form {
    :closed => {}
    :enrolling(id) => if store.exam.papers.get(id) is some(paper) {
      <EnrollForm key={id} paper={paper} on.close={@form = :closed}/>
    }
    :adding => <PaperForm key="new" paper={none} on.close={@form = :closed}/>
    :renaming(id) => <PaperForm
      key={id}
      paper={store.exam.papers.get(id)}
      on.close={@form = :closed}
    />
  }
}

view PaperCard(paper: Paper, on.rename, on.enroll) {
  live rolls = store.exam.students.values().filter(s => s.paper == paper.id).map(s => s.roll)

  <li class="paper" data-color={paper.color}>
    <header>
      <span class="paper-tag">{paper.code}</span>
      <span class="muted count">{@rolls.size.with_noun("student", "students")}</span>
      <menus.Menu class="ghost small icon" aria-label="More for {paper.name}">
        view label() { <Icon name={icons.ellipsis}/> }
        <menus.MenuItem on.click={on.rename()}>"Rename paper"</menus.MenuItem>
        <menus.MenuItem on.click={remove(paper, @rolls.size)}>"Remove paper"</menus.MenuItem>
      </menus.Menu>
    </header>
    <h3>{paper.name}</h3>
    <p class="muted rolls">
      if @rolls.is_empty() { "Nobody is enrolled yet." } else { {as_ranges(@rolls)} }
    </p>
    <button
      class="small"
      class.primary={@rolls.is_empty()}
      aria-label="Add students to {paper.name}"
      on.click={on.enroll()}
    >
      <Icon name={icons.user_plus}/>
      "Add students"
    </button>
  </li>
}

action remove(paper: Paper, enrolled: Int) {
  skip if running

  students = enrolled.with_noun("student", "students")
  detail = "Its paint comes off the benches, and its {students} will be removed too."
  if await dialog.confirm(
    "Remove {paper.name}?",
    detail: detail,
    accept: "Remove",
    is_destructive: true,
  ) {
    store.change(exam => exam.remove_paper(paper.id))
  }
}
