// The screen that lists the sittings, with who writes which paper at each.
import icons { Icon }
import widgets/menus
import ../rules/date_sheet { days_off, writer_count }
import ../rules/rolls { as_ranges }
import ../rules/sitting { Paper, PaperId, Sitting, SittingId }
import ../state/sittings
import ../state/store
import ./paper_form { PaperForm }
import ./sitting_form { SittingForm }

type Form = closed | sitting(SittingId?) | paper(SittingId, PaperId?)

pub view DateSheet() {
  var form = Form.closed

  <div class="stack">
    <h2 class="eyebrow">"Sittings"</h2>
    <ul class="sittings" aria-label="Sittings">
      for sitting in sittings.listed key sitting.id {
        <SittingCard sitting={sitting} on.open={@form = value}/>
      }
      <li class="add">
        if sittings.listed.is_empty() {
          <p>"Add each sitting and its papers. Students keep one seat for them all."</p>
        }
        <button class.primary={sittings.listed.is_empty()} on.click={@form = :sitting(none)}>
          <Icon name={icons.plus}/>
          "Add a sitting"
        </button>
      </li>
    </ul>
  </div>
  match @form {
    :closed => {}
    :sitting(id) => <SittingForm key={id} id={id} on.close={@form = :closed}/>
    :paper(at, id) => if store.exam.sittings.get(at) is some(sitting) {
      <PaperForm
        key={(at, id)}
        sitting={sitting}
        paper={sitting.papers.values().first_where(paper => paper.id == id)}
        on.close={@form = :closed}
      />
    }
  }
}

view SittingCard(sitting: Sitting, on.open: Form) {
  live title = sittings.title(sitting)
  live off = days_off(store.exam, sitting).map(day => "{day.students} of {day.class.name}")

  <li class="sitting">
    <header>
      <h3>{@title}</h3>
      <menus.Menu class="ghost small icon" aria-label="More for {@title}">
        view label() { <Icon name={icons.ellipsis}/> }
        <menus.MenuItem on.click={on.open(:sitting(sitting.id))}>"Edit sitting"</menus.MenuItem>
        <menus.MenuItem on.click={sittings.remove(sitting)}>"Remove sitting"</menus.MenuItem>
      </menus.Menu>
    </header>
    <ul class="papers">
      for _, paper in sitting.papers key paper.id {
        <PaperRow
          sitting={sitting}
          paper={paper}
          on.edit_paper={on.open(:paper(sitting.id, paper.id))}
        />
      }
    </ul>
    <p class="muted off">
      if @off.is_empty() { "Everyone has a paper." } else { "No paper: {@off.join(", ")}." }
    </p>
    <button
      class="small"
      class.primary={sitting.papers.is_empty()}
      aria-label="Add a paper to {@title}"
      on.click={on.open(:paper(sitting.id, none))}
    >
      <Icon name={icons.plus}/>
      "Add a paper"
    </button>
  </li>
}

view PaperRow(sitting: Sitting, paper: Paper, on.edit_paper) {
  live classes =
    store.exam.classes.values().filter(class => sitting.given.get(class.id) == paper.id)
  live rolls = sitting.rolls_named(paper.id)

  <li class="paper">
    <b>{paper.name}</b>
    <span class="muted count">
      {writer_count(store.exam, sitting, paper.id).with_noun("student", "students")}
    </span>
    <menus.Menu
      class="ghost small icon"
      aria-label="More for {paper.name}, {sittings.title(sitting)}"
    >
      view label() { <Icon name={icons.ellipsis}/> }
      <menus.MenuItem on.click={on.edit_paper()}>"Edit paper"</menus.MenuItem>
      <menus.MenuItem on.click={sittings.remove_paper(sitting, paper)}>
        "Remove paper"
      </menus.MenuItem>
    </menus.Menu>
    <div class="writers">
      for class in @classes {
        <span class="class-tag" data-color={class.color}>{class.name}</span>
      }
      if not @rolls.is_empty() { <span>{as_ranges(@rolls)}</span> }
    </div>
  </li>
}
