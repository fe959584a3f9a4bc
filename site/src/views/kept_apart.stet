// Which classes are kept apart, and for which papers.
import ../rules/date_sheet { shared_papers }
import ../state/sittings
import ../state/store

pub view KeptApart() {
  live shared = shared_papers(store.exam).group_by(one => one.classes.map(class => class.name))

  if @shared.is_empty() { return }
  <section class="kept-apart" aria-label="Kept apart">
    <h3 class="eyebrow">"Kept apart for the whole exam"</h3>
    <ul>
      for names, papers in @shared key names.join("\n") {
        <li>
          <b>"{names[..names.size - 1].join(", ")} and {names[names.size - 1]}"</b>
          for at, one in papers key at {
            <small>"{one.paper.name}: {sittings.title(one.sitting)}"</small>
          }
        </li>
      }
    </ul>
  </section>
}
