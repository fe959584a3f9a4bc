// A sheet of A4 paper, headed by the school and the exam.
import ../state/sittings
import ../state/store

pub view Sheet(title: Str, kind: Str, children: view()) {
  live heading = store.exam.heading

  <article class="sheet light" aria-label="{kind}: {title}">
    <header>
      <div><b>{@heading.school}</b><span>{@heading.title}</span></div>
      <div class="when"><b>{kind}</b><span>{sittings.span}</span></div>
    </header>
    <div class="pages">
      <div class="running-title"><h2>{title}</h2></div>
      <div>children()</div>
    </div>
  </article>
}
