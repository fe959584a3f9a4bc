// A sheet of A4 paper, headed by the school and the exam.
import ../rules/sitting { Sitting }
import ../state/sittings
import ../state/store

// `sitting` is none on a sheet that covers the whole exam.
pub view Sheet(title: Str, kind: Str, sitting: read Sitting? = none, children: view()) {
  live heading = store.exam.heading

  <article class="sheet light" aria-label="{kind}: {title}">
    <header>
      <div><b>{@heading.school}</b><span>{@heading.title}</span></div>
      <div class="when">
        <b>{kind}</b>if sitting is none { <span>{sittings.span}</span> }
      </div>
    </header>
    <div class="pages">
      <div class="running-title">
        <h2>{title}</h2>
        if sitting is some(own) { <p>{sittings.title(own)}</p> }
      </div>
      <div>children()</div>
    </div>
  </article>
}
