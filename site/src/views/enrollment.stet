// The screen that lists the papers and their students.
import ./papers { Papers }

pub view Enrollment() {
  <div class="stack">
    <h2 class="eyebrow">"Papers in this sitting"</h2>
    <Papers/>
  </div>
}
