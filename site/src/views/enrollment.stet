// The screen that lists the papers and their students.
import ./papers { Papers }
import ./student_table { StudentTable }

pub view Enrollment() {
  <div class="stack">
    <h2 class="eyebrow">"Papers in this sitting"</h2>
    <Papers/>
    <h2 class="eyebrow">"Everyone who's enrolled"</h2>
    <StudentTable/>
  </div>
}
