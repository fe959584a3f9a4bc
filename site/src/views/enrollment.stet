// The screen that lists the classes and their students.
import ./classes { Classes }
import ./student_table { StudentTable }

pub view Enrollment() {
  <div class="stack">
    <h2 class="eyebrow">"Classes"</h2>
    <Classes/>
    <h2 class="eyebrow">"Everyone who's enrolled"</h2>
    <StudentTable/>
  </div>
}
