// The sheets that were last chosen on the Print screen.
import ../state/print_job
import ./attendance { Attendance }
import ./door_list { DoorList }
import ./notice { Notice }
import ./paper_counts { PaperCounts }

pub view ChosenSheets() {
  if print_job.rooms.is_empty() {
    <p class="empty">"There's nothing to print until some students have seats."</p>
  } else {
    match print_job.printout {
      :door_lists => for room in print_job.rooms key room.id { <DoorList room={room}/> }
      :attendance => for room in print_job.rooms key room.id { <Attendance room={room}/> }
      :paper_counts => <PaperCounts/>
      :notice => <Notice/>
    }
  }
}
