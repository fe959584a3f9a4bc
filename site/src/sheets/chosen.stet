// The sheets that were last chosen on the Print screen.
import ../state/print_job
import ./attendance { Attendance }
import ./door_list { DoorList }
import ./notice { Notice }
import ./paper_counts { PaperCounts }

pub view ChosenSheets() {
  if print_job.obstacle is some(why) {
    <p class="empty">{why}</p>
  } else {
    match print_job.printout {
      :door_lists => for room in print_job.rooms key room.id { <DoorList room={room}/> }
      :attendance => for sitting in print_job.chosen_sittings key sitting.id {
        for room in print_job.rooms key room.id { <Attendance sitting={sitting} room={room}/> }
      }
      :paper_counts => for sitting in print_job.chosen_sittings key sitting.id {
        <PaperCounts sitting={sitting}/>
      }
      :notice => <Notice/>
    }
  }
}
