// Whole exams: saving a copy, opening one, and starting another.
import browser
import csv
import json { Json }
import widgets/dialog
import widgets/toasts
import ../rules/exam { Exam }
import ../rules/example { example, example_school }
import ../rules/register { register }
import ./painting
import ./print_job
import ./screen
import ./sittings
import ./store

// The field's name tells this page's files from any other JSON, which would read as an empty exam.
data SavedCopy { exam_hall_seating: Exam }

SavedCopy is Json { is_saved = true }

pub live is_example = store.exam.heading.school == example_school

pub fn save_copy() {
  Files.download(
    File([json.encode(SavedCopy { exam_hall_seating: store.exam })], file_name("json"))
  )
}

pub fn export_seating() {
  var sheet = csv.Writer.for_people(',', [:words, :words])
  sheet.write_row(["Roll number", "Name", "Access needs", "Class", "Room", "Seat"])
  for line in register(store.exam, store.seating) {
    access = if line.needs_access { "yes" } else { "no" }
    sheet.write_row([line.roll, line.name, access, line.class, line.room, line.seat])
  }

  // Excel needs this mark to read the names as UTF-8.
  Files.download(File(["\u{feff}{sheet.take_text()}"], file_name("csv")))
}

fn file_name(extension: Str) -> Text {
  if sittings.listed.first()?.date is some(day) {
    "seating-{day}.{extension}"
  } else {
    "seating.{extension}"
  }
}

pub action open_copy(file: File) {
  queue if running

  text = await Files.read_text(file)
  saved = json.try_decode<SavedCopy>(text else "") else {
    toasts.show("That isn't a file that this page saved, or it has been damaged.", kind: :error)
    return
  }

  await switch_to(saved.exam_hall_seating, "Open {Files.name(file)}?")
}

pub type Start = same_rooms | nothing | example

pub action start(from: Start) {
  skip if running

  match from {
    :same_rooms => await switch_to(store.exam.with_only_rooms(), "Start a new exam in these rooms?")
    :nothing => await switch_to(Exam(), "Start from nothing?")
    :example => await switch_to(example(), "Load the example school?")
  }
}

// Undo doesn't outlast a reload, so this asks first if there's any work to lose.
fn switch_to(next: Exam, question: Str) {
  if store.exam != example() and store.exam != Exam() {
    detail = "This replaces the exam that's open. To keep that one, cancel and save a copy first."
    if not await dialog.confirm(question, detail: detail, accept: "Replace") { return }
  }

  painting.cancel()
  print_job.choose_room(none)
  print_job.choose_sitting(none)
  screen.choose_sitting(none)
  store.replace_exam(next)
  screen.go_to(if next.students.is_empty() { :students } else { :seats })
}
