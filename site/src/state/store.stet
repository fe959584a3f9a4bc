// The exam, which is saved in the browser, and the seating that follows from it. Only this file can
// change it, so every change can be undone.
import json
import storage
import extra/undo
import widgets/toasts
import ../rules/brush { Stroke }
import ../rules/exam { Exam }
import ../rules/example { example }
import ../rules/locking { describe_moves, settled }

// This area outlasts a power cut. Undo would erase another tab's work, so the history starts over
// when one saves.
live saved = storage.slot(
  "exam",
  Exam(),
  from_text: read_saved,
  area: :unsent,
  on.outside_change: @history.clear(),
)

// Where older versions of the page saved. It stands in until the first save, and isn't copied as
// the page opens, since that could replace work that's still coming back after a crash.
live older = storage.slot("exam", Exam(), from_text: read_saved)
live has_saved = @saved.found is not none or @saved.is_unreadable
live latest = (if @has_saved { @saved.found } else { @older.found }) else example()

var history = undo.History<Exam>.new(max_steps: 100)

// A stroke that's still being drawn shows everywhere, but isn't saved until it's finished.
pub var stroke: Stroke? = none

pub live exam = if @stroke is some(stroke) { stroke.applied_to(@latest) } else { @latest }
pub live seating = @exam.seating()
pub live is_unreadable = if @has_saved { @saved.is_unreadable } else { @older.is_unreadable }
pub live can_undo = @history.can_undo()
pub live can_redo = @history.can_redo()

// The promises about a locked seating start from a settled exam.
tested claim settled(@latest) == @latest

// The text may have been edited by hand, so its locked seats may not match its seating.
fn read_saved(text: Str) -> Exam? { settled(try json.try_decode<Exam>(text)) }

pub fn change(make_change: fn(edit Exam)) {
  @stroke = none
  var next = copy @latest
  make_change(edit next)
  save_change(next)
}

fn save_change(take changed: Exam) {
  claim before save(exam) {
    last settled returned exam and tell_of_moves(next: exam) called
  }

  next = settled(changed)
  tell_of_moves(next)
  save(next)
}

pub fn replace_exam(next: Exam) { save(settled(next)) }

fn save(next: Exam) {
  if next == @latest { return }
  @history.record(@latest)
  @saved.set(next)
}

pub fn preview(next: Stroke?) { @stroke = next }

pub fn undo_change() {
  var next = copy @latest
  if @history.undo(edit next) { restore(next) }
}

pub fn redo_change() {
  var next = copy @latest
  if @history.redo(edit next) { restore(next) }
}

fn restore(next: Exam) {
  @stroke = none
  tell_of_moves(next)
  @saved.set(next)
}

// Later moves go untold if the lock comes off, so that's news too.
fn tell_of_moves(next: Exam) {
  if @latest.is_locked and not next.is_locked {
    toasts.show("The seating is no longer locked, so roll numbers can shift.", duration: 8s)
  }

  if describe_moves(@latest, next) is some(news) { toasts.show(news, duration: 8s) }
}
