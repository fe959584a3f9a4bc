// Automatic painting, and what the teacher is told about it.
import widgets/dialog
import widgets/toasts
import ../rules/auto_paint { Setback, paint_missing, repaint }
import ../rules/rolls { as_ranges }
import ./store

pub fn paint_missing_seats() {
  var painted = copy store.exam
  paint_missing(edit painted) catch setback { return refuse("Painting the missing seats", setback) }
  store.change(exam => exam = copy painted)
  report("Add a room, or have all the rooms repainted.")
}

pub action repaint_all_rooms() {
  skip if running

  if store.exam.is_locked {
    detail = "Students will get new seats, so any lists that you've printed will be out of date."
    if not await dialog.confirm("Unlock and repaint?", detail: detail, accept: "Repaint") { return }
  }

  var repainted = copy store.exam
  repaint(edit repainted) catch setback { return refuse("Repainting", setback) }
  store.change(exam => exam = copy repainted)
  report("Add a room, or count fewer seats as neighbors.")
}

fn refuse(painting: Str, setback: Setback) {
  why = match setback {
    :seats_fewer(would_seat, seated) => {
      students = would_seat.with_noun("student", "students")
      "would seat {students}, where {seated.with_commas()} are seated now"
    }
    :loses_downstairs(rolls) => "would seat no more students, and would leave more with access needs upstairs or unseated. {as_ranges(rolls)} would lose a seat downstairs"
  }

  toasts.show("{painting} {why}, so nothing was changed.", kind: :warning, duration: 8s)
}

fn report(advice: Str) {
  left = store.seating.unseated.size
  if left == 0 { return toasts.show("Everyone has a seat.", kind: :success) }
  students = left.with_noun("student", "students")
  toasts.show("No place was found for {students}. {advice}", kind: :warning, duration: 8s)
}
