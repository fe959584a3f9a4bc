// The date sheet's sittings, and what each is called.
import locale
import widgets/toasts
import ../rules/date_sheet { date_sheet }
import ../rules/sitting { Paper, Sitting }
import ./store

pub live listed = date_sheet(store.exam)

// What heads a sheet that's for the whole exam: a lone sitting's date and time, or else the first
// and last dates.
pub live span = {
  days = Set.of(@listed.filter_map(sitting => sitting.date)).keys().map(day => locale.date(day))
  match (@listed, days) {
    ([only], _) => (days + [only.hours]).filter(part => part != "").join(", ")
    (_, [first, .., last]) => "{first} to {last}"
    else => days.join("")
  }
}

// Sittings that would have the same title are numbered, so that their sheets can be told apart.
pub fn title(sitting: Sitting) -> Text {
  day = sitting.date.map(date => locale.date(date)) else "Undated"
  plain = if sitting.hours == "" { day } else { "{day}, {sitting.hours}" }
  alike = @listed.filter(other => other.date == sitting.date and other.hours == sitting.hours)
  at = alike.find_where(other => other.id == sitting.id) else return plain
  if alike.size == 1 { plain } else { "{plain} (sitting {at + 1})" }
}

pub fn remove(sitting: Sitting) {
  toasts.show("The sitting was removed, with its papers. Undo brings it back.")
  store.change(exam => exam.remove_sitting(sitting.id))
}

pub fn remove_paper(sitting: Sitting, paper: Paper) {
  toasts.show("{paper.name} was removed. Undo brings it back.")
  store.change(exam => exam.remove_paper(sitting.id, paper.id))
}
