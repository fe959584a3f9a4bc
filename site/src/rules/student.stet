// A student who is enrolled for one of the papers.
import json { Json }
import ./place { PaperId, Place }

// `locked_seat` is where the student stays, while the seating is locked.
pub data Student is Json {
  key roll: Text,
  name: Text = "",
  paper: PaperId,
  needs_access: Bool = false,
  locked_seat: Place? = none,
}

// The roll number, and the name if there is one.
pub fn Student.title(self) -> Text { "{@roll} {@name}".trim() }

pub fn Student.is_locked_to(self, place: Place) -> Bool {
  @locked_seat is some(own) and own.is_same_seat(place)
}
