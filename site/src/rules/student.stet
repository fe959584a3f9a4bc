// A student who is enrolled in one of the classes.
import json { Json }
import ./place { ClassId, Place }

// `locked_seat` is where the student stays, while the seating is locked.
pub data Student {
  key roll: Text,
  name: Text = "",
  class: ClassId,
  needs_access: Bool = false,
  locked_seat: Place? = none,
}

// Saved exams keep the name from when each class had just one paper.
pub Student is Json { class as "paper" }

// The roll number, and the name if there is one.
pub fn Student.title(self) -> Text { "{@roll} {@name}".trim() }

pub fn Student.is_locked_to(self, place: Place) -> Bool {
  @locked_seat is some(own) and own.is_same_seat(place)
}
