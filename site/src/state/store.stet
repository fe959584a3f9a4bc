// The exam, which is saved in the browser, and the seating that follows from it.
import storage
import ../rules/example { example }

live saved = storage.slot("exam", example())

pub live exam = @saved.value
pub live seating = @exam.seating()
