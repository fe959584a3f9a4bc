// What there is to show on each seat of a room.
import ./exam { Exam }
import ./class { Class }
import ./place { Place }
import ./room { Marks, Room, Seat, clashes }
import ./seating { Seating }
import ./student { Student }

// `class` is none on a broken seat, whatever it's painted with.
pub data Desk { place: Place, marks: Marks, class: Class?, student: Student?, is_clashing: Bool }

// The room's desks, a row at a time from the front.
pub fn chart(exam: Exam, seating: Seating, room: Room) -> List<List<Desk>> {
  claim result.size == room.layout.rows
  claim every row, desks in result {
    desks.size == room.layout.columns() and every column, desk in desks {
      desk.place == room.place(row, column)
        and desk.marks == room.grid[row][column]
        and desk.class?.id
          == (if desk.marks.usable_class() is some(id) and exam.classes.has(id) {
            id
          } else {
            none
          })
    }
  }

  // Each student is drawn on their own seat, and nobody is drawn anywhere else.
  claim every p in seating.placed {
    if room.has(p.seat.place) {
      result[p.seat.place.row][p.seat.place.column].student == p.student
    }
  }

  claim every desks in result {
    every desk in desks {
      if desk.student is some(student) {
        any p in seating.placed { p.student == student and p.seat.place == desk.place }
      }
    }
  }

  claim every desks in result {
    every desk in desks {
      desk.is_clashing == is_in_a_pair(desk.place, clashes(room.seats(), seating.spacing))
    }
  }

  var rows = List.filled_by(room.layout.rows, row => {
    List.filled_by(room.layout.columns(), column => {
      marks = room.grid[row][column]
      class = if marks.usable_class() is some(id) { exam.classes.get(id) } else { none }
      Desk { place: room.place(row, column), marks, class, student: none, is_clashing: false }
    })
  })

  for p in seating.placed {
    if room.has(p.seat.place) {
      rows[p.seat.place.row][p.seat.place.column].student = p.student
    }
  }

  pairs = clashes(room.seats(), seating.spacing)
  for at, (a, b) in pairs {
    invariant every desks in rows {
      every desk in desks { desk.is_clashing == is_in_a_pair(desk.place, pairs[..at]) }
    }

    rows[a.place.row][a.place.column].is_clashing = true
    rows[b.place.row][b.place.column].is_clashing = true
  }

  rows
}

spec fn is_in_a_pair(place: Place, pairs: [(Seat, Seat)]) -> Bool {
  any (a, b) in pairs { a.place == place or b.place == place }
}

// The desk in words, for a screen reader and a tooltip.
pub fn Desk.description(self, is_upstairs: Bool) -> Text {
  var parts = List<Text>()
  if @student is some(student) {
    parts.push(student.title())
    if student.needs_access { parts.push("access needs") }
  } else {
    parts.push(
      if @marks.is_broken { "broken" } else if @class is none { "unpainted" } else { "empty" }
    )
  }

  if @class is some(class) { parts.push(class.name) }
  if @marks.is_near_door {
    parts.push(
      if is_upstairs { "door mark, which doesn't count upstairs" } else { "near the door" }
    )
  }

  if @is_clashing { parts.push("same class or paper as a neighbor") }
  "{@place.label()}: {parts.join(", ")}"
}
