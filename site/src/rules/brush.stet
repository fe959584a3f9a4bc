// The brushes that paint and mark a room's seats.
import ./exam { Exam }
import ./place { ClassId, RoomId, max_rows }
import ./room { Marks, Room, max_bench_size, max_benches }

pub type Pattern = solid | stripes | checks

// Which of `count` classes a pattern puts on a seat. Patterns are laid from the room's corner, and
// not from where a stroke begins, so that separate strokes join up.
fn Pattern.turn(self, row: Size, column: Size, count: Size) -> Size {
  require count >= 2
  claim result < count

  match self {
    :solid => 0
    :stripes => column % count
    // With four classes or more, stepping two for each row keeps diagonals apart as well.
    :checks => (column + if count >= 4 { 2 * row } else { row }) % count
  }
}

pub proof fn patterns_alternate(row: Size, column: Size, count: Size) {
  require count >= 2 and row < max_rows and column < max_benches * max_bench_size
  claim Pattern.stripes.turn(row, column, count) != Pattern.stripes.turn(row, column + 1, count)
  claim Pattern.checks.turn(row, column, count) != Pattern.checks.turn(row, column + 1, count)
  claim Pattern.checks.turn(row, column, count) != Pattern.checks.turn(row + 1, column, count)
}

// A pattern of just one class alternates it with unpainted seats.
pub fn Pattern.class_at(self, classes: [ClassId], row: Size, column: Size) -> ClassId? {
  classes.get(@turn(row, column, max(classes.size, 2)))
}

pub type Brush = paint(Pattern, List<ClassId>) | erase | broken(Bool) | near_door(Bool)

fn Brush.applied_to(self, marks: Marks, row: Size, column: Size) -> Marks {
  match self {
    :paint(pattern, classes) => Marks { ..marks, class: pattern.class_at(classes, row, column) }
    :erase => Marks { ..marks, class: none }
    :broken(is_broken) => Marks { ..marks, is_broken }
    :near_door(is_near_door) => Marks { ..marks, is_near_door }
  }
}

pub data Cell { row: Size, column: Size }

// The block of seats between two opposite corners, which may be given either way round.
pub data Area { from: Cell, to: Cell }

pub fn Area.has(self, row: Size, column: Size) -> Bool {
  min(@from.row, @to.row) <= row <= max(@from.row, @to.row)
    and min(@from.column, @to.column) <= column <= max(@from.column, @to.column)
}

pub fn whole(room: Room) -> Area {
  Area {
    from: Cell { row: 0, column: 0 },
    to: Cell { row: room.layout.rows - 1, column: room.layout.columns() - 1 },
  }
}

fn Brush.stroke(self, take room: Room, area: Area) -> Room {
  for row in 0..room.layout.rows {
    for column in 0..room.layout.columns() {
      if area.has(row, column) {
        room.mark(row, column, @applied_to(room.grid[row][column], row, column))
      }
    }
  }

  room
}

pub data Stroke { room: RoomId, area: Area, brush: Brush }

pub fn Stroke.applied_to(self, take exam: Exam) -> Exam {
  claim identical(result.students, exam.students) and result.is_locked == exam.is_locked

  room = copy (exam.room(@room) else return exam)
  exam.put_room(@brush.stroke(room, @area))
  exam
}
