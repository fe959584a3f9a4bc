// Whether a seat can be painted with a class and make no clash.
import ./place { ClassId, Row }
import ./room { Marks, Room }
import ./spacing { Spacing }

// No neighbor of this seat is a usable seat for the class, or for one that it's kept apart from.
pub spec fn is_clear(room: Room, row: Row, column: Size, class: ClassId, spacing: Spacing) -> Bool {
  every r in 0..room.layout.rows {
    every c in 0..room.layout.columns() {
      if room.grid[r][c].usable_class() is some(other) and spacing.keeps_apart(class, other) {
        not spacing.rule.are_neighbors(room.place(row, column), room.place(r, c))
      }
    }
  }
}

// Returns false, and changes nothing, if the seat is broken, is painted already or would clash.
pub fn paint_if_clear(
  edit room: Room,
  row: Row,
  column: Size,
  class: ClassId,
  spacing: Spacing,
) -> Bool {
  marks = room.grid[row][column]
  if marks.is_broken or marks.class is not none { return false }
  if would_clash(room, row, column, class, spacing) { return false }
  room.mark(row, column, Marks { ..marks, class })
  true
}

pub fn would_clash(room: Room, row: Row, column: Size, class: ClassId, spacing: Spacing) -> Bool {
  claim result == not is_clear(room, row, column, class, spacing)

  for r in max(row - 1, 0)..min(row + 2, room.layout.rows) {
    for c in max(column - 1, 0)..min(column + 2, room.layout.columns()) {
      other = room.grid[r][c].usable_class() else continue
      is_near = spacing.rule.are_neighbors(room.place(row, column), room.place(r, c))
      if is_near and spacing.keeps_apart(class, other) { return true }
    }
  }

  false
}
