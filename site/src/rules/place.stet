// Where a seat is, and which seats count as neighbors.
import json { Json }

pub type RoomId = Int
pub type ClassId = Int

// Rows are lettered from A at the front, so a room has no more rows than the alphabet has letters.
pub const max_rows = 26

pub type Row = Size where it < max_rows

// Columns count seats from the left, right across the room, and `bench` counts benches the same
// way.
pub data Place is Json { room: RoomId, row: Row, column: Size, bench: Size }

pub fn row_letter(row: Row) -> Text { "{Char(u8(row) + 'A')}" }

// The name that's printed for a seat, such as "B4".
pub fn Place.label(self) -> Text { "{row_letter(@row)}{@column + 1}" }

// A seat keeps its label, and its student, even if the room's benches are regrouped around it.
pub fn Place.is_same_seat(self, other: Place) -> Bool {
  @room == other.room and @row == other.row and @column == other.column
}

pub table Reach | label: Str {
  sideways      | "Side by side"
  cross         | "Also in front and behind"
  all_round     | "Also diagonally"
}

// The school's choice of who could copy from whom.
pub data NeighborRule is Json { reach: Reach = :cross, crosses_aisles: Bool = true }

pub fn NeighborRule.are_neighbors(self, a: Place, b: Place) -> Bool {
  // Under every rule, two students who sit next to each other on one bench are neighbors.
  claim if a.room == b.room and a.row == b.row and a.bench == b.bench {
    if (a.column - b.column).abs() == 1 { result }
  }

  // Nobody is kept from a seat by a student who's in another room, or further off than the school
  // has asked.
  claim if result {
    a.room == b.room
      and (a.row - b.row).abs() <= (if @reach == :sideways { 0 } else { 1 })
      and (a.column - b.column).abs() <= 1
      and (@reach == :all_round or a.row == b.row or a.column == b.column)
      and (@crosses_aisles or a.bench == b.bench)
  }

  if a.room != b.room or (a.bench != b.bench and not @crosses_aisles) { return false }
  match ((a.row - b.row).abs(), (a.column - b.column).abs()) {
    (0, 1) => true
    (1, 0) => @reach != :sideways
    (1, 1) => @reach == :all_round
    else => false
  }
}

pub proof fn neighbors_are_mutual(rule: NeighborRule, a: Place, b: Place) {
  claim rule.are_neighbors(a, b) == rule.are_neighbors(b, a)
  claim not rule.are_neighbors(a, a)
}
