// A classroom: its benches, and what the teacher has marked on each seat.
import json { Json }
import ./place { ClassId, Place, RoomId, max_rows }
import ./spacing { Spacing }

pub const max_benches = 10
pub const max_bench_size = 4
pub const max_spares = 99

pub type RowCount = Size where 1 <= it <= max_rows, "Choose from 1 to 26 rows."
pub type BenchCount = Size where 1 <= it <= max_benches, "Choose from 1 to 10 benches."
pub type BenchSize = Size where 1 <= it <= max_bench_size, "Choose from 1 to 4 seats."
pub type Spares = Size where it <= max_spares, "Choose from 0 to 99 spares."

pub table Door | label: Str    | is_at_front: Bool | is_on_left: Bool {
  front_left   | "Front left"  | true              | true
  front_right  | "Front right" | true              | false
  back_left    | "Back left"   | false             | true
  back_right   | "Back right"  | false             | false
}

pub data Layout is Json { rows: RowCount, benches: BenchCount, bench_size: BenchSize, door: Door }

pub fn Layout.columns(self) -> Size { @benches * @bench_size }

pub fn Layout.steps_from_door(self, row: Int, column: Int) -> Int {
  down = if @door.is_at_front { row } else { @rows - 1 - row }
  across = if @door.is_on_left { column } else { @columns() - 1 - column }
  down + across
}

// A broken seat keeps its paint, so that mending it puts things back as they were.
pub data Marks { class: ClassId? = none, is_broken: Bool = false, is_near_door: Bool = false }

pub Marks is Json { class as "paper" }

pub fn Marks.usable_class(self) -> ClassId? {
  if @is_broken { none } else { @class }
}

// `spares` is none if the room goes by the exam's choice.
pub type Room {
  pub readonly id: RoomId,
  pub name: Text,
  pub readonly layout: Layout,
  pub readonly grid: List<List<Marks>>,
  pub spares: Spares? = none,
  pub is_upstairs: Bool = false,
}
  claim @grid.size == @layout.rows
  claim every row in @grid { row.size == @layout.columns() }

pub Room is Json

// A new room is unpainted, and the bench beside its door is marked as near the door. It gets its
// real id when it's added to an exam.
pub fn Room.new(name: Str, layout: Layout) -> Room {
  grid = List.filled_by(layout.rows, row => List.filled_by(layout.columns(), column => {
    Marks { is_near_door: layout.is_door_bench(row, column) }
  }))

  Room { id: 0, name, layout, grid }
}

fn Layout.is_door_bench(self, row: Int, column: Int) -> Bool {
  door_row = if @door.is_at_front { 0 } else { @rows - 1 }
  row == door_row and @steps_from_door(row, column) < @bench_size
}

// Each seat that's still there keeps its marks. Those near the door start over if it's another
// door. If a new size moves the door's corner, just its bench's marks go along with it.
pub fn Room.rearranged(self, layout: Layout) -> Room {
  // With the same door, nothing changes on a seat that's on neither its old bench nor its new one.
  claim result.layout == layout
  claim every row in 0..min(@layout.rows, layout.rows) {
    every column in 0..min(@layout.columns(), layout.columns()) {
      layout.door != @layout.door
        or @layout.is_door_bench(row, column)
        or layout.is_door_bench(row, column)
        or result.grid[row][column] == @grid[row][column]
    }
  }

  grid = List.filled_by(layout.rows, row => List.filled_by(layout.columns(), column => {
    var marks = @grid.get(row)?.get(column) else Marks {}
    if layout.door != @layout.door {
      marks.is_near_door = layout.is_door_bench(row, column)
    } else if layout.door_corner() != @layout.door_corner() {
      marks.is_near_door = layout.is_door_bench(row, column)
        or (marks.is_near_door and not @layout.is_door_bench(row, column))
    }

    marks
  }))

  Room { ..self, layout, grid }
}

fn Layout.door_corner(self) -> (Int, Int) {
  (if @door.is_at_front { 0 } else { @rows - 1 }, if @door.is_on_left { 0 } else { @columns() - 1 })
}

pub fn Room.with_id(self, id: RoomId) -> Room { Room { ..self, id } }

pub fn Room.mark(edit self, row: Size, column: Size, marks: Marks) {
  require row < @layout.rows and column < @layout.columns()

  @grid[row][column] = marks
}

pub fn Room.repainted(self, paint_over: fn(ClassId?) -> ClassId?) -> Room {
  grid = @grid.map(row => row.map(marks => Marks { ..marks, class: paint_over(marks.class) }))
  Room { ..self, grid }
}

pub fn Room.place(self, row: place.Row, column: Size) -> Place {
  Place { room: @id, row, column, bench: column / @layout.bench_size }
}

pub fn Room.has(self, place: Place) -> Bool {
  place.row < @layout.rows
    and place.column < @layout.columns()
    and place == @place(place.row, place.column)
}

pub fn Room.working_seat_count(self) -> Int {
  @grid.sum(row => row.count(marks => not marks.is_broken))
}

// A seat upstairs keeps its mark, but doesn't count as near the door.
pub fn Room.counts_as_near_door(self, marks: Marks) -> Bool {
  marks.is_near_door and not @is_upstairs
}

// A seat that a student could be given, since it's painted and isn't broken.
pub data Seat {
  place: Place,
  class: ClassId,
  is_upstairs: Bool,
  is_near_door: Bool,
  steps_from_door: Int,
} where not (is_upstairs and is_near_door)

pub fn Room.seat_at(self, row: place.Row, column: Size) -> Seat? {
  // No seat that's painted and in working order is overlooked.
  claim if row < @layout.rows and column < @layout.columns() {
    result?.class == if @grid[row][column].is_broken { none } else { @grid[row][column].class }
  }

  marks = try (try @grid.get(row)).get(column)
  Seat {
    place: @place(row, column),
    class: try marks.usable_class(),
    is_upstairs: @is_upstairs,
    is_near_door: @counts_as_near_door(marks),
    steps_from_door: @layout.steps_from_door(row, column),
  }
}

// The seats in the order that roll numbers run: down each column, from left to right.
pub fn Room.seats(self) -> List<Seat> {
  claim every seat in result { @seat_at(seat.place.row, seat.place.column) == seat }
  claim every column in 0..@layout.columns() {
    every row in 0..@layout.rows {
      if @seat_at(row, column) is some(seat) { result.has(seat) }
    }
  }

  claim result.all_distinct(seat => seat.place)

  var seats = List<Seat>()
  for column in 0..@layout.columns() {
    for row in 0..@layout.rows {
      invariant every seat in seats {
        seat.place.column < column or (seat.place.column == column and seat.place.row < row)
      }

      if @seat_at(row, column) is some(seat) { seats.push(seat) }
    }
  }

  seats
}

pub fn are_clashing(spacing: Spacing, a: Seat, b: Seat) -> Bool {
  spacing.rule.are_neighbors(a.place, b.place) and spacing.keeps_apart(a.class, b.class)
}

// Each pair of neighbors that are painted with classes that are kept apart, once.
pub fn clashes(seats: [Seat], spacing: Spacing) -> List<(Seat, Seat)> {
  claim every (a, b) in result {
    seats.has(a) and seats.has(b) and are_clashing(spacing, a, b)
  }

  claim every later in 0..seats.size {
    every earlier in 0..later {
      if are_clashing(spacing, seats[earlier], seats[later]) {
        result.has((seats[earlier], seats[later]))
      }
    }
  }

  var pairs = List<(Seat, Seat)>()
  for later in 0..seats.size {
    for earlier in 0..later {
      if are_clashing(spacing, seats[earlier], seats[later]) {
        pairs.push((seats[earlier], seats[later]))
      }
    }
  }

  pairs
}
