import random
import ./place { NeighborRule }
import ./schools { made_up_exam, made_up_layout }
import ./sketch { picture, sketch }

fn flagged(rows: [Str], rule: NeighborRule) -> List<Text> {
  clashes(sketch(rows).seats(), Spacing { rule })
    .map(((a, b)) => "{a.place.label()}-{b.place.label()}")
}

test "each rule flags the neighbors that it names" {
  rows = ["aa bc", "bc bd", "cd ef"]
  expect flagged(rows, NeighborRule { reach: :sideways }) == ["A1-A2"]
  expect flagged(rows, NeighborRule { reach: :cross }) == ["A1-A2", "A3-B3"]
  expect flagged(rows, NeighborRule { reach: :all_round }) == ["A1-A2", "C1-B2", "A3-B3"]
}

test "an aisle separates neighbors only if the school says so" {
  expect flagged(["aba aba"], NeighborRule {}) == ["A3-A4"]
  expect flagged(["aba aba"], NeighborRule { crosses_aisles: false }).is_empty()
}

test "broken and unpainted seats clash with nothing, and rows don't wrap round" {
  expect flagged(["ax ..", "xb .c", "c. .."], NeighborRule { reach: :all_round }).is_empty()
}

test "seats run down each column, and leave out those that can't be used" {
  room = sketch(["ab .a", "xa ba"])
  expect room.seats().map(seat => seat.place.label()) == ["A1", "A2", "B2", "B3", "A4", "B4"]
  expect room.working_seat_count() == 7
}

fn near_door(room: Room) -> List<Text> {
  room.grid.map(row => row.map(marks => if marks.is_near_door { "D" } else { "." }).join(""))
}

test "the bench by the door is marked, and the marks follow the door" {
  layout = Layout { rows: 2, benches: 2, bench_size: 2, door: :front_left }
  room = Room("Lab", layout)
  expect near_door(room) == ["DD..", "...."]
  expect near_door(room.rearranged(Layout { ..layout, door: :back_right })) == ["....", "..DD"]
}

test "a room that's resized keeps the marks of the seats that remain" {
  room = sketch(["Ab xb", "ba Ba"])
  expect picture(room.rearranged(Layout { ..room.layout, rows: 3 })) == ["Ab xb", "ba Ba", ".. .."]
  expect picture(room.rearranged(Layout { ..room.layout, benches: 1 })) == ["Ab", "ba"]
}

// The seats of the bench beside the door, beginning with the one in the corner.
fn door_bench(layout: Layout) -> List<(Int, Int)> {
  row: Int = if layout.door.is_at_front { 0 } else { layout.rows - 1 }
  List.filled_by(layout.bench_size, at => {
    (row, if layout.door.is_on_left { Int(at) } else { layout.columns() - 1 - at })
  })
}

test "a new size moves just the door bench's marks, and another door starts them all over" (
  seed: u32,
) {
  var rng = random.stream(seed, 1)
  before = copy made_up_exam(seed).rooms[0]
  layout = Layout { ..made_up_layout(edit rng), door: each(Door.all) }
  (old_bench, new_bench) = (door_bench(before.layout), door_bench(layout))
  after = before.rearranged(layout)
  for row, line in after.grid {
    for column, marks in line {
      var expected = copy (before.grid.get(row)?.get(column) else Marks {})
      if layout.door != before.layout.door {
        expected.is_near_door = new_bench.has((row, column))
      } else if old_bench[0] != new_bench[0] {
        if old_bench.has((row, column)) { expected.is_near_door = false }
        if new_bench.has((row, column)) { expected.is_near_door = true }
      }

      expect marks == expected
    }
  }
}
