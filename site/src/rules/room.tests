import ./sketch { picture, sketch }

fn flagged(rows: [Str], rule: NeighborRule) -> List<Text> {
  clashes(sketch(rows).seats(), rule).map(((a, b)) => "{a.place.label()}-{b.place.label()}")
}

test "each rule flags the neighbors that it names" {
  rows = ["aa bc", "bc bd", "cd ef"]
  expect flagged(rows, NeighborRule { reach: :sideways }) == ["A1-A2"]
  expect flagged(rows, NeighborRule { reach: :cross }) == ["A1-A2", "A3-B3"]
  expect flagged(rows, NeighborRule { reach: :all_round }) == ["A1-A2", "C1-B2", "A3-B3"]
}

test "an aisle separates neighbors only if the school says so" {
  expect flagged(["aba aba"], NeighborRule {}) == ["A3-A4"]
  expect flagged(["aba aba"], NeighborRule { crosses_aisles: false }).is_empty()
}

test "broken and unpainted seats clash with nothing, and rows don't wrap round" {
  expect flagged(["ax ..", "xb .c", "c. .."], NeighborRule { reach: :all_round }).is_empty()
}

test "seats run down each column, and leave out those that can't be used" {
  room = sketch(["ab .a", "xa ba"])
  expect room.seats().map(seat => seat.place.label()) == ["A1", "A2", "B2", "B3", "A4", "B4"]
  expect room.working_seat_count() == 7
}

fn near_door(room: Room) -> List<Text> {
  room.grid.map(row => row.map(marks => if marks.is_near_door { "D" } else { "." }).join(""))
}

test "the bench by the door is marked, and the marks follow the door" {
  layout = Layout { rows: 2, benches: 2, bench_size: 2, door: :front_left }
  room = Room(1, "Lab", layout)
  expect near_door(room) == ["DD..", "...."]
  expect near_door(room.rearranged(Layout { ..layout, door: :back_right })) == ["....", "..DD"]
}

test "a room that's resized keeps the marks of the seats that remain" {
  room = sketch(["Ab xb", "ba Ba"])
  expect picture(room.rearranged(Layout { ..room.layout, rows: 3 })) == ["Ab xb", "ba Ba", ".. .."]
  expect picture(room.rearranged(Layout { ..room.layout, benches: 1 })) == ["Ab", "ba"]
}
