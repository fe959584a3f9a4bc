import ./place { NeighborRule }
import ./room { clashes }
import ./sketch { picture, sketch }
import ./spacing { Spacing }

const blank = [".. ..", ".. ..", ".. .."]

fn covered(brush: Brush, rows: [Str]) -> Room { brush.stroke(sketch(rows), whole(sketch(rows))) }

test "each pattern lays out its classes in the order that they were picked" {
  expect picture(covered(:paint(:solid, [2, 1]), blank)) == ["bb bb", "bb bb", "bb bb"]
  expect picture(covered(:paint(:stripes, [2, 1, 3]), blank)) == ["ba cb", "ba cb", "ba cb"]
  expect picture(covered(:paint(:checks, [1, 2]), blank)) == ["ab ab", "ba ba", "ab ab"]
  expect picture(covered(:paint(:checks, [1, 2, 3]), blank)) == ["ab ca", "bc ab", "ca bc"]
}

test "a pattern of one class leaves every other seat empty" {
  expect picture(covered(:paint(:checks, [1]), blank)) == ["a. a.", ".a .a", "a. a."]
}

test "checks of four classes or more keep diagonal neighbors apart too" {
  classes = List.filled_by(each(4..=9), n => n + 1)
  room = covered(:paint(:checks, classes), ["... ... ..."; 6])
  expect clashes(room.seats(), Spacing { rule: NeighborRule { reach: :all_round } }).is_empty()
}

test "a stroke covers the block between its corners, even if it's drawn backward" {
  area = Area { from: Cell { row: 2, column: 2 }, to: Cell { row: 1, column: 1 } }
  room = Brush.paint(:checks, [1, 2]).stroke(sketch(blank), area)
  expect picture(room) == [".. ..", ".a b.", ".b a."]
}

test "paint and marks leave each other alone" {
  expect picture(covered(:paint(:solid, [2]), ["Ax"])) == ["Bx"]
  expect picture(covered(:broken(false), ["Bx"])) == ["Ba"]
  expect picture(covered(:near_door(true), ["ab"])) == ["AB"]
  expect picture(covered(:erase, ["ax"])) == [".x"]
}
