import ./room { clashes }
import ./sketch { exam_in, picture, whereabouts }
import ./student { Student }

fn blank(rows: Size) -> List<Text> { List.filled(rows, ".. ..") }

fn painted(take exam: Exam) -> Exam {
  auto_paint(edit exam)
  exam
}

test "three papers fill three rooms exactly, with two papers in each" {
  exam = painted(exam_in([blank(2), blank(2), blank(2)], [8, 8, 8]))
  expect exam.rooms.map(picture) == [["ab ab", "ba ba"], ["ac ac", "ca ca"], ["bc bc", "cb cb"]]
}

test "a room that isn't needed stays empty" {
  exam = painted(exam_in([blank(1), blank(1)], [2, 2]))
  expect exam.rooms.map(picture) == [["ab ab"], [".. .."]]
}

test "one large paper spreads over more rooms, and what won't fit is unseated" {
  exam = painted(exam_in([blank(1), blank(1)], [5, 1]))
  expect exam.rooms.map(picture) == [["ab a."], ["a. a."]]
  expect exam.seating().unseated.map(student => student.roll) == ["105"]
}

test "the pattern follows the school's rule" {
  var exam = exam_in([["... ...", "... ..."]], [8, 4])
  exam.rule = NeighborRule { reach: :sideways, crosses_aisles: false }
  expect picture(painted(exam).rooms[0]) == ["aba aba", "aba aba"]
}

test "the teacher's own paint stays, unless everything is repainted" {
  var exam = painted(exam_in([["bb x.", ".. .."]], [2, 2]))
  expect picture(exam.rooms[0])[0].starts_with("bb x") and exam.seating().unseated.is_empty()
  repaint(edit exam)
  expect picture(exam.rooms[0]) == ["ab x.", "ba .."]
}

test "a seat near the door is set aside for a student with access needs" {
  var exam = exam_in([["Ab ab", "ba ba", "ab ab"]], [3, 3])
  expect exam.amend("203", Student { roll: "203", paper: 2, needs_access: true })
  repaint(edit exam)
  expect whereabouts(exam).has("203 1:A1") and exam.seating().unseated.is_empty()
}

type Small = Size where 1 <= it <= 4
type Count = Int where 0 <= it <= 30

test "a student is left out only if every blank seat is beside their paper" (
  shapes: [(Small, Small, Small); 3],
  enrollment: [Count; 4],
  rule: NeighborRule,
) {
  rooms = shapes.map(((rows, benches, size)) => {
    List.filled(rows, List.filled(benches, ".".repeat(size)).join(" "))
  })

  var exam = exam_in(rooms, enrollment)
  exam.rule = rule
  auto_paint(edit exam)

  seats = exam.seats()
  seating = exam.seating()
  expect clashes(seats, rule).is_empty() and seating.placed.size == seats.size
  for paper in Set.of(seating.unseated.map(student => student.paper)) {
    for room in exam.rooms {
      for row, line in room.grid {
        for column, marks in line {
          if marks.paper is not none { continue }
          place = room.place(row, column)
          expect seats.any(seat => seat.paper == paper and rule.are_neighbors(seat.place, place))
        }
      }
    }
  }
}
