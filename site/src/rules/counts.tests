import ./sketch { exam_in }

fn sums(lines: [Copies]) -> List<Text> {
  lines.map(line => "{line.paper.code}: {line.seated}+{line.spares}={line.total}")
}

test "a packet counts students and not seats, and has spares only of the papers written there" {
  var exam = exam_in([["ab ab", "bc ca"], ["ab ab"]], [4, 2, 0])
  var second = exam.rooms[1]
  second.spares = 5
  exam.put_room(second)
  seating = exam.seating()
  expect sums(packet(exam, seating, exam.rooms[0])) == ["P1: 3+2=5", "P2: 2+2=4"]
  expect sums(packet(exam, seating, exam.rooms[1])) == ["P1: 1+5=6"]
  expect sums(copies_to_print(exam, seating)) == ["P1: 4+7=11", "P2: 2+2=4", "P3: 0+0=0"]
}

test "seats are compared with enrollment" {
  exam = exam_in([["ab xb", "cc dc", "d. .d"]], [3, 2, 3, 1])
  expect verdicts(exam) == ["2 short", "All seated", "1 blocked by clashes", "2 to spare"]
}

test "a seat that a clash blocks is neither enough nor spare" {
  expect verdicts(exam_in([["aabb b..."]], [3, 1])) == ["1 short, 1 blocked", "1 to spare"]
}

fn verdicts(exam: Exam) -> List<Text> {
  tallies(exam, exam.seating()).map(tally => tally.verdict())
}
