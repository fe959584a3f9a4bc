// An exam as it was saved before there were date sheets, when it held one sitting.
part of exam

data HeadingV1 is Json {
  school: Text = "",
  title: Text = "",
  date: time.Date? = none,
  hours: Text = "",
}

type ExamV1 {
  heading: HeadingV1 = HeadingV1 {},
  rule: NeighborRule = NeighborRule {},
  spares: Spares = 2,
  papers: Map<ClassId, Class> = Map(),
  students: Map<Text, Student> = Map(),
  rooms: List<Room> = [],
  is_locked: Bool = false,
}
  claim every roll, student in @students { student.roll == roll and @papers.has(student.class) }
  claim every id, class in @papers { class.id == id }
  // allow(slow-guard): a school has tens of rooms.
  claim every i, a in @rooms {
    every j, b in @rooms { i == j or a.id != b.id }
  }
  claim @is_locked or every _, student in @students { student.locked_seat is none }

pub ExamV1 is Json

// Its papers become classes, and each class writes a paper of its own name.
fn ExamV1.with_date_sheet(self) -> Exam {
  claim identical(result.students, @students) and identical(result.rooms, @rooms)
  claim identical(result.classes, @papers) and result.is_locked == @is_locked
  claim result.rule == @rule and result.spares == @spares and result.sittings.size == 1

  // So no two classes have to be parted.
  claim every a: ClassId {
    every b: ClassId { result.keeps_apart(a, b) == (a == b) }
  }

  var sittings = Map<SittingId, Sitting>()
  sittings[1] = Sitting.for_each_class(1, @heading.date, @heading.hours, @papers)
  Exam {
    heading: Heading { school: @heading.school, title: @heading.title },
    rule: @rule,
    spares: @spares,
    classes: @papers,
    students: @students,
    rooms: @rooms,
    is_locked: @is_locked,
    sittings,
  }
}
