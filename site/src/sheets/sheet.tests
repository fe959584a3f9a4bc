// Reads every sheet back from the page, and compares it with the seating. The answers are worked
// out here, without the rules' lists and counts.
import test_tabs { BrowserTab, css }
import ../rules/exam { Exam }
import ../rules/example { example }
import ../rules/class { Class }
import ../rules/rolls { as_ranges }
import ../rules/room { Room }
import ../rules/schools { made_up_week }
import ../rules/seating { Placement }
import ../rules/sitting { Paper, PaperId, Sitting }
import ../rules/student { Student }
import ../views/visit { open_with }

with test_tabs

// Those of one class who sit in one room.
data RoomList { room: Room, class: Class, placed: List<Placement> }

fn lists_of(exam: Exam) -> List<RoomList> {
  all = in_roll_order(exam)
  var lists = List<RoomList>()
  for room in exam.rooms {
    for id, class in exam.classes {
      placed = all.filter(p => p.seat.place.room == room.id and p.student.class == id)
      if not placed.is_empty() { lists.push(RoomList { room, class, placed }) }
    }
  }

  lists
}

// Those who write one paper in one room, at one sitting.
data PaperList { room: Room, paper: Paper, placed: List<Placement> }

fn writes(student: Student, paper: PaperId, sitting: Sitting) -> Bool {
  if sitting.named.has(student.roll) { return sitting.named.get(student.roll) == paper }
  sitting.given.get(student.class) == paper
}

fn paper_lists_of(exam: Exam, sitting: Sitting) -> List<PaperList> {
  all = in_roll_order(exam)
  var lists = List<PaperList>()
  for room in exam.rooms {
    for id, paper in sitting.papers {
      placed = all.filter(p => p.seat.place.room == room.id and writes(p.student, id, sitting))
      if not placed.is_empty() { lists.push(PaperList { room, paper, placed }) }
    }
  }

  lists
}

// These exams' roll numbers are padded, and their sittings are all in March.
fn in_roll_order(exam: Exam) -> List<Placement> {
  exam.seating().placed.sorted_by(p => (p.student.roll.size, p.student.roll[..]))
}

fn in_date_order(exam: Exam) -> List<Sitting> {
  exam.sittings.values().sorted_by(sitting => (sitting.date?.day else 32, sitting.id))
}

fn title_of(sitting: Sitting) -> Text {
  "{sitting.date.map(date => "Mar {date.day}, 2027") else "Undated"}, {sitting.hours}"
}

fn RoomList.ranges(self) -> Text { as_ranges(@placed.map(p => p.student.roll)) }

fn PaperList.spares(self, exam: Exam) -> Int { @room.spares else exam.spares }

fn label(row: Int, column: Int) -> Text { "{"ABCDEF"[row..row + 1]}{column + 1}" }

fn seat_of(p: Placement) -> Text { label(p.seat.place.row, p.seat.place.column) }

fn shown(tab: BrowserTab, selector: Str) -> Text { tab.texts(css(selector)).join("|") }

fn check_door_lists(tab: BrowserTab, exam: Exam, lists: [RoomList]) {
  rooms = exam.rooms.filter(room => lists.any(list => list.room == room))
  expect tab.texts(css(".sheet h2")) == rooms.map(room => room.name)
  for room in rooms {
    sheet = ".sheet[aria-label='Door list: {room.name}']"
    own = lists.filter(list => list.room == room)
    summary = own.map(list => "{list.class.name}|{list.ranges()}|{list.placed.size}")
    expect shown(tab, "{sheet} .summary tbody tr > *") == summary.join("|")

    names = own.map(list => {
      lines = list.placed.map(p => "{p.student.roll}|{p.student.name}|{seat_of(p)}")
      "{list.class.name}|{lines.join("|")}"
    })

    expect shown(tab, "{sheet} .names :is(h3, li > *)") == names.join("|")
    check_map(tab, sheet, room, own.flat_map(list => list.placed))
  }
}

fn check_map(tab: BrowserTab, sheet: Str, room: Room, placed: [Placement]) {
  for row, line in room.grid {
    var places = List<Text>()
    for column, marks in line {
      roll = placed.first_where(p => seat_of(p) == label(row, column))?.student.roll
      places.push("{label(row, column)}|{roll else (if marks.is_broken { "×" } else { "–" })}")
    }

    drawn = "{sheet} .map-row:nth-of-type({row + 1})"
    expect shown(tab, "{drawn} .place > *") == places.join("|")
    expect tab.count(css("{drawn} > div")) == room.layout.benches
  }
}

fn check_attendance(tab: BrowserTab, exam: Exam) {
  var cells = List<Text>()
  for sitting in in_date_order(exam) {
    for list in paper_lists_of(exam, sitting) {
      for placed in list.placed.chunks(25) {
        cells.push("{list.room.name}: {list.paper.name}|{title_of(sitting)}")
        for p in placed {
          note = if p.student.needs_access { " (access needs)" } else { "" }
          cells.push("{p.student.roll}|{p.student.name}{note}|{seat_of(p)}||")
        }

        cells.push("{placed.size}")
      }
    }
  }

  expect shown(tab, ".sheet :is(.running-title > *, tbody tr > *, dl > :first-child dd)")
    == cells.join("|")
}

fn counts_line(exam: Exam, paper: Paper, lists: [PaperList]) -> Text {
  own = lists.filter(list => list.paper == paper)
  (seated, spares) = (own.sum(list => list.placed.size), own.sum(list => list.spares(exam)))
  "{paper.name}|{seated}|{spares}|{seated + spares}"
}

// `sheet` selects the sitting's own sheet.
fn check_counts(tab: BrowserTab, sheet: Str, exam: Exam, sitting: Sitting) {
  expect shown(tab, "{sheet} .running-title p") == title_of(sitting)
  lists = paper_lists_of(exam, sitting)
  var packets = List<Text>()
  for room in exam.rooms {
    own = lists.filter(list => list.room == room)
    if own.is_empty() { continue }
    packets.push("{room.name}|{own.map(list => counts_line(exam, list.paper, own)).join("|")}")
    expect tab.texts(css("{sheet} .packets th[rowspan='{own.size}']")).has(room.name)
  }

  expect shown(tab, "{sheet} .packets tbody tr > *") == packets.join("|")
  totals = sitting.papers.values().map(paper => counts_line(exam, paper, lists))
  expect shown(tab, "{sheet} .totals tbody tr > *") == totals.join("|")

  copies = lists.sum(list => list.placed.size + list.spares(exam))
  writers =
    exam.students.count((_, student) => sitting.papers.any((id, _) => writes(student, id, sitting)))
  left_out = writers - lists.sum(list => list.placed.size)
  notes = tab.texts(css("{sheet} h3"))
  expect notes[0].starts_with("All rooms together: {copies} cop")
  expect notes.size == 1 + Int(left_out > 0)
  if left_out > 0 {
    expect notes[1].starts_with("This leaves out {left_out} student")
  }
}

fn check_notice(tab: BrowserTab, exam: Exam, lists: [RoomList]) {
  var cells = List<Text>()
  for id, class in exam.classes {
    if not exam.students.any((_, student) => student.class == id) { continue }
    cells.push(class.name)
    for list in lists.filter(list => list.class == class) {
      cells.push("{list.ranges()}|{list.room.name}")
    }

    unseated = exam.seating().unseated.filter(s => s.class == id).map(s => s.roll)
    if not unseated.is_empty() {
      cells.push("{as_ranges(unseated)}|Unseated: ask at the office")
    }
  }

  expect shown(tab, ".sheet :is(h3, tr > *)") == cells.join("|")
}

fn check_export(tab: BrowserTab, exam: Exam, lists: [RoomList]) {
  var seats = Map<Text, Text>()
  for list in lists {
    for p in list.placed { seats[p.student.roll] = "{list.room.name},{seat_of(p)}" }
  }

  lines = exam.students.values().map(student => {
    access = if student.needs_access { "yes" } else { "no" }
    class = exam.classes.get(student.class)?.name else ""
    "{student.roll},{student.name},{access},{class},{seats.get(student.roll) else "Unseated,"}"
  })

  exported = tab.downloads()[0].text().lines()
  expect exported[0].ends_with("Roll number,Name,Access needs,Class,Room,Seat")
  expect exported[1..].sorted().join("\n") == lines.sorted().join("\n")
}

fn check_sheets(exam: Exam) {
  (tab, lists) = (open_with(exam), lists_of(exam))
  tab.click("File")
  tab.click("Export the seating as CSV")
  check_export(tab, exam, lists)

  tab.click("Print")
  check_door_lists(tab, exam, lists)
  if lists.is_empty() { return }
  tab.click("Attendance sheets")
  check_attendance(tab, exam)
  tab.click("Question paper counts")
  expect tab.count(css(".sheet")) == exam.sittings.size
  for at, sitting in in_date_order(exam) {
    check_counts(tab, ".sheet:nth-of-type({at + 1})", exam, sitting)
  }

  tab.click("Notice board")
  check_notice(tab, exam, lists)
}

test "every sheet, and the export, agrees with the seating" (seed: u32) {
  set_time_limit(120s)
  check_sheets(made_up_week(seed))
}

test "the example school's sheets agree with its seating, when two rooms have their own spares" {
  var exam = example()
  for (at, spares) in [(0, 0), (3, 7)] {
    var room = exam.rooms[at]
    room.spares = spares
    exam.put_room(room)
  }

  check_sheets(exam)
}
