// What the page promises a school, for every exam. These follow from the claims in the other files,
// but are worded without the helpers that the filling uses, so a slip in one of those would show.
import ./chart { chart }
import ./class_list { read_class_list }
import ./enrolling { with_enrolled }
import ./exam { Exam }
import ./place { ClassId }
import ./register { register }
import ./room { Marks, Room }
import ./room_lists { groups, rooms_in_use }
import ./seating { Placement }
import ./student { Student }

// The form reads the list in this way, and only enrolls it if there's no problem.
pub proof fn everyone_on_an_accepted_list_is_enrolled(
  exam: Exam,
  class: ClassId,
  text: Text,
  prefix: Text,
) {
  require exam.classes.has(class)
  claim if read_class_list(text, prefix, exam.students) returns list and list.problems.is_empty() {
    every entry in list.entries {
      with_enrolled(exam, class, list.entries).students.get(entry.roll) is some(student)
        and student.class == class
        and student.needs_access == entry.needs_access
    }
  }
}

// A roll number that's enrolled has one seat or is on the unseated list once, and never both. One
// that isn't enrolled has neither.
pub proof fn everyone_is_seated_once_or_listed(exam: Exam, roll: Text) {
  claim exam.seating().placed.count(p => p.student.roll == roll)
      + exam.seating().unseated.count(student => student.roll == roll)
    == if exam.students.has(roll) { 1 } else { 0 }

  prove exam.seating().everyone().count(student => student.roll == roll)
    == exam.students.values().count(student => student.roll == roll)
  prove exam.students.values().all_distinct(student => student.roll)

  counted_once(exam.students.values(), roll)
}

proof fn counted_once(students: [Student], roll: Text) {
  require students.all_distinct(student => student.roll)
  claim students.count(student => student.roll == roll)
    == if students.any(student => student.roll == roll) { 1 } else { 0 }

  if students.size > 0 { counted_once(students[..students.size - 1], roll) }
}

pub proof fn every_seat_works_and_has_the_right_class(exam: Exam, p: Placement) {
  require exam.seating().placed.has(p)
  claim exam.students.get(p.student.roll) == p.student
  claim any room in exam.rooms {
    room.id == p.seat.place.room
      and room.grid.get(p.seat.place.row)?.get(p.seat.place.column) is some(marks)
      and marks.class == p.student.class
      and not marks.is_broken
      and p.seat.is_upstairs == room.is_upstairs
      and p.seat.is_near_door == (marks.is_near_door and not room.is_upstairs)
  }
}

// `nobody_can_copy` lets an aisle separate two students, so their benches have to be the real ones.
pub proof fn benches_are_as_the_room_has_them(exam: Exam, p: Placement) {
  require exam.seating().placed.has(p)
  claim any room in exam.rooms {
    room.id == p.seat.place.room
      and p.seat.place.bench == p.seat.place.column / room.layout.bench_size
  }
}

pub proof fn nobody_shares_a_seat(exam: Exam, i: Size, j: Size) {
  require i < j < exam.seating().placed.size
  claim not are_apart_by(exam.seating().placed[i], exam.seating().placed[j], down: 0, across: 0)
}

pub proof fn nobody_can_copy(exam: Exam, a: Placement, b: Placement) {
  require exam.seating().placed.has(a) and exam.seating().placed.has(b)
  require exam.keeps_apart(a.student.class, b.student.class)
  require exam.rule.crosses_aisles or a.seat.place.bench == b.seat.place.bench
  claim not are_apart_by(a, b, down: 0, across: 1)
  claim exam.rule.reach == :sideways or not are_apart_by(a, b, down: 1, across: 0)
  claim exam.rule.reach != :all_round or not are_apart_by(a, b, down: 1, across: 1)
}

// A student is left out only if each seat for their class is taken, or is next to someone
// whom that class is kept apart from.
pub proof fn nobody_is_left_out_needlessly(exam: Exam) {
  claim every student in exam.seating().unseated {
    every seat in exam.seats() {
      seat.class != student.class or any p in exam.seating().placed {
        p.seat.place == seat.place
          or (exam.keeps_apart(p.student.class, seat.class)
            and exam.rule.are_neighbors(p.seat.place, seat.place))
      }
    }
  }
}

// Until the seating is locked, this has no exceptions. After that, it holds among the students who
// have no locked seat, such as those whom a change has just enrolled.
pub proof fn access_needs_come_first(exam: Exam, needy: Student, other: Placement) {
  require exam.students.get(needy.roll) == needy and exam.seating().placed.has(other)
  require needy.needs_access and not other.student.needs_access
  require needy.class == other.student.class
  require not exam.is_locked or (needy.locked_seat is none and other.student.locked_seat is none)
  claim any p in exam.seating().placed {
    p.student == needy and (p.seat.is_near_door or not other.seat.is_near_door)
  }

  every_seat_works_and_has_the_right_class(exam, other)
  prove exam.seating().everyone().has(needy)
}

// If a student without access needs sits downstairs, so does each classmate who has them. The only
// exception is where one of the two is locked to the seat that they have.
pub proof fn downstairs_goes_to_access_needs_first(exam: Exam, needy: Student, other: Placement) {
  require exam.students.get(needy.roll) == needy and exam.seating().placed.has(other)
  require needy.needs_access and not other.student.needs_access
  require needy.class == other.student.class and not sits_upstairs(exam, other)
  require not is_locked_there(exam, other)
  claim any p in exam.seating().placed {
    p.student == needy and (not sits_upstairs(exam, p) or is_locked_there(exam, p))
  }

  placements_match_the_exam(exam)
  prove exam.seating().everyone().has(needy)
}

// Nor is one sent upstairs while a seat for their class downstairs could have been used.
pub proof fn nobody_climbs_the_stairs_needlessly(exam: Exam, needy: Placement, room: Room) {
  require exam.seating().placed.has(needy) and needy.student.needs_access
  require sits_upstairs(exam, needy) and not is_locked_there(exam, needy)
  require exam.rooms.has(room) and not room.is_upstairs
  claim every seat in room.seats() {
    seat.class != needy.student.class or any p in exam.seating().placed {
      p.seat.place.is_same_seat(seat.place)
        or (exam.keeps_apart(p.student.class, seat.class)
          and exam.rule.are_neighbors(p.seat.place, seat.place))
    }
  }

  placements_match_the_exam(exam)
}

// Seats shows these two lists. Locked or not, each has just the students that it's about.
pub proof fn anyone_upstairs_with_access_needs_is_pointed_out(exam: Exam, p: Placement) {
  claim exam.seating().upstairs_with_needs().has(p)
    == (exam.seating().placed.has(p) and p.student.needs_access and sits_upstairs(exam, p))
  claim exam.seating().far_from_door().has(p)
    == (exam.seating().placed.has(p)
      and p.student.needs_access
      and not sits_upstairs(exam, p)
      and not p.seat.is_near_door)
}

proof fn placements_match_the_exam(exam: Exam) {
  claim every p in exam.seating().placed {
    exam.students.get(p.student.roll) == p.student and p.seat.is_upstairs == sits_upstairs(exam, p)
  }

  prove every p in exam.seating().placed {
    exam.students.get(p.student.roll) == p.student and p.seat.is_upstairs == sits_upstairs(exam, p)
  } by {
    every_seat_works_and_has_the_right_class(exam, p)
  }
}

spec fn sits_upstairs(exam: Exam, p: Placement) -> Bool {
  any room in exam.rooms { room.id == p.seat.place.room and room.is_upstairs }
}

spec fn is_locked_there(exam: Exam, p: Placement) -> Bool {
  exam.is_locked and p.student.is_locked_to(p.seat.place)
}

// The door list is printed from `groups`, and its map from `chart`.
pub proof fn everyone_seated_is_on_their_rooms_sheets(exam: Exam, room: Room, p: Placement) {
  require exam.seating().placed.has(p) and exam.rooms.has(room) and p.seat.place.room == room.id
  claim rooms_in_use(exam, exam.seating()).has(room)
  claim if chart(exam, exam.seating(), room) returns map {
    map[p.seat.place.row][p.seat.place.column].student == p.student
  }

  claim any group in groups(exam, exam.seating(), room) {
    group.class.id == p.student.class and group.placed.has(p)
  }

  every_seat_works_and_has_the_right_class(exam, p)
}

pub proof fn the_export_has_everyone_once(exam: Exam) {
  claim if register(exam, exam.seating()) returns lines {
    is_permutation(lines.map(line => line.roll), exam.students.keys())
  }

  permutation_map(exam.seating().everyone(), exam.students.values(), student => student.roll)
  prove exam.students.values().map(student => student.roll) == exam.students.keys()
}

// Whether two students are in one room, this many rows and columns apart.
pub spec fn are_apart_by(a: Placement, b: Placement, down: Int, across: Int) -> Bool {
  a.seat.place.room == b.seat.place.room
    and (a.seat.place.row - b.seat.place.row).abs() == down
    and (a.seat.place.column - b.seat.place.column).abs() == across
}
