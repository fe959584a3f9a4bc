// Fills painted seats with students.
import ./room { Seat, are_clashing }
import ./spacing { Spacing }
import ./student { Student }

pub data Placement { student: Student, seat: Seat }

pub fn Placement.is_locked(self) -> Bool { @student.is_locked_to(@seat.place) }

// Whether a student in one of these seats rules out a student in the other.
pub fn are_in_conflict(spacing: Spacing, a: Seat, b: Seat) -> Bool {
  a.place.is_same_seat(b.place) or are_clashing(spacing, a, b)
}

// `open` has the seats that could still be given to someone.
pub type Seating {
  pub readonly spacing: Spacing,
  pub readonly placed: List<Placement>,
  pub readonly unseated: List<Student>,
  pub readonly open: List<Seat>,
}
  // Everyone who has a seat has one that's painted with their own class.
  claim every p in @placed { p.seat.class == p.student.class }
  // No two students share a seat, and no two neighbors are of classes that are kept apart.
  claim every i, a in @placed {
    every j, b in @placed { i == j or not are_in_conflict(@spacing, a.seat, b.seat) }
  }
  claim every p in @placed {
    every seat in @open { not are_in_conflict(@spacing, p.seat, seat) }
  }
  // Nobody is left out while there's a seat that they could have.
  claim every student in @unseated {
    every seat in @open { seat.class != student.class }
  }

pub spec fn Seating.everyone(self) -> [Student] { @placed.map(p => p.student) + @unseated }

// These two are pointed out to the teacher, and nobody is on both.
pub fn Seating.upstairs_with_needs(self) -> List<Placement> {
  @placed.filter(p => p.student.needs_access and p.seat.is_upstairs)
}

pub fn Seating.far_from_door(self) -> List<Placement> {
  @placed.filter(p => p.student.needs_access and not p.seat.is_upstairs and not p.seat.is_near_door)
}

// Whether the seating uses only these seats, and closes one only because of someone who's seated.
pub spec fn Seating.accounts_for(self, seats: [Seat]) -> Bool {
  (every p in @placed { seats.has(p.seat) })
    and (every seat in @open { seats.has(seat) })
    and every seat in seats {
      @open.has(seat) or any p in @placed { are_in_conflict(@spacing, p.seat, seat) }
    }
}

// Apart from locked seats, nobody has a seat that a student with access needs went without.
pub spec fn Seating.puts_access_first(self) -> Bool {
  every other in @placed {
    other.student.needs_access
      or other.is_locked()
      or ((every left_out in @unseated {
        not (left_out.needs_access and left_out.class == other.student.class)
      }) and every p in @placed { not p.went_without(other.seat) })
  }
}

// The student has access needs and isn't locked where they are, and this seat for their class is
// near the door or downstairs while their own isn't.
spec fn Placement.went_without(self, better: Seat) -> Bool {
  @student.needs_access
    and not @is_locked()
    and better.class == @student.class
    and ((better.is_near_door and not @seat.is_near_door)
      or (@seat.is_upstairs and not better.is_upstairs))
}

// Each of these students is in their locked seat, unless it isn't a seat for their class any more,
// or another student's locked seat rules it out. Access needs only give way to access needs.
pub spec fn Seating.honors_locks(self, students: [Student], seats: [Seat]) -> Bool {
  every student in students {
    every seat in seats {
      if student.is_locked_to(seat.place) and seat.class == student.class {
        any p in @placed {
          p.is_locked()
            and are_in_conflict(@spacing, p.seat, seat)
            and (p.student.needs_access or not student.needs_access)
        }
      }
    }
  }
}

// Students keep their locked seats if they can. Then those with access needs choose, and the rest
// take the first open seat for their class. Both lists are in the order that they're to be used.
pub fn fill(students: [Student], seats: [Seat], spacing: Spacing) -> Seating {
  claim result.spacing == spacing
  claim is_permutation(result.everyone(), students)
  claim result.accounts_for(seats)
  claim result.puts_access_first() and result.has_no_better_seat_to_spare()
  claim result.honors_locks(students, seats)

  var seating = Seating { spacing, placed: [], unseated: [], open: seats }
  waiting = seating.keep_locked_seats(students, seats)
  (with_needs, others) =
    (waiting.filter(s => s.needs_access), waiting.filter(s => not s.needs_access))
  spec kept = seating.everyone()

  for at, student in with_needs {
    invariant seating.spacing == spacing
      and seating.accounts_for(seats)
      and seating.has_no_better_seat_to_spare()
    invariant is_permutation(seating.everyone(), kept + with_needs[..at])
    invariant seating.honors_locks(students, seats)
    invariant every p in seating.placed { p.student.needs_access or p.is_locked() }

    seating.seat_within_easy_reach(student)
  }

  for at, student in others {
    invariant seating.spacing == spacing
      and seating.accounts_for(seats)
      and seating.has_no_better_seat_to_spare()
    invariant is_permutation(seating.everyone(), kept + with_needs + others[..at])
    invariant seating.honors_locks(students, seats)

    seating.seat_in_order(student)
  }

  seating
}

// No open seat is one that a student with access needs went without.
pub spec fn Seating.has_no_better_seat_to_spare(self) -> Bool {
  every p in @placed {
    every seat in @open { not p.went_without(seat) }
  }
}

// Returns the students who are still waiting for a seat. Two locked seats may have become
// neighbors, so those with access needs take theirs first.
fn Seating.keep_locked_seats(edit self, students: [Student], seats: [Seat]) -> List<Student> {
  proved require @placed.is_empty() and @unseated.is_empty() and @open == seats
  claim @spacing == old @spacing and @accounts_for(seats) and @unseated.is_empty()
  claim is_permutation(@everyone() + result, students)
  claim every p in @placed { p.is_locked() }
  claim @honors_locks(students, seats)

  var waiting = List<Student>()
  queue = access_needs_first(students)
  for at, student in queue {
    invariant @spacing == old @spacing and @accounts_for(seats) and @unseated.is_empty()
    invariant is_permutation(@everyone() + waiting, queue[..at])
    invariant every p in @placed { p.is_locked() and queue[..at].has(p.student) }
    invariant @honors_locks(queue[..at], seats)

    if @open_locked_seat(student) is some(seat) {
      @give(student, seat)
    } else {
      waiting.push(student)
    }
  }

  waiting
}

fn access_needs_first(students: [Student]) -> List<Student> {
  claim is_permutation(result, students)
  claim every at, student in result {
    not student.needs_access or every earlier in result[..at] { earlier.needs_access }
  }

  students.filter(s => s.needs_access) + students.filter(s => not s.needs_access)
}

fn Seating.open_locked_seat(self, student: Student) -> Seat? {
  place = try student.locked_seat
  @open.first_where(seat => seat.class == student.class and seat.place.is_same_seat(place))
}

fn Seating.seat_in_order(edit self, student: Student) {
  found = @open.first_where(seat => seat.class == student.class)
  if found is some(seat) { @give(student, seat) } else { @unseated.push(student) }
}

fn Seating.seat_within_easy_reach(edit self, student: Student) {
  found = easiest_to_reach(@open.filter(seat => seat.class == student.class))
  if found is some(seat) { @give(student, seat) } else { @unseated.push(student) }
}

// If no seat is near the door, the closest one downstairs has to do, or else the closest upstairs.
fn easiest_to_reach(seats: [Seat]) -> Seat? {
  claim if result is some(seat) { seats.has(seat) } else { seats.is_empty() }
  claim if result is some(seat) {
    every other in seats {
      (seat.is_near_door or not other.is_near_door) and (other.is_upstairs or not seat.is_upstairs)
    }
  }

  claim if result is some(seat) and not seat.is_near_door {
    every other in seats {
      other.is_upstairs != seat.is_upstairs or seat.steps_from_door <= other.steps_from_door
    }
  }

  // With no seat upstairs, it's the first that's near the door, or else the first of the closest.
  claim if seats.all(seat => not seat.is_upstairs) {
    result
      == if seats.any(seat => seat.is_near_door) {
        seats.first_where(seat => seat.is_near_door)
      } else {
        seats.min_by(seat => seat.steps_from_door)
      }
  }

  if seats.first_where(seat => seat.is_near_door) is some(seat) { return seat }
  downstairs = seats.filter(seat => not seat.is_upstairs)
  if downstairs.min_by(seat => seat.steps_from_door) is some(seat) { return seat }
  seats.min_by(seat => seat.steps_from_door)
}

fn Seating.give(edit self, student: Student, seat: Seat) {
  proved require @open.has(seat) and seat.class == student.class

  spacing = copy @spacing
  @open.retain(other => not are_in_conflict(spacing, seat, other))
  @placed.push(Placement { student, seat })
}
