// A painting that's being worked out: the rooms so far, and what each class still needs.
import ../clear_seats { paint_if_clear, would_clash }
import ../place { NeighborRule, ClassId, Row }
import ../room { Marks, Room }
import ../spacing { Spacing }

// How many more seats a class needs, and how many of them should be near a door, and downstairs.
// A figure below zero means that it has been given more than that.
pub data Need { class: ClassId, seats: Int, near_door: Int, downstairs: Int }

// What's needed once the class has `count` more seats of this kind, or fewer if that's negative.
pub fn Need.less(self, count: Int, is_upstairs: Bool, is_near_door: Bool) -> Need {
  Need {
    class: @class,
    seats: @seats - count,
    near_door: if is_near_door { @near_door - count } else { @near_door },
    downstairs: if is_upstairs { @downstairs } else { @downstairs - count },
  }
}

pub fn Need.without_surplus(self) -> Need {
  Need {
    class: @class,
    seats: max(@seats, 0),
    near_door: max(@near_door, 0),
    downstairs: max(@downstairs, 0),
  }
}

// A seat near the door isn't worth leaving someone else upstairs who has access needs, and neither
// is worth leaving someone with no seat at all.
//
// These are the aims of `merit` in auto_paint.stet, but that has to seat every student, which is
// too slow for each step of a search. This only counts paint, so it misses what clashes do.
pub fn cost(needs: [Need]) -> (Int, Int) {
  (needs.sum(need => max(need.seats, 0)), needs.sum(need => max(need.downstairs, 0)))
}

// A working seat that has no paint. `room` is a position in the list of rooms. No two seats of one
// `lane` are neighbors, as with the black or the white squares of a chessboard.
pub data Blank {
  room: Size,
  row: Row,
  column: Size,
  lane: Int,
  is_upstairs: Bool,
  is_near_door: Bool,
  steps_from_door: Int,
}

// The classes take their turns in the order of `needs`. `route` has the rooms' positions, in the
// order that they're painted.
pub data Plan { rooms: List<Room>, needs: List<Need>, spacing: Spacing, route: List<Size> }

// The largest need comes first, and the rooms are taken as they're listed.
pub fn Plan.new(rooms: [Room], needs: [Need], spacing: Spacing) -> Plan {
  route: List<Size> = List.filled_by(rooms.size, at => at)
  Plan { rooms, needs: needs.sorted_by(need => -need.seats), spacing, route }
}

// How many students have no seat painted for them.
pub fn Plan.shortfall(self) -> Int { cost(@needs).0 }

pub fn Plan.class_at(self, blank: Blank) -> ClassId? {
  @rooms[blank.room].grid[blank.row][blank.column].class
}

// Whether the seat could have this paint in place of its own.
pub fn Plan.suits(self, blank: Blank, paint: ClassId?) -> Bool {
  class = paint else return true
  not would_clash(@rooms[blank.room], blank.row, blank.column, class, @spacing)
}

// Gives a seat to the class whose need is at `turn`, unless it's taken or that would make a clash.
pub fn Plan.paint(edit self, blank: Blank, turn: Size) -> Bool {
  class = @needs[turn].class
  if not paint_if_clear(edit @rooms[blank.room], blank.row, blank.column, class, @spacing) {
    return false
  }

  @needs[turn] = @needs[turn].less(1, blank.is_upstairs, blank.is_near_door)
  true
}

// Replaces whatever paint the seat has been given, without looking for a clash.
pub fn Plan.set_class(edit self, blank: Blank, class: ClassId?) {
  marks = copy @rooms[blank.room].grid[blank.row][blank.column]
  @rooms[blank.room].mark(blank.row, blank.column, Marks { ..marks, class })
  for edit need in @needs {
    if need.class == marks.class { need = need.less(-1, blank.is_upstairs, blank.is_near_door) }
    if need.class == class { need = need.less(1, blank.is_upstairs, blank.is_near_door) }
  }
}

// The seats that are still blank, along the route and down each column.
pub fn Plan.blanks(self) -> List<Blank> {
  var blanks = List<Blank>()
  for at in @route {
    room = @rooms[at]
    for column in 0..room.layout.columns() {
      for row in 0..room.layout.rows {
        marks = room.grid[row][column]
        if marks.is_broken or marks.class is not none { continue }
        lane = lane_of(room, row, column, @spacing.rule)
        blanks.push(Blank {
          room: at,
          row,
          column,
          lane,
          is_upstairs: room.is_upstairs,
          is_near_door: room.counts_as_near_door(marks),
          steps_from_door: room.layout.steps_from_door(row, column),
        })
      }
    }
  }

  blanks
}

fn lane_of(room: Room, row: Size, column: Size, rule: NeighborRule) -> Int {
  across = if rule.crosses_aisles { column } else { column % room.layout.bench_size }
  match rule.reach {
    :sideways => across % 2
    :cross => (across + row) % 2
    :all_round => across % 2 + 2 * (row % 2)
  }
}
