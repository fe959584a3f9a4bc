// Works out good ways to paint the blank seats. It only proposes, and auto_paint has the last word.
//
// The blank seats are divided into lanes, like the black and the white squares of a chessboard, so
// that no two seats of one lane are neighbors. The lanes are laid end to end through all the rooms,
// and the classes are poured along them, largest first. So most rooms get just two classes, and
// each class's roll numbers run on from one room to the next. Classes that share a paper are poured
// one after another, so that they tend to fall in one lane, or in different rooms.
//
// On three-seat benches one lane is longer than the other, and two classes can't always share them
// out. So if two classes don't fit, each room is also tried as one chessboard, either way round.
import ./clear_seats { paint_if_clear, would_clash }
import ./place { NeighborRule, ClassId, Row }
import ./room { Marks, Room }
import ./spacing { Spacing }

// How many more seats a class needs, and how many of them should be near a door, and downstairs.
// A figure below zero means that it has been given more than that.
pub data Need { class: ClassId, seats: Int, near_door: Int, downstairs: Int }

// A working seat that has no paint. `room` is a position in the list of rooms.
data Blank {
  room: Size,
  row: Row,
  column: Size,
  lane: Int,
  is_upstairs: Bool,
  is_near_door: Bool,
  steps_from_door: Int,
}

// `route` has the rooms' positions, in the order that the lanes go through them.
data Plan {
  rooms: List<Room>,
  needs: List<Need>,
  spacing: Spacing,
  route: List<Size>,
  is_checkered: Bool = false,
}

// The usual way to paint the rooms, and then any others that may do better where it falls short.
pub fn propose(rooms: [Room], needs: [Need], spacing: Spacing) -> List<List<Room>> {
  route: List<Size> = List.filled_by(rooms.size, at => at)
  start = Plan { rooms, needs: needs.sorted_by(need => -need.seats), spacing, route }.reordered()
  usual = start.carried_out()
  var proposals: List<List<Room>> = [usual.rooms]
  if start.rerouted(usual) is some(other) { proposals.push(other.carried_out().rooms) }

  short = start.needs.filter(need => need.seats > 0)
  if short.size <= 2 and usual.shortfall() > 0 {
    proposals.push(Plan { ..start, needs: short, is_checkered: true }.carried_out().rooms)
  }

  proposals
}

// Pours the classes, with seats set aside for those who have access needs.
fn Plan.carried_out(self) -> Plan {
  plain = @in_fewest_rooms()
  if plain.needs.all(need => need.near_door <= 0) { return plain }

  blanks = @blanks()
  doors = blanks.filter(blank => blank.is_near_door)
  considerate = @with_seats_aside(doors, plain, need => need.near_door)
    .with_seats_aside(downstairs_by_door(blanks), plain, need => need.downstairs)
    .in_fewest_rooms()
    .traded_downstairs(blanks)
  fallback = plain.traded_downstairs(blanks)
  if cost(considerate.needs) <= cost(fallback.needs) { considerate } else { fallback }
}

// A class can't trade its way into a room that's full of one that it's kept apart from. So if
// `draft` leaves a class wanting seats downstairs, those rooms move to where that class was poured.
fn Plan.rerouted(self, draft: Plan) -> Plan? {
  wanting = draft.needs.filter(need => need.downstairs > 0)
  found = try @blanks().first_where(
    blank => blank.is_upstairs and wanting.any(need => need.class == draft.class_at(blank))
  )

  upstairs = @route.filter(at => @rooms[at].is_upstairs)
  downstairs = @route.filter(at => not @rooms[at].is_upstairs)
  before = min(found.room, upstairs.size)
  route = upstairs[..before] + downstairs + upstairs[before..]
  if route == @route { none } else { Plan { ..self, route } }
}

// A seat near the door isn't worth leaving someone else upstairs who has access needs, and neither
// is worth leaving someone with no seat at all.
fn cost(needs: [Need]) -> (Int, Int) {
  (needs.sum(need => max(need.seats, 0)), needs.sum(need => max(need.downstairs, 0)))
}

fn Plan.shortfall(self) -> Int { cost(@needs).0 }

// Looks for an order of pouring that suits the shared papers. While anyone is left out, it tries
// each class in each other position, and keeps any order that seats more.
fn Plan.reordered(take self) -> Plan {
  if @spacing.groups.is_empty() { return self }
  @needs = sharers_together(@needs, @spacing)

  blanks = @blanks()
  unavoidable = max(@shortfall() - blanks.size, 0)
  var least = @best_pour(blanks).shortfall()
  loop {
    had = least
    for from in 0..@needs.size {
      for to in 0..@needs.size {
        if least == unavoidable { return self }
        if to == from { continue }
        var other = copy self
        need = other.needs.remove(from)
        other.needs.insert(to, need)
        shortfall = other.best_pour(blanks).shortfall()
        if shortfall < least { (self, least) = (other, shortfall) }
      }
    }

    if least == had { return self }
  }
}

// Gathers the classes that shared papers link, however indirectly, and puts the largest lot first.
fn sharers_together(needs: [Need], spacing: Spacing) -> List<Need> {
  var lots = List<List<Need>>()
  for need in needs.filter(need => need.seats > 0) {
    linked = lots.filter(lot => lot.any(other => spacing.keeps_apart(need.class, other.class)))
    lots.retain(lot => not linked.has(lot))
    lots.push(linked.flat_map(lot => lot) + [need])
  }

  lots.sorted_by(lot => -lot.sum(need => need.seats)).flat_map(lot => lot)
}

// Begins with just as many seats as there are students, and adds a room at a time until they fit.
fn Plan.in_fewest_rooms(self) -> Plan {
  blanks = @blanks()
  var used = min(@shortfall(), blanks.size)
  loop {
    plan = if @is_checkered { @checkered(blanks[..used]) } else { @best_pour(blanks[..used]) }
    if plan.shortfall() == 0 or used == blanks.size { return plan }
    room = blanks[used].room
    used += blanks[used..].count(blank => blank.room == room)
  }
}

// Paint that's already there may suit the lanes better if they're taken in the other order.
fn Plan.best_pour(self, blanks: [Blank]) -> Plan {
  forward = @poured(blanks.sorted_by(blank => blank.lane))
  if forward.shortfall() == 0 { return forward }
  backward = @poured(blanks.sorted_by(blank => -blank.lane))
  if backward.shortfall() < forward.shortfall() { backward } else { forward }
}

fn Plan.poured(take self, blanks: [Blank]) -> Plan {
  for blank in blanks {
    for turn in 0..@needs.size {
      if @needs[turn].seats > 0 and @paint(blank, turn) { break }
    }
  }

  self
}

// Checkers each room with the two classes, and pours anyone who's left into any gaps.
fn Plan.checkered(take self, blanks: [Blank]) -> Plan {
  firsts = @best_firsts(blanks)
  for blank in blanks {
    turn = @checker_turn(blank, firsts[blank.room]) else continue
    if @needs[turn].seats > 0 { _ = @paint(blank, turn) }
  }

  @poured(blanks)
}

// Whose seat this is, if the need at `first` has its room's corner.
fn Plan.checker_turn(self, blank: Blank, first: Size) -> Size? {
  turn = (blank.row + blank.column + first) % 2
  if @suits(blank, (try @needs.get(turn)).class) { turn } else { none }
}

// Which need should have each room's corner. This weighs every choice, but a room at a time, and
// keeps just one of the choices that leave the same needs.
fn Plan.best_firsts(self, blanks: [Blank]) -> List<Size> {
  var choices = Map<List<Need>, List<Size>>()
  choices[@needs] = []
  for room in 0..@rooms.size {
    own = blanks.filter(blank => blank.room == room)
    var longer = Map<List<Need>, List<Size>>()
    for first in 0..2 {
      counts = [0, 1].map(turn => own.count(blank => @checker_turn(blank, first) == turn))
      for needs, firsts in choices {
        left = List.filled_by(needs.size, turn => needs[turn].less(counts[turn], @rooms[room]))
        if not longer.has(left) { longer[left] = firsts + [first] }
      }
    }

    choices = longer
  }

  choices[choices.keys().min_by(needs => cost(needs)) else panic("there's always a choice")]
}

// What's still needed, once the class has had the use of so many of this room's seats.
fn Need.less(self, count: Int, room: Room) -> Need {
  downstairs = if room.is_upstairs { @downstairs } else { max(@downstairs - count, 0) }
  Need { ..self, seats: max(@seats - count, 0), downstairs }
}

// Sets aside as many of these seats as each class wants, beginning with those that `draft` gave to
// the same class.
fn Plan.with_seats_aside(take self, blanks: [Blank], draft: Plan, wanted: fn(Need) -> Int) -> Plan {
  for must_match in [true, false] {
    for blank in blanks {
      drafted = draft.class_at(blank)
      for turn in 0..@needs.size {
        is_suited = not must_match or drafted == @needs[turn].class
        if is_suited and wanted(@needs[turn]) > 0 and @paint(blank, turn) { break }
      }
    }
  }

  self
}

fn downstairs_by_door(blanks: [Blank]) -> List<Blank> {
  blanks
    .filter(blank => not blank.is_upstairs)
    .sorted_by(blank => (not blank.is_near_door, blank.steps_from_door))
}

// Seats that are set aside can break the lanes, which a full hall has no room for. So a class that
// still wants seats downstairs trades its own upstairs for them, which leaves nobody else out.
fn Plan.traded_downstairs(take self, blanks: [Blank]) -> Plan {
  downstairs = downstairs_by_door(blanks)
  for turn in 0..@needs.size {
    class = @needs[turn].class
    var own = blanks.filter(blank => blank.is_upstairs and @class_at(blank) == class)
    for low in downstairs {
      if @needs[turn].downstairs <= 0 { break }
      if not @can_spare(low) or not @suits(low, class) { continue }
      other = @class_at(low)
      high = own.remove(own.find_last_where(blank => @suits(blank, other)) else continue)
      @set_class(low, class)
      @set_class(high, other)
    }
  }

  self
}

// Whether a seat downstairs is unpainted, or its class has enough such seats without it.
fn Plan.can_spare(self, blank: Blank) -> Bool {
  need = @needs.first_where(need => need.class == @class_at(blank)) else return true
  need.downstairs < 0 and (need.near_door < 0 or not blank.is_near_door)
}

// Whether the seat could have this paint in place of its own.
fn Plan.suits(self, blank: Blank, paint: ClassId?) -> Bool {
  class = paint else return true
  not would_clash(@rooms[blank.room], blank.row, blank.column, class, @spacing)
}

fn Plan.class_at(self, blank: Blank) -> ClassId? {
  @rooms[blank.room].grid[blank.row][blank.column].class
}

fn Plan.set_class(edit self, blank: Blank, class: ClassId?) {
  marks = copy @rooms[blank.room].grid[blank.row][blank.column]
  @rooms[blank.room].mark(blank.row, blank.column, Marks { ..marks, class })
  for edit need in @needs {
    if need.class == marks.class { need.change_by(1, blank) }
    if need.class == class { need.change_by(-1, blank) }
  }
}

fn Need.change_by(edit self, count: Int, like: Blank) {
  @seats += count
  if like.is_near_door { @near_door += count }
  if not like.is_upstairs { @downstairs += count }
}

// Gives a seat to the class whose need is at `turn`, unless that would make a clash.
fn Plan.paint(edit self, blank: Blank, turn: Size) -> Bool {
  class = @needs[turn].class
  if not paint_if_clear(edit @rooms[blank.room], blank.row, blank.column, class, @spacing) {
    return false
  }

  @needs[turn].change_by(-1, blank)
  true
}

fn Plan.blanks(self) -> List<Blank> {
  var blanks = List<Blank>()
  for at in @route {
    room = @rooms[at]
    for column in 0..room.layout.columns() {
      for row in 0..room.layout.rows {
        marks = room.grid[row][column]
        if marks.is_broken or marks.class is not none { continue }
        lane = lane_of(room, row, column, @spacing.rule)
        blanks.push(Blank {
          room: at,
          row,
          column,
          lane,
          is_upstairs: room.is_upstairs,
          is_near_door: room.counts_as_near_door(marks),
          steps_from_door: room.layout.steps_from_door(row, column),
        })
      }
    }
  }

  blanks
}

fn lane_of(room: Room, row: Size, column: Size, rule: NeighborRule) -> Int {
  across = if rule.crosses_aisles { column } else { column % room.layout.bench_size }
  match rule.reach {
    :sideways => across % 2
    :cross => (across + row) % 2
    :all_round => across % 2 + 2 * (row % 2)
  }
}
