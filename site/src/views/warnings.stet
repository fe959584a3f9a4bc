// What needs the teacher's attention before the lists are printed.
import ../rules/rolls { as_ranges }
import ../rules/room { clashes }
import ../rules/seating { Placement }
import ../state/screen
import ../state/store

pub view Warnings() {
  <Unseated/>
  <Clashes/>
  <Upstairs/>
  <FarFromDoor/>
}

view Unseated() {
  live unseated = store.seating.unseated
  live with_needs = @unseated.filter(student => student.needs_access).map(student => student.roll)

  if @unseated.is_empty() { return }
  <section class="unseated" aria-label="Unseated">
    <h3>"{@unseated.size} unseated"</h3>
    <ul>
      for _, class in store.exam.classes key class.id {
        rolls = @unseated.filter(student => student.class == class.id).map(student => student.roll)
        if rolls.is_empty() { continue }
        <li><b>"{class.code}: "</b>{as_ranges(rolls)}</li>
      }
    </ul>
    if not @with_needs.is_empty() {
      <p class="needs">
        <b>"With access needs: {as_ranges(@with_needs)}."</b>
        if store.exam.is_locked {
          " Move can give them the seat of a classmate without such needs."
        }
      </p>
    }
  </section>
}

view Clashes() {
  live counts = store.exam.rooms.map(room => clashes(room.seats(), store.seating.spacing).size)

  if @counts.sum() == 0 { return }
  <section class="clashes" aria-label="Clashes">
    <h3>{@counts.sum().with_noun("clash", "clashes")}</h3>
    <p>
      "Neighbors are painted with one class, or with two that share a paper. In each pair, at least one seat stays empty."
    </p>
    <ul>
      for at, room in store.exam.rooms key room.id {
        if @counts[at] == 0 { continue }
        <li>
          <button class="link" on.click={screen.open_room(room.id)}>{room.name}</button>
          ": {@counts[at].with_noun("pair", "pairs")}"
        </li>
      }
    </ul>
  </section>
}

view Upstairs() {
  live upstairs = store.seating.upstairs_with_needs()

  if @upstairs.is_empty() { return }
  <section class="upstairs" aria-label="Access needs, upstairs">
    <h3>"{@upstairs.size} with access needs, upstairs"</h3>
    <p>
      if store.exam.is_locked {
        "The seating is locked, so use Move to bring them downstairs."
      } else {
        "Each needs a seat downstairs that's painted with their class."
      }
    </p>
    <Whereabouts placed={@upstairs} verb="is upstairs, in"/>
  </section>
}

view FarFromDoor() {
  live far = store.seating.far_from_door()

  if @far.is_empty() { return }
  <section class="far" aria-label="Access needs">
    <h3>"{@far.size} with access needs, not near a door"</h3>
    <p>"Each needs a seat that's marked as near the door, and painted with their class."</p>
    <Whereabouts placed={@far} verb="is in"/>
  </section>
}

view Whereabouts(placed: [Placement], verb: Str) {
  <ul>
    for p in placed key p.student.roll {
      <li>
        <button class="link" on.click={screen.open_room(p.seat.place.room)}>
          {p.student.roll}
        </button>
        " {verb} {store.exam.room_name(p.seat.place)}, {p.seat.place.label()}"
      </li>
    }
  </ul>
}
