// One seat on a bench, with its paint, its roll number and its marks.
import icons { Icon }
import page { Rect }
import ../rules/brush { Cell }
import ../rules/chart { Desk }
import ../state/moving
import ../state/store

pub view SeatButton(desk: Desk, is_upstairs: Bool, ...button) {
  <button
    id={seat_id(Cell { row: desk.place.row, column: desk.place.column })}
    class="plain seat"
    class.taken={desk.student is not none}
    class.in-stroke={store.stroke?.area.has(desk.place.row, desk.place.column) == true}
    class.held={desk.student is not none and desk.student?.roll == moving.held?.roll}
    class.broken={desk.marks.is_broken}
    class.clashing={desk.is_clashing}
    data-color={desk.class?.color}
    aria-label={desk.description(is_upstairs)}
    data-tip={if store.stroke is none { desk.description(is_upstairs) }}
    ...
  >
    if desk.marks.is_broken { <Icon name={icons.x}/> }
    if desk.student is some(student) {
      <b style.--letters={student.roll.size}>{student.roll}</b>
    }
    if desk.class is some(class) { <small>{class.code}</small> }
    if desk.marks.is_near_door {
      <i class="pin near-door" class.unused={is_upstairs}><Icon name={icons.door_open}/></i>
    }
    if desk.student?.needs_access == true {
      <i class="pin access"><Icon name={icons.accessibility}/></i>
    }
    if desk.is_clashing { <i class="pin clash">"!"</i> }
  </button>
}

// The id of a seat's button.
pub fn seat_id(cell: Cell) -> HtmlName { "seat-{cell.row}-{cell.column}" }

// Where a seat's marks are drawn in the window.
pub fn mark_rects(cell: Cell) -> List<Rect> {
  ["near-door", "access", "clash"].filter_map(mark => page.rect("#{seat_id(cell)} .{mark}"))
}

// What the marks on the seats mean.
pub view Key() {
  <ul class="key" aria-label="Key">
    <li><i class="pin near-door"><Icon name={icons.door_open}/></i>"Near the door"</li>
    <li><i class="pin access"><Icon name={icons.accessibility}/></i>"Access needs"</li>
    <li><i class="pin clash">"!"</i>"Same class or paper as a neighbor"</li>
    <li><i class="pin vacant"></i>"Painted, but empty"</li>
  </ul>
}
