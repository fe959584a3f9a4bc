// Which seat a pointer or an arrow key is aimed at.
import page { Rect }
import ../rules/brush { Cell }
import ../rules/room { Layout }

// How many pixels floor.css puts between the edge of a bench's share of a row and its seats'
// shares.
const bench_inset = 9.0

// How many pixels a pointer may slip during a click.
const slip = 4.0

table arrow(key: Str) -> (Int, Int)? {
  "ArrowUp"    => (-1, 0)
  "ArrowDown"  => (1, 0)
  "ArrowLeft"  => (0, -1)
  "ArrowRight" => (0, 1)
  else         => none
}

pub fn cell_after(key: Str, from: Cell, layout: Layout) -> Cell? {
  (down, across) = try arrow(key)
  nearest_cell(layout, from.row + down, from.column + across)
}

pub fn nearest_cell(layout: Layout, row: Int, column: Int) -> Cell {
  Cell { row: row.clamp(0, layout.rows - 1), column: column.clamp(0, layout.columns() - 1) }
}

// One press of a pointer, from when it goes down on a seat until it's lifted. A seat's marks hang
// over its neighbor, which `cell_under` doesn't know. So the pointer is still on that seat while
// it's in one of `click_rects`: round the point where it went down, or on a mark.
pub type Press { pub readonly pointer: Int, cell: Cell, click_rects: List<Rect> }

pub fn Press.new(cell: Cell, event: PointerEvent, marks: [Rect]) -> Press {
  (x, y) = (event.client_x - slip, event.client_y - slip)
  around = Rect { x, y, width: 2.0 * slip, height: 2.0 * slip }
  Press { pointer: event.id, cell, click_rects: marks + [around] }
}

// Once the wheel has turned, the seat may no longer be where it was pressed.
pub fn Press.become_drag(edit self) { @click_rects = [] }

// Outside the block of benches, `cell` is the nearest seat.
pub data Aim { cell: Cell, is_outside: Bool }

// `event` is one that the block of benches has heard.
pub fn Press.aim(self, event: PointerEvent, layout: Layout) -> Aim {
  is_click = @click_rects.any(rect => {
    0.0 <= event.client_x - rect.x <= rect.width and 0.0 <= event.client_y - rect.y <= rect.height
  })

  if is_click { return Aim { cell: @cell, is_outside: false } }
  Aim { cell: cell_under(event, layout), is_outside: not is_inside(event) }
}

fn cell_under(event: PointerEvent, layout: Layout) -> Cell {
  bench = share_at(event.x, event.width, layout.benches)
  bench_width = event.width / F64(layout.benches)
  along = event.x - F64(bench) * bench_width - bench_inset
  seat = share_at(along, bench_width - 2.0 * bench_inset, layout.bench_size)
  Cell {
    row: share_at(event.y, event.height, layout.rows),
    column: bench * layout.bench_size + seat,
  }
}

fn is_inside(event: PointerEvent) -> Bool {
  0.0 <= event.x <= event.width and 0.0 <= event.y <= event.height
}

// Which of `count` equal shares of a length a position is in, or is nearest to.
fn share_at(position: F64, length: F64, count: Size) -> Size {
  (position / length * F64(count)).floor().to_int_clamped(0, count - 1)
}
