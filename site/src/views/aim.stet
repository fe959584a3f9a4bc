// Which seat a pointer or an arrow key is aimed at.
import page { Rect }
import ../rules/brush { Cell }
import ../rules/room { Layout }

// How many pixels floor.css puts between the edge of a bench's share of a row and its seats'
// shares.
const bench_inset = 9.0

// How many pixels a pointer may slip during a click.
const slip = 4.0

table arrow(key: Str) -> (Int, Int)? {
  "ArrowUp"    => (-1, 0)
  "ArrowDown"  => (1, 0)
  "ArrowLeft"  => (0, -1)
  "ArrowRight" => (0, 1)
  else         => none
}

pub fn cell_after(key: Str, from: Cell, layout: Layout) -> Cell? {
  (down, across) = try arrow(key)
  nearest_cell(layout, from.row + down, from.column + across)
}

pub fn nearest_cell(layout: Layout, row: Int, column: Int) -> Cell {
  Cell { row: row.clamp(0, layout.rows - 1), column: column.clamp(0, layout.columns() - 1) }
}

// A seat's marks hang over its neighbor, which `cell_under` doesn't know. So a pointer that's
// pressed on a seat is on that seat while it's in one of `places`: where it went down, or a mark.
pub type Click { cell: Cell, places: List<Rect> }

pub fn Click.new(cell: Cell, press: PointerEvent, marks: [Rect]) -> Click {
  (x, y) = (press.client_x - slip, press.client_y - slip)
  Click { cell, places: marks + [Rect { x, y, width: 2.0 * slip, height: 2.0 * slip }] }
}

// This is none if the pointer has been dragged away.
pub fn Click.cell_at(self, event: PointerEvent) -> Cell? {
  is_there = @places.any(place => {
    0.0 <= event.client_x - place.x <= place.width
      and 0.0 <= event.client_y - place.y <= place.height
  })

  if is_there { @cell } else { none }
}

// `event` is one that the block of benches has heard. Outside that, this gives the nearest seat.
pub fn cell_under(event: PointerEvent, layout: Layout) -> Cell {
  bench = share_at(event.x, event.width, layout.benches)
  bench_width = event.width / F64(layout.benches)
  along = event.x - F64(bench) * bench_width - bench_inset
  seat = share_at(along, bench_width - 2.0 * bench_inset, layout.bench_size)
  Cell {
    row: share_at(event.y, event.height, layout.rows),
    column: bench * layout.bench_size + seat,
  }
}

pub fn is_inside(event: PointerEvent) -> Bool {
  0.0 <= event.x <= event.width and 0.0 <= event.y <= event.height
}

// Which of `count` equal shares of a length a position is in, or is nearest to.
fn share_at(position: F64, length: F64, count: Size) -> Size {
  (position / length * F64(count)).floor().to_int_clamped(0, count - 1)
}
