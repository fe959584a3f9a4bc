// Which seat a pointer or an arrow key is aimed at.
import ../rules/brush { Cell }
import ../rules/room { Layout }

// How many pixels floor.css puts between the edge of a bench's share of a row and its seats'
// shares.
const bench_inset = 9.0

table arrow(key: Str) -> (Int, Int)? {
  "ArrowUp"    => (-1, 0)
  "ArrowDown"  => (1, 0)
  "ArrowLeft"  => (0, -1)
  "ArrowRight" => (0, 1)
  else         => none
}

pub fn cell_after(key: Str, from: Cell, layout: Layout) -> Cell? {
  (down, across) = try arrow(key)
  nearest_cell(layout, from.row + down, from.column + across)
}

pub fn nearest_cell(layout: Layout, row: Int, column: Int) -> Cell {
  Cell { row: row.clamp(0, layout.rows - 1), column: column.clamp(0, layout.columns() - 1) }
}

// `event` is one that the block of benches has heard. Outside that, this gives the nearest seat.
pub fn cell_under(event: PointerEvent, layout: Layout) -> Cell {
  bench = share_at(event.x, event.width, layout.benches)
  bench_width = event.width / F64(layout.benches)
  along = event.x - F64(bench) * bench_width - bench_inset
  seat = share_at(along, bench_width - 2.0 * bench_inset, layout.bench_size)
  Cell {
    row: share_at(event.y, event.height, layout.rows),
    column: bench * layout.bench_size + seat,
  }
}

pub fn is_inside(event: PointerEvent) -> Bool {
  0.0 <= event.x <= event.width and 0.0 <= event.y <= event.height
}

// Which of `count` equal shares of a length a position is in, or is nearest to.
fn share_at(position: F64, length: F64, count: Size) -> Size {
  (position / length * F64(count)).floor().to_int_clamped(0, count - 1)
}
