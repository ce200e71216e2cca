// Sets of the window's cells, with a bit for each.
import ./track { window_cells }

pub type Cells = u64

pub inline fn only(cell: Int) -> Cells {
  require 0 <= cell < window_cells

  u64(1) << cell
}

// The cells from low to high, including both, that are inside the window.
pub fn span(low: Int, high: Int) -> Cells {
  claim every cell in 0..64 { has(result, cell) == (low <= cell <= high) } by bits

  first = max(low, 0)
  last = min(high, window_cells - 1)
  if first > last { return 0 }

  (u64.max_value() <<% first) & (u64.max_value() >> (window_cells - 1 - last))
}

pub inline fn has(cells: Cells, cell: Int) -> Bool {
  0 <= cell < window_cells and (cells >> cell) & 1 == 1
}

// For each offset, the cells that are at most this far from it.
pub fn neighborhoods(distance: Int) -> [Cells; window_cells] {
  var table = [u64(0); window_cells]
  for offset in 0..window_cells { table[offset] = span(offset - distance, offset + distance) }
  table
}
