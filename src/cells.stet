// Sets of the window's cells, with a bit for each.
import ./track { Offset, min_offset, reserved_cells, window_cells }

pub type Cells = u64

pub inline fn only(cell: Int) -> Cells {
  require 0 <= cell < window_cells

  u64(1) << cell
}

// The cells from low to high, including both, that are inside the window.
pub fn span(low: Int, high: Int) -> Cells {
  claim every cell in 0..64 { has(result, cell) == (low <= cell <= high) } by bits

  first = max(low, 0)
  last = min(high, window_cells - 1)
  if first > last { return 0 }

  (u64.max_value() <<% first) & (u64.max_value() >> (window_cells - 1 - last))
}

pub inline fn has(cells: Cells, cell: Int) -> Bool {
  0 <= cell < window_cells and (cells >> cell) & 1 == 1
}

// The cells that a carriage reserves in each of its lanes.
pub inline fn footprint(offset: Offset) -> Cells {
  claim every cell in 0..64 {
    has(result, cell) == (offset - reserved_cells < cell <= offset)
  } by bits

  ((u64(1) << reserved_cells) - 1) << (offset - min_offset)
}

// The offsets at which a carriage would cover none of the cells that are taken. A taken cell rules
// out its own offset and the next ten, and the shifts spread it over 2, 4, 8 and then 11 bits.
pub inline fn clear_offsets(taken: Cells) -> Cells {
  claim every offset in 10..64 { has(result, offset) == (taken & footprint(offset) == 0) } by bits
  claim every cell in 0..10 { not has(result, cell) } by bits

  var blocked = taken
  blocked |= blocked <<% 1
  blocked |= blocked <<% 2
  blocked |= blocked <<% 4
  blocked |= blocked <<% 3
  ~blocked & (u64.max_value() <<% min_offset)
}
