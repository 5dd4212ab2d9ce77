// A window of 16 by 16 hexes, whose cells are numbered by one byte: the row and then the column.
import ./hex { Hex }

pub const width = 16
pub const area = width * width
pub const offsets = [1, width, width - 1, -1, -width, 1 - width]

// The cells along each edge stay empty, so the whole rim is in the window.
pub const widest_span = width - 2

pub type InnerCell = Int where width + 1 <= it < area - width - 1
pub type SmallCell = Int where 0 <= it < area

// Says whether a cell is clear of the window's edges, and so may be occupied.
pub spec fn is_inner(cell: Int) -> Bool {
  width < cell < area - width and 1 <= cell % width <= widest_span
}

// This leaves room for each of the window's hexes and their neighbors, so no sum needs a guard.
type Coordinate = Int where Int.min_value() + 1024 <= it <= Int.max_value() - 1024

pub type SmallWindow { q: Coordinate = 0, r: Coordinate = 0 }

// Returns a window that's centered on the hexes from low to high, if they fit.
pub fn SmallWindow.around(low: Hex, high: Hex) -> SmallWindow? {
  columns = high.q - low.q + 1
  rows = high.r - low.r + 1
  if columns > widest_span or rows > widest_span { return none }
  SmallWindow { q: low.q - (width - columns) / 2, r: low.r - (width - rows) / 2 }
}

pub fn SmallWindow.new() -> SmallWindow { SmallWindow {} }

// Returns none for a hex outside the window, however far away it is. A distance that's too large
// for an Int wraps, but never into the window, since that doesn't reach the ends of the numbers.
pub inline fn SmallWindow.cell_of(self, hex: Hex) -> SmallCell? {
  column = hex.q -% @q
  row = hex.r -% @r
  if 0 <= column < width and 0 <= row < width { row * width + column } else { none }
}

// Like cell_of, but returns none for the edges too.
pub inline fn SmallWindow.inner_cell_of(self, hex: Hex) -> InnerCell? {
  claim if result is some(cell) { is_inner(cell) and @cell_of(hex) == cell }
  claim if @cell_of(hex) is some(cell) and is_inner(cell) { result == cell }

  column = hex.q -% @q
  row = hex.r -% @r
  if 1 <= column <= widest_span and 1 <= row <= widest_span { row * width + column } else { none }
}

pub inline fn SmallWindow.hex_of(self, cell: SmallCell) -> Hex {
  Hex(@q + (cell & (width - 1)), @r + (cell >> 4))
}

pub inline fn SmallWindow.hex_at(self, column: u8, row: u8) -> Hex { Hex(@q + column, @r + row) }
