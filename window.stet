// The part of the endless table that's held in memory, and how its cells are numbered.
import ./hex { Hex }
import ./proofs/terrain { is_toward, offset }

// A moving tile strays one cell from the cluster and looks one cell further. So while this many
// cells along each edge are empty, no search has to test for the edge.
const margin = 2

// A new window leaves at least this much room to drift, beyond the margin on each side.
const least_slack = 4
const least_side = 32

// This leaves room for the hex of any cell, so finding one needs no guard.
const last_corner = Int.max_value() - (1 << 56)

// A hex's number in a window, counted along the rows.
pub type Cell = Size

// The width is a power of two, so that a cell splits into its row and column without a division.
type WidthBits = Int where 5 <= it <= 28
type Height = Int where least_side <= it <= 1 << 28

pub type Window {
  pub readonly corner: Hex = Hex { q: 0, r: 0 },
  width_bits: WidthBits = 5,
  height: Height = least_side,
} where corner.q <= last_corner and corner.r <= last_corner

// Returns a window that's centered on the hexes from low to high, with room to spare.
pub fn Window.around(low: Hex, high: Hex) -> Window {
  columns = high.q - low.q + 1
  rows = high.r - low.r + 1
  width_bits = u64(side_for(columns) - 1).bit_width()
  height = side_for(rows)
  corner = Hex(low.q - ((1 << width_bits) - columns) / 2, low.r - (height - rows) / 2)
  Window { corner, width_bits, height }
}

// The slack grows with the cluster, so that one that keeps growing is seldom copied.
fn side_for(span: Int) -> Int {
  max(least_side, span + 2 * (margin + least_slack + span / 16))
}

pub fn Window.width(self) -> Size { 1 << @width_bits }

pub fn Window.area(self) -> Size { @height << @width_bits }

// Returns none for a hex outside the window, however far away it is.
pub fn Window.cell_of(self, hex: Hex) -> Cell? {
  // This mustn't call hex_of, whose claim calls this function. Two claims that lead to each other
  // are proved here, but proofs that use them then fail in a program that adds the package.
  claim if result is some(cell) {
    cell < @area() and hex.q == @corner.q + @column_of(cell) and hex.r == @corner.r + @row_of(cell)
  }

  column = try hex.q.checked_sub(@corner.q)
  row = try hex.r.checked_sub(@corner.r)
  if 0 <= column < @width() and 0 <= row < @height { (row << @width_bits) + column } else { none }
}

// Like cell_of, but returns none for the edges too.
pub fn Window.inner_cell_of(self, hex: Hex) -> Cell? {
  cell = try @cell_of(hex)
  if @is_on_edge(cell) { none } else { cell }
}

pub fn Window.hex_of(self, cell: Cell) -> Hex {
  claim if cell < @area() { @cell_of(result) == cell }

  Hex(@corner.q + @column_of(cell), @corner.r + @row_of(cell))
}

// Returns what to add to a cell to get each of its neighbors, in the order of Direction.all.
pub fn Window.offsets(self) -> [Int; 6] {
  width = @width()
  [1, width, width - 1, -1, -width, 1 - width]
}

pub fn Window.is_in_margin(self, cell: Cell) -> Bool { not @is_inset(cell, margin) }

pub fn Window.is_on_edge(self, cell: Cell) -> Bool { not @is_inset(cell, 1) }

fn Window.is_inset(self, cell: Cell, inset: Size) -> Bool {
  inset <= @column_of(cell) < @width() - inset and inset <= @row_of(cell) < @height - inset
}

fn Window.column_of(self, cell: Cell) -> Size { cell & (@width() - 1) }

fn Window.row_of(self, cell: Cell) -> Size { cell >> @width_bits }

// Adding an offset to a cell that's clear of the edges gives the cell of a neighboring hex.
pub proof fn neighbors_are_kept(window: Window, cell: Cell, side: Int) {
  require not window.is_on_edge(cell), 0 <= side < 6

  spec near = cell + offset(window.width(), side)
  claim 0 <= near < window.area() and is_toward(window.hex_of(cell), side, window.hex_of(near))

  (column, row) = (window.column_of(cell), window.row_of(cell))
  prove cell == row * window.width() + column
  if side == 0 { cell_splits(window, column + 1, row) }
  if side == 1 { cell_splits(window, column, row + 1) }
  if side == 2 { cell_splits(window, column - 1, row + 1) }
  if side == 3 { cell_splits(window, column - 1, row) }
  if side == 4 { cell_splits(window, column, row - 1) }
  if side == 5 { cell_splits(window, column + 1, row - 1) }
}

proof fn cell_splits(window: Window, column: Int, row: Int) {
  require 0 <= column < window.width(), 0 <= row < window.height

  spec cell = row * window.width() + column
  claim 0 <= cell < window.area()
  claim window.column_of(cell) == column and window.row_of(cell) == row
}

// The hex of each cell.
pub spec fn Window.hexes(self) -> [Hex] {
  opaque

  claim result.size == @area()
  claim every cell in 0..@area() { result[cell] == @hex_of(cell) }

  range_list(0, @area()).map(cell => @hex_of(cell))
}
