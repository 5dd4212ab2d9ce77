// A set of a window's cells, with one bit for each.
import masks
import ./grid { Grid }
import ./ring { Ring }
import ./window { Cell, Window }

// These bytes follow the last cell, so that a whole word can be read at any cell.
const padding = 8

// The bits are kept in bytes and not words, so that neighbors in a row never take two reads.
pub type Bitboard { pub readonly window: Window, bytes: List<u8> }

pub Bitboard is Grid {
  spec fn holds(self, cell: Int) -> Bool { is_set(@bytes, cell) }
  fn has(self, cell: Cell) -> Bool { @has(cell) }
  inline fn ring(self, cell: Cell) -> Ring { @ring(cell) }
  fn offsets(self) -> [Int; 6] { @window.offsets() }
}

spec fn is_set(bytes: [u8], cell: Int) -> Bool {
  0 <= cell < 8 * bytes.size and has_bit(bytes[cell / 8], cell % 8)
}

pub fn Bitboard.new(window: Window) -> Bitboard {
  claim result.window == window
  claim every cell: Cell { not result.holds(cell) }

  Bitboard { window, bytes: List.filled(window.area() / 8 + padding, u8(0)) }
}

// Becomes a copy of the other, without allocating if there's room.
pub fn Bitboard.copy_from(edit self, other: Bitboard) {
  claim self == other

  @window = other.window
  @bytes.clear()
  @bytes.extend(other.bytes)
}

pub fn Bitboard.has(self, cell: Cell) -> Bool {
  claim result == @holds(cell)

  (@bytes[cell >> 3] >> (cell & 7)) & 1 == 1
}

pub fn Bitboard.add(edit self, cell: Cell) {
  claim every other: Cell { @holds(other) == (other == cell or (old self).holds(other)) }

  @bytes[cell >> 3] |= u8(1) << (cell & 7)
}

pub fn Bitboard.remove(edit self, cell: Cell) {
  claim every other: Cell { @holds(other) == (other != cell and (old self).holds(other)) }

  @bytes[cell >> 3] &= ~(u8(1) << (cell & 7))
}

// Returns which of a cell's neighbors are in the set. The cell mustn't be on the window's edge.
pub inline fn Bitboard.ring(self, cell: Cell) -> Ring {
  claim every side in 0..6 {
    has_bit(result, side) == @holds(cell + @window.offsets()[side])
  }

  width = @window.width()
  above = @bits_from(cell - width)      // north-west and north-east
  beside = @bits_from(cell - 1)         // west, the cell itself and east
  below = @bits_from(cell + width - 1)  // south-west and south-east
  ((beside >> 2) & 1) | (below & 2) | ((below & 1) << 2) | ((beside & 1) << 3) | ((above & 3) << 4)
}

// Returns the first cell of the set that isn't before this one.
pub fn Bitboard.first_from(self, start: Cell) -> Cell? {
  claim if result is some(first) { first >= start and @holds(first) }
  claim every cell in start..(result else @window.area()) { not @holds(cell) }

  var at = start
  while at < @window.area() {
    bits = @bytes.load_le64(at >> 3) >> (at & 7)
    prove every bit in 0..64 {
      has_bit(bits, bit) == (bit < 64 - at % 8 and @holds(at + bit))
    }

    if bits != 0 { return at + masks.first_set_bit(bits) }
    at += 64 - (at & 7)
  }

  none
}

// Visits the cells in order.
pub inline fn Bitboard.each<E>(self, visit: fn(Cell) fails E) fails E {
  for start in 0..@window.area() by 64 { each_bit(@bytes.load_le64(start >> 3), start, visit) }
}

// Visits the cells that aren't in the set but touch it, in order. The margin has to be empty.
pub inline fn Bitboard.each_on_rim<E>(self, visit: fn(Cell) fails E) fails E {
  width = @window.width()
  for start in width..@window.area() - width by 32 {
    above = @bits_from(start - width) | @bits_from(start - width + 1)
    beside = @bits_from(start - 1) | @bits_from(start + 1)
    below = @bits_from(start + width - 1) | @bits_from(start + width)
    each_bit((above | beside | below) & ~@bits_from(start), start, visit)
  }
}

// Returns the bits of 32 cells, with the given one's lowest.
inline fn Bitboard.bits_from(self, cell: Cell) -> u32 {
  claim every bit in 0..32 { has_bit(result, bit) == @holds(cell + bit) }

  u32.wrap(@bytes.load_le64(cell >> 3) >> (cell & 7))
}

inline fn each_bit<E>(bits: u64, start: Cell, visit: fn(Cell) fails E) fails E {
  var remaining = bits
  while remaining != 0 {
    visit(start + remaining.trailing_zeros())
    remaining &= remaining - 1
  }
}
