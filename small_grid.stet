// The occupied cells of a small window. Each cell has a byte that also holds its ring, so looking
// at all six neighbors takes one read.
import ./grid { Grid }
import ./ring { Ring, all_sides }
import ./small_window { InnerCell, SmallCell, area, is_inner, offsets }
import ./window { Cell }

const occupied_bit = 6
const stacked_bit = 7
const occupied_flag: u8 = 1 << occupied_bit
const stacked_flag: u8 = 1 << stacked_bit

pub type SmallGrid { pub readonly bytes: [u8; area] = [0; area] }
  claim every cell in 0..area { is_inner(cell) or not is_occupied(@bytes, cell) }
  // Each cell's ring has exactly its occupied neighbors.
  claim every cell in 0..area {
    every side in 0..6 {
      has_bit(@bytes[cell], side) == is_occupied(@bytes, cell + offsets[side])
    }
  }

spec fn is_occupied(bytes: [u8; area], cell: Int) -> Bool {
  0 <= cell < area and has_bit(bytes[cell], occupied_bit)
}

pub fn SmallGrid.new() -> SmallGrid {
  claim every cell: SmallCell { not result.holds(cell) and not result.is_stacked(cell) }

  SmallGrid {}
}

pub SmallGrid is Grid {
  spec fn holds(self, cell: Int) -> Bool { is_occupied(@bytes, cell) }

  fn has(self, cell: Cell) -> Bool {
    claim result == is_occupied(@bytes, cell)

    @bytes[cell] & occupied_flag != 0
  }

  fn ring(self, cell: Cell) -> Ring {
    claim every side in 0..6 {
      has_bit(result, side) == is_occupied(@bytes, cell + offsets[side])
    }

    u32(@bytes[cell] & all_sides)
  }

  fn offsets(self) -> [Int; 6] { offsets }
}

// Like `ring`, for proofs.
pub spec fn SmallGrid.ring_of(self, cell: SmallCell) -> Ring {
  claim every side in 0..6 { has_bit(result, side) == @holds(cell + offsets[side]) }

  u32(@bytes[cell] & all_sides)
}

// Says whether a cell has more than one tile.
pub inline fn SmallGrid.is_stacked(self, cell: SmallCell) -> Bool {
  claim result == has_bit(@bytes[cell], stacked_bit)

  @bytes[cell] >= stacked_flag
}

// Says whether a cell is occupied or on the rim.
pub inline fn SmallGrid.touches(self, cell: SmallCell) -> Bool {
  claim result
    == (@holds(cell) or @is_stacked(cell) or any side in 0..6 { @holds(cell + offsets[side]) })

  @bytes[cell] != 0
}

// Says whether some step from a cell has a stack of two or more on both flanks.
pub inline fn SmallGrid.has_tall_gate(self, cell: InnerCell) -> Bool {
  claim result == any side in 0..6 {
    @is_stacked(cell + offsets[(side + 5) % 6]) and @is_stacked(cell + offsets[(side + 1) % 6])
  }

  var tall: u32 = 0
  for side in 0..6 {
    invariant tall < 64 and every other in 0..6 {
      has_bit(tall, other) == (other < side and @is_stacked(cell + offsets[other]))
    }

    tall |= u32(@is_stacked(cell + offsets[side])) << side
  }

  prove (ring.gates(tall) != 0) == any side in 0..6 {
    has_bit(tall, (side + 5) % 6) and has_bit(tall, (side + 1) % 6)
  } by bits

  ring.gates(tall) != 0
}

// Adds a cell to the set, or takes it out again.
internal inline fn SmallGrid.toggle(edit self, cell: InnerCell) {
  proved require is_inner(cell)
  claim every other: SmallCell {
    @holds(other) == ((old self).holds(other) != (other == cell))
      and @is_stacked(other) == (old self).is_stacked(other)
  }

  spec before = @bytes
  flip(edit @bytes, cell, occupied_bit)
  for side in 0..6 {
    invariant every other in 0..area {
      every bit in 0..8 {
        has_bit(@bytes[other], bit)
          == (has_bit(before[other], bit) != is_toggled(cell, side, other, bit))
      }
    }

    prove offsets[ring.turned(side, 3)] == -offsets[side]
    flip(edit @bytes, cell + offsets[side], ring.turned(side, 3))
  }
}

pub inline fn SmallGrid.toggle_stacked(edit self, cell: SmallCell) {
  claim every other: SmallCell {
    @holds(other) == (old self).holds(other)
      and @is_stacked(other) == ((old self).is_stacked(other) != (other == cell))
  }

  flip(edit @bytes, cell, stacked_bit)
}

inline fn flip(edit bytes: [u8; area], cell: SmallCell, bit: Int) {
  require 0 <= bit < 8
  claim every other in 0..area { other == cell or bytes[other] == (old bytes)[other] }
  claim every k in 0..8 {
    has_bit(bytes[cell], k) == (has_bit((old bytes)[cell], k) != (k == bit))
  }

  bytes[cell] ^= u8(1) << bit
}

// Says whether toggling a cell has changed this bit of another's byte, after this many sides.
spec fn is_toggled(cell: Int, sides: Int, other: Int, bit: Int) -> Bool {
  if 0 <= bit < 6 {
    other + offsets[bit] == cell and (bit + 3) % 6 < sides
  } else {
    bit == occupied_bit and other == cell
  }
}
