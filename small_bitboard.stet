// A set of a small window's cells, with one bit for each.
import masks
import ./ring { Ring }
import ./small_window { SmallCell, area, is_inner, offsets, width }

// Each word has four rows.
pub data SmallBitboard { words: [u64; 4] = [0; 4] }

const all_cells = SmallBitboard { words: [u64.max_value(); 4] }

const inner_cells =
  SmallBitboard.of(cell => 0 < cell % width < width - 1 and 0 < cell / width < width - 1)

// Like `has`, for any number at all.
pub spec fn SmallBitboard.holds(self, cell: Int) -> Bool {
  0 <= cell < area and has_bit(@words[cell / 64], cell % 64)
}

// Which of a cell's neighbors are in the set.
pub spec fn SmallBitboard.ring_of(self, cell: Int) -> Ring {
  opaque

  claim every side in 0..6 { has_bit(result, side) == @holds(cell + offsets[side]) }

  ring.of(
    @holds(cell + offsets[0]),
    @holds(cell + offsets[1]),
    @holds(cell + offsets[2]),
    @holds(cell + offsets[3]),
    @holds(cell + offsets[4]),
    @holds(cell + offsets[5]),
  )
}

pub inline fn SmallBitboard.toggle(edit self, cell: SmallCell) {
  claim every other: SmallCell {
    @holds(other) == ((old self).holds(other) != (other == cell))
  }

  @words[cell >> 6] ^= u64(1) << (cell & 63)
}

pub inline fn SmallBitboard.first(self) -> SmallCell? {
  claim if result is some(first) { @holds(first) }
  claim every cell in 0..(result else area) { not @holds(cell) }

  for index in 0..4 {
    if @words[index] != 0 { return 64 * index + @words[index].trailing_zeros() }
  }

  none
}

pub fn SmallBitboard.first_after(self, previous: SmallCell) -> SmallCell? {
  claim if result is some(first) { first > previous and @holds(first) }
  claim every cell in previous + 1..(result else area) { not @holds(cell) }

  later = @words[previous >> 6] & (~u64(1) <<% (previous & 63))
  prove every bit in 0..64 {
    has_bit(later, bit) == (bit > previous % 64 and has_bit(@words[previous / 64], bit))
  }

  if later != 0 { return previous / 64 * 64 + later.trailing_zeros() }
  for index in previous / 64 + 1..4 {
    if @words[index] != 0 { return 64 * index + @words[index].trailing_zeros() }
  }

  none
}

pub inline fn SmallBitboard.has(self, cell: SmallCell) -> Bool {
  claim result == @holds(cell)

  (@words[cell >> 6] >> (cell & 63)) & 1 == 1
}

// Returns the cells that pass a test, which should be simple enough to run on 32 cells at once.
pub inline fn SmallBitboard.of(is_member: fn(SmallCell) -> Bool) -> SmallBitboard {
  claim every cell: SmallCell { result.holds(cell) == is_member(cell) }

  var set = SmallBitboard {}
  for index in 0..4 {
    set.words[index] = masks.bitmask_x64(bit => is_member(64 * index + bit))
  }

  set
}

pub inline fn SmallBitboard.only(self, other: SmallBitboard) -> SmallBitboard {
  claim every cell in 0..area { result.holds(cell) == (@holds(cell) and other.holds(cell)) }

  var set = SmallBitboard {}
  for index in 0..4 { set.words[index] = @words[index] & other.words[index] }
  set
}

pub inline fn SmallBitboard.without(self, other: SmallBitboard) -> SmallBitboard {
  claim every cell in 0..area {
    result.holds(cell) == (@holds(cell) and not other.holds(cell))
  }

  var set = SmallBitboard {}
  for index in 0..4 { set.words[index] = @words[index] & ~other.words[index] }
  set
}

// Returns the cells that aren't in the set but touch it. The window's edges have to be empty.
pub inline fn SmallBitboard.rim(self) -> SmallBitboard { @neighbors().without(self) }

// Returns the cells whose neighbors in the set form two or more arcs.
pub inline fn SmallBitboard.joints(self) -> SmallBitboard {
  claim every cell in 0..area {
    if is_inner(cell) {
      result.holds(cell) == (ring.arc_starts(@ring_of(cell)).count_ones() > 1)
    }
  }

  var set = SmallBitboard {}
  for index in 0..4 {
    invariant every cell in 0..64 * index {
      if is_inner(cell) {
        set.holds(cell) == (ring.arc_starts(@ring_of(cell)).count_ones() > 1)
      }
    }

    sides = @sides(index)
    set.words[index] = with_two_arcs(sides)
    prove every bit in 0..64 {
      if is_inner(64 * index + bit) { ring_at(sides, bit) == @ring_of(64 * index + bit) }
    }
  }

  set
}

inline fn with_two_arcs(sides: [u64; 6]) -> u64 {
  claim every bit in 0..64 {
    has_bit(result, bit) == (ring.arc_starts(ring_at(sides, bit)).count_ones() > 1)
  }

  var once: u64 = 0, twice: u64 = 0
  for side in 0..6 {
    starts = sides[side] & ~sides[(side + 5) % 6]
    twice |= once & starts
    once |= starts
  }

  twice
}

// The ring of one of the cells that `sides` describes.
spec fn ring_at(sides: [u64; 6], bit: Int) -> Ring {
  claim every side in 0..6 { has_bit(result, side) == has_bit(sides[side], bit) }

  ring.of(
    has_bit(sides[0], bit),
    has_bit(sides[1], bit),
    has_bit(sides[2], bit),
    has_bit(sides[3], bit),
    has_bit(sides[4], bit),
    has_bit(sides[5], bit),
  )
}

// Says whether the other set is some empty cells that have no way out.
pub spec fn SmallBitboard.encloses(self, holes: SmallBitboard) -> Bool {
  every cell in 0..area {
    if holes.holds(cell) {
      is_inner(cell) and not @holds(cell) and every side in 0..6 {
        @holds(cell + offsets[side]) or holes.holds(cell + offsets[side])
      }
    }
  }
}

// Returns the empty cells that the set encloses, which form this many regions.
pub inline fn SmallBitboard.holes(self, count: Int) -> SmallBitboard {
  claim @encloses(result)

  // Most holes are a single cell, and those need no flood fill.
  singles = @surrounded().only(inner_cells).without(self)
  if singles.size() == count { return singles }

  var unreached = inner_cells.without(self)
  loop {
    invariant every cell in 0..area {
      if unreached.holds(cell) { is_inner(cell) and not @holds(cell) }
    }

    outside = all_cells.without(self).without(unreached)
    remaining = unreached.without(outside.neighbors())
    if remaining == unreached { return unreached }
    unreached = remaining
  }
}

// Returns the cells whose neighbors are all in the set.
inline fn SmallBitboard.surrounded(self) -> SmallBitboard {
  claim every cell in 0..area {
    if is_inner(cell) {
      result.holds(cell) == every side in 0..6 { @holds(cell + offsets[side]) }
    }
  }

  var set = SmallBitboard {}
  for index in 0..4 {
    sides = @sides(index)
    set.words[index] = sides[0] & sides[1] & sides[2] & sides[3] & sides[4] & sides[5]
  }

  set
}

// Returns the cells that touch one in the set.
inline fn SmallBitboard.neighbors(self) -> SmallBitboard {
  claim every cell in 0..area {
    if is_inner(cell) {
      result.holds(cell) == any side in 0..6 { @holds(cell + offsets[side]) }
    }
  }

  var set = SmallBitboard {}
  for index in 0..4 {
    sides = @sides(index)
    set.words[index] = sides[0] | sides[1] | sides[2] | sides[3] | sides[4] | sides[5]
  }

  set
}

// For each side, returns which of a word's cells have their neighbor on that side in the set. For a
// cell on the window's edge, a neighbor that's outside may be taken from another edge.
inline fn SmallBitboard.sides(self, index: Size) -> [u64; 6] {
  claim every bit in 0..64 {
    every side in 0..6 {
      if is_inner(64 * index + bit) {
        has_bit(result[side], bit) == @holds(64 * index + bit + offsets[side])
      }
    }
  }

  word = @words[index]
  before: u64 = if index > 0 { @words[index - 1] } else { 0 }
  after: u64 = if index < 3 { @words[index + 1] } else { 0 }
  above = (word <<% width) | (before >> (64 - width))
  below = (word >> width) | (after <<% (64 - width))
  [word >> 1, below, below <<% 1, word <<% 1, above, above >> 1]
}

pub inline fn SmallBitboard.size(self) -> Size { @words.sum(word => word.count_ones()) }

// Visits the cells in order. Each is found a pass early, so that it's ready at once when the
// processor has guessed one of the visitor's branches wrongly.
pub inline fn SmallBitboard.each<E>(self, visit: fn(SmallCell) fails E) fails E {
  for index in 0..4 {
    var remaining = @words[index], next = 64 * index + remaining.trailing_zeros()
    while remaining != 0 {
      cell = u8.wrap(next)
      remaining &= remaining - 1
      next = 64 * index + remaining.trailing_zeros()
      visit(cell)
    }
  }
}
