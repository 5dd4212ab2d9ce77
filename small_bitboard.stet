// A set of a small window's cells, with one bit for each.
import masks
import ./small_window { SmallCell, area, width }

// Each word has four rows.
pub data SmallBitboard { words: [u64; 4] = [0; 4] }

const all_cells = SmallBitboard { words: [u64.max_value(); 4] }

const inner_cells =
  SmallBitboard.of(cell => 0 < cell % width < width - 1 and 0 < cell / width < width - 1)

// Like `has`, for any number at all.
pub spec fn SmallBitboard.holds(self, cell: Int) -> Bool {
  0 <= cell < area and has_bit(@words[cell / 64], cell % 64)
}

pub inline fn SmallBitboard.toggle(edit self, cell: SmallCell) {
  claim every other: SmallCell {
    @holds(other) == ((old self).holds(other) != (other == cell))
  }

  @words[cell >> 6] ^= u64(1) << (cell & 63)
}

pub inline fn SmallBitboard.first(self) -> SmallCell? {
  claim if result is some(first) { @holds(first) }
  claim every cell in 0..(result else area) { not @holds(cell) }

  for index in 0..4 {
    if @words[index] != 0 { return 64 * index + @words[index].trailing_zeros() }
  }

  none
}

pub fn SmallBitboard.first_after(self, previous: SmallCell) -> SmallCell? {
  claim if result is some(first) { first > previous and @holds(first) }
  claim every cell in previous + 1..(result else area) { not @holds(cell) }

  later = @words[previous >> 6] & (~u64(1) <<% (previous & 63))
  prove every bit in 0..64 {
    has_bit(later, bit) == (bit > previous % 64 and has_bit(@words[previous / 64], bit))
  }

  if later != 0 { return previous / 64 * 64 + later.trailing_zeros() }
  for index in previous / 64 + 1..4 {
    invariant every cell in previous + 1..64 * index { not @holds(cell) }

    if @words[index] != 0 { return 64 * index + @words[index].trailing_zeros() }
  }

  none
}

pub inline fn SmallBitboard.has(self, cell: SmallCell) -> Bool {
  claim result == @holds(cell)

  (@words[cell >> 6] >> (cell & 63)) & 1 == 1
}

// Returns the cells that pass a test, which should be simple enough to run on 32 cells at once.
pub inline fn SmallBitboard.of(is_member: fn(SmallCell) -> Bool) -> SmallBitboard {
  var set = SmallBitboard {}
  for index in 0..4 {
    set.words[index] = masks.bitmask_x64(bit => is_member(64 * index + bit))
  }

  set
}

pub inline fn SmallBitboard.only(self, other: SmallBitboard) -> SmallBitboard {
  var set = SmallBitboard {}
  for index in 0..4 { set.words[index] = @words[index] & other.words[index] }
  set
}

pub inline fn SmallBitboard.without(self, other: SmallBitboard) -> SmallBitboard {
  var set = SmallBitboard {}
  for index in 0..4 { set.words[index] = @words[index] & ~other.words[index] }
  set
}

// Returns the cells that aren't in the set but touch it. The window's edges have to be empty.
pub inline fn SmallBitboard.rim(self) -> SmallBitboard { @neighbors().without(self) }

// Returns the cells whose neighbors in the set form two or more arcs.
pub inline fn SmallBitboard.joints(self) -> SmallBitboard {
  var set = SmallBitboard {}
  for index in 0..4 {
    sides = @sides(index)
    var once: u64 = 0
    for side in 0..6 {
      starts = sides[side] & ~sides[(side + 5) % 6]
      set.words[index] |= once & starts
      once |= starts
    }
  }

  set
}

// Returns the empty cells that the set encloses, which form this many regions.
pub inline fn SmallBitboard.holes(self, count: Int) -> SmallBitboard {
  // Most holes are a single cell, and those need no flood fill.
  var singles = SmallBitboard {}
  for index in 0..4 {
    sides = @sides(index)
    singles.words[index] = ~@words[index]
    for side in 0..6 { singles.words[index] &= sides[side] }
  }

  if singles.size() == count { return singles }

  var unreached = inner_cells.without(self)
  loop {
    outside = all_cells.without(self).without(unreached)
    remaining = unreached.without(outside.neighbors())
    if remaining == unreached { return unreached }
    unreached = remaining
  }
}

// Returns the cells that touch one in the set.
inline fn SmallBitboard.neighbors(self) -> SmallBitboard {
  var set = SmallBitboard {}
  for index in 0..4 {
    sides = @sides(index)
    for side in 0..6 { set.words[index] |= sides[side] }
  }

  set
}

// For each side, returns which of a word's cells have their neighbor on that side in the set. For a
// cell on the window's edge, a neighbor that's outside may be taken from another edge.
inline fn SmallBitboard.sides(self, index: Size) -> [u64; 6] {
  word = @words[index]
  before: u64 = if index > 0 { @words[index - 1] } else { 0 }
  after: u64 = if index < 3 { @words[index + 1] } else { 0 }
  above = (word <<% width) | (before >> (64 - width))
  below = (word >> width) | (after <<% (64 - width))
  [word >> 1, below, below <<% 1, word <<% 1, above, above >> 1]
}

inline fn SmallBitboard.size(self) -> Size { @words.sum(word => word.count_ones()) }

// Visits the cells in order. Each is found a pass early, so that it's ready at once when the
// processor has guessed one of the visitor's branches wrongly.
pub inline fn SmallBitboard.each<E>(self, visit: fn(SmallCell) fails E) fails E {
  for index in 0..4 {
    var remaining = @words[index], next = 64 * index + remaining.trailing_zeros()
    while remaining != 0 {
      cell = u8.wrap(next)
      remaining &= remaining - 1
      next = 64 * index + remaining.trailing_zeros()
      visit(cell)
    }
  }
}

// Like each, but with a single loop, which is faster for a few scattered cells. `look_up` is called
// for each cell a pass early, and once more for a cell that isn't visited.
pub inline fn SmallBitboard.each_of_few<T: Plain>(
  self,
  look_up: fn(SmallCell) -> T,
  visit: fn(SmallCell, T),
) {
  var words = copy @words, pending: u32 = 0
  for index in 0..4 { pending |= u32(words[index] != 0) << index }

  var next = take_first(edit words, edit pending), next_value = look_up(next)
  for _ in 0..@size() {
    (cell, value) = (next, next_value)
    next = take_first(edit words, edit pending)
    next_value = look_up(next)
    visit(cell, value)
  }
}

// `pending` has a bit for each word that isn't empty. If all are, this returns cell 0.
inline fn take_first(edit words: [u64; 4], edit pending: u32) -> SmallCell {
  index = pending.trailing_zeros() % 4
  word = words[index]
  words[index] = word & (word -% 1)
  pending &= ~(u32(words[index] == 0) << index)
  64 * index + word.trailing_zeros() % 64
}
