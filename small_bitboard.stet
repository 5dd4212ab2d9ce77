// A set of a small window's cells, with one bit for each.
import masks
import ./small_window { SmallCell, width }

// Each word has four rows.
pub data SmallBitboard { words: [u64; 4] = [0; 4] }

const all_cells = SmallBitboard { words: [u64.max_value(); 4] }

const inner_cells =
  SmallBitboard.of(cell => 0 < cell % width < width - 1 and 0 < cell / width < width - 1)

pub inline fn SmallBitboard.toggle(edit self, cell: SmallCell) {
  @words[cell >> 6] ^= u64(1) << (cell & 63)
}

pub inline fn SmallBitboard.first(self) -> SmallCell? {
  for index in 0..4 {
    if @words[index] != 0 { return 64 * index + @words[index].trailing_zeros() }
  }

  none
}

pub inline fn SmallBitboard.has(self, cell: SmallCell) -> Bool {
  (@words[cell >> 6] >> (cell & 63)) & 1 == 1
}

// Returns the cells that pass a test, which should be simple enough to run on 32 cells at once.
pub inline fn SmallBitboard.of(is_member: fn(SmallCell) -> Bool) -> SmallBitboard {
  var set = SmallBitboard {}
  for index in 0..4 {
    set.words[index] = masks.bitmask_x64(bit => is_member(64 * index + bit))
  }

  set
}

pub inline fn SmallBitboard.only(self, other: SmallBitboard) -> SmallBitboard {
  var set = SmallBitboard {}
  for index in 0..4 { set.words[index] = @words[index] & other.words[index] }
  set
}

pub inline fn SmallBitboard.without(self, other: SmallBitboard) -> SmallBitboard {
  var set = SmallBitboard {}
  for index in 0..4 { set.words[index] = @words[index] & ~other.words[index] }
  set
}

// Returns the cells that aren't in the set but touch it. The window's edges have to be empty.
pub inline fn SmallBitboard.rim(self) -> SmallBitboard { @neighbors().without(self) }

// Returns the empty cells that the set encloses. The window's edges have to be empty.
pub inline fn SmallBitboard.holes(self) -> SmallBitboard {
  var unreached = inner_cells.without(self)
  loop {
    outside = all_cells.without(self).without(unreached)
    remaining = unreached.without(outside.neighbors())
    if remaining == unreached { return unreached }
    unreached = remaining
  }
}

// Returns the cells that touch one in the set. Each side edge is taken to touch the other.
inline fn SmallBitboard.neighbors(self) -> SmallBitboard {
  var set = SmallBitboard {}
  for index in 0..4 {
    word = @words[index]
    before: u64 = if index > 0 { @words[index - 1] } else { 0 }
    after: u64 = if index < 3 { @words[index + 1] } else { 0 }
    above = (word <<% width) | (before >> (64 - width))
    below = (word >> width) | (after <<% (64 - width))
    set.words[index] = above | below | ((word | above) >> 1) | ((word | below) <<% 1)
  }

  set
}

// Visits the cells in order. Each is found a pass early, so that it's ready at once when the
// processor has guessed one of the visitor's branches wrongly.
pub inline fn SmallBitboard.each<E>(self, visit: fn(SmallCell) fails E) fails E {
  for index in 0..4 {
    var remaining = @words[index], next = 64 * index + remaining.trailing_zeros()
    while remaining != 0 {
      cell = u8.wrap(next)
      remaining &= remaining - 1
      next = 64 * index + remaining.trailing_zeros()
      visit(cell)
    }
  }
}

// Like each, but with a single loop, which is faster for a few scattered cells.
pub inline fn SmallBitboard.each_of_few(self, visit: fn(SmallCell)) {
  var words = copy @words, pending: u32 = 0
  for index in 0..4 { pending |= u32(words[index] != 0) << index }
  while pending != 0 {
    index = pending.trailing_zeros() & 3
    word = words[index]
    words[index] = word & (word -% 1)
    pending ^= u32(words[index] == 0) << index
    visit(64 * index + (word.trailing_zeros() & 63))
  }
}
