// A set of a small window's cells, with one bit for each.
import ./small_window { SmallCell, width }

// Each word has four rows.
pub data SmallBitboard { words: [u64; 4] = [0; 4] }

pub inline fn SmallBitboard.toggle(edit self, cell: SmallCell) {
  @words[cell >> 6] ^= u64(1) << (cell & 63)
}

pub inline fn SmallBitboard.first(self) -> SmallCell? {
  for index in 0..4 {
    if @words[index] != 0 { return 64 * index + @words[index].trailing_zeros() }
  }

  none
}

// Returns the cells that aren't in the set but touch it. The window's edges have to be empty.
pub inline fn SmallBitboard.rim(self) -> SmallBitboard {
  var rim = SmallBitboard {}
  for index in 0..4 {
    word = @words[index]
    before: u64 = if index > 0 { @words[index - 1] } else { 0 }
    after: u64 = if index < 3 { @words[index + 1] } else { 0 }
    above = (word <<% width) | (before >> (64 - width))
    below = (word >> width) | (after <<% (64 - width))
    rim.words[index] = (above | below | ((word | above) >> 1) | ((word | below) <<% 1)) & ~word
  }

  rim
}

// Visits the cells in order.
pub inline fn SmallBitboard.each<E>(self, visit: fn(SmallCell) fails E) fails E {
  for index in 0..4 {
    var remaining = @words[index]
    while remaining != 0 {
      visit(64 * index + remaining.trailing_zeros())
      remaining &= remaining - 1
    }
  }
}
