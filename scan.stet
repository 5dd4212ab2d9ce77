// Goes through a small bitboard's cells in order. It takes a single loop, which is faster than
// `each` for a few scattered cells, and finds each cell a pass early.
import ./small_bitboard { SmallBitboard }
import ./small_window { SmallCell, area }

pub type Scan {
  pub readonly all: ProofOnly<SmallBitboard>,
  pub readonly next: SmallCell,  // After the last, this is a cell that won't be visited.
  left: Size,
  later: SmallBitboard,
  pending: u32,  // a bit for each word of `later` that isn't empty
}
  claim @left == 0 or (@all.holds(@next) and @left == ones_in(@later) + 1)
  claim every cell in 0..area { @all.holds(cell) or not @later.holds(cell) }
  claim is_summary(@pending, @later)

spec fn is_summary(pending: u32, set: SmallBitboard) -> Bool {
  pending < 16 and every index in 0..4 { has_bit(pending, index) == (set.words[index] != 0) }
}

spec fn ones_in(set: SmallBitboard) -> Int {
  set.words[0].count_ones()
    + set.words[1].count_ones()
    + set.words[2].count_ones()
    + set.words[3].count_ones()
}

pub inline fn Scan.of(set: SmallBitboard) -> Scan {
  claim result.all == set

  var later = copy set, pending: u32 = 0
  for index in 0..4 { pending |= u32(set.words[index] != 0) << index }
  next = take_first(edit later, edit pending)
  Scan { all: proof_only(set), next, left: set.size(), later, pending }
}

pub inline fn Scan.advance(edit self) -> SmallCell? {
  claim @all == old @all
  claim if result is some(cell) { cell == old @next and @all.holds(cell) }

  if @left == 0 { return none }
  @left -= 1
  replace(edit @next, take_first(edit @later, edit @pending))
}

// If the set is empty, this returns cell 0.
inline fn take_first(edit set: SmallBitboard, edit pending: u32) -> SmallCell {
  proved require is_summary(pending, set)
  claim is_summary(pending, set)
  claim every cell in 0..area { (old set).holds(cell) or not set.holds(cell) }
  claim if ones_in(old set) > 0 {
    (old set).holds(result) and ones_in(set) == ones_in(old set) - 1
  }

  index = pending.trailing_zeros() % 4
  word = set.words[index]
  proof lowest_bit(word)
  prove if ones_in(set) > 0 { word != 0 }
  set.words[index] = word & (word -% 1)
  pending &= ~(u32(set.words[index] == 0) << index)
  64 * index + word.trailing_zeros() % 64
}

proof fn lowest_bit(word: u64) {
  spec rest = word & (word -% 1)
  claim if word != 0 { rest.count_ones() == word.count_ones() - 1 }
  claim if word != 0 { has_bit(word, word.trailing_zeros()) }
  claim every bit in 0..64 { has_bit(word, bit) or not has_bit(rest, bit) }
}
