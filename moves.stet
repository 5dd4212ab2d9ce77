// The list of moves that a cluster fills in.
import ./hex { Hex }
import ./large_moves { LargeMoves }
import ./small_moves { SmallMoves }

// A legal move of the top tile of one hex to the top of another. Only a cluster can make one.
// The stamp ties it to the position in which it's legal, so playing it needs no second search.
pub type Move { pub readonly from: Hex, pub readonly to: Hex, internal readonly stamp: u64 }

Move is Equal

Move is Shown {
  fn text(self) -> Text { "{@from} -> {@to}" }
}

// Make one of these and reuse it, since it stops allocating once it's large enough. It has its own
// copy of the window, so it reads the same whatever happens to the cluster afterwards.
pub type Moves {
  // At most one of these has any moves.
  internal small: SmallMoves,
  internal large: LargeMoves,
  stamp: u64 = 0,
}

pub fn Moves.new() -> Moves { Moves { small: SmallMoves.new(), large: LargeMoves.new() } }

pub fn Moves.size(self) -> Size { @small.size + @large.size() }

pub fn Moves.at(self, index: Size) -> Move {
  require index < @size()

  (from, to) = if index < @small.size { @small.ends(index) } else { @large.ends(index) }
  Move { from, to, stamp: @stamp }
}

// Returns each hex that a move passes through or over, including where it starts and ends.
pub fn Moves.path(self, index: Size) -> List<Hex> {
  require index < @size()

  if index < @small.size { @small.path(index) } else { @large.path(index) }
}

pub fn Moves.list(self) -> List<Move> { List.filled_by(@size(), index => @at(index)) }

// Empties the list, ready for the position that has this stamp.
internal fn Moves.clear(edit self, stamp: u64) {
  @stamp = stamp
  @small.clear()
  @large.clear()
}
