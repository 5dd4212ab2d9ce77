// The list of moves that a cluster fills in.
import ./hex { Hex }
import ./large_moves { LargeMoves }

// A legal move of the top tile of one hex to the top of another. Only a cluster can make one.
// The stamp ties it to the position in which it's legal, so playing it needs no second search.
pub type Move { pub readonly from: Hex, pub readonly to: Hex, internal readonly stamp: u64 }

Move is Equal

Move is Shown {
  fn text(self) -> Text { "{@from} -> {@to}" }
}

// Make one of these and reuse it, since it stops allocating once it's large enough. It has its own
// copy of the window, so it reads the same whatever happens to the cluster afterwards.
pub type Moves { internal large: LargeMoves, internal stamp: u64 = 0 }

pub fn Moves.new() -> Moves { Moves { large: LargeMoves.new() } }

pub fn Moves.size(self) -> Size { @large.size() }

pub fn Moves.at(self, index: Size) -> Move {
  require index < @size()

  (from, to) = @large.ends(index)
  Move { from, to, stamp: @stamp }
}

// Returns each hex that a move passes through or over, including where it starts and ends.
pub fn Moves.path(self, index: Size) -> List<Hex> {
  require index < @size()

  @large.path(index)
}

pub fn Moves.list(self) -> List<Move> { List.filled_by(@size(), index => @at(index)) }
