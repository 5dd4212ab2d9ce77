// The list of moves that a cluster fills in.
import ./bitboard { Bitboard }
import ./gait { Gait }
import ./hex { Hex }
import ./paths { Paths }
import ./search
import ./tile { Stack }
import ./window { Cell, Window }

// A legal move of the top tile of one hex to the top of another. Only a cluster can make one.
// The stamp ties it to the position in which it's legal, so playing it needs no second search.
pub type Move { pub readonly from: Hex, pub readonly to: Hex, internal readonly stamp: u64 }

Move is Equal

Move is Shown {
  fn text(self) -> Text { "{@from} -> {@to}" }
}

// Make one of these and reuse it, since it stops allocating once it's large enough. It has its own
// copy of the window, so it reads the same whatever happens to the cluster afterwards.
pub type Moves { occupied: Bitboard, paths: Paths, stamp: u64 = 0 }

pub fn Moves.new() -> Moves {
  Moves { occupied: Bitboard.new(Window.around(Hex(0, 0), Hex(0, 0))), paths: Paths.new() }
}

pub fn Moves.size(self) -> Size { @paths.arrivals.size }

pub fn Moves.at(self, index: Size) -> Move {
  require index < @size()

  arrival = @paths.arrivals[index]
  window = @occupied.window
  end = @paths.nodes[arrival.node].cell
  Move { from: window.hex_of(arrival.start), to: window.hex_of(end), stamp: @stamp }
}

// Returns each hex that a move passes through or over, including where it starts and ends.
pub fn Moves.path(self, index: Size) -> List<Hex> {
  require index < @size()

  var hexes = List<Hex>()
  @paths.walk_back(@paths.arrivals[index].node, cell => hexes.push(@occupied.window.hex_of(cell)))
  hexes.reverse()
  hexes
}

pub fn Moves.list(self) -> List<Move> { List.filled_by(@size(), index => @at(index)) }

// Empties the list, ready for a position with these cells.
internal fn Moves.reset(edit self, occupied: Bitboard, stamp: u64) {
  @stamp = stamp
  @occupied.copy_from(occupied)
  @paths.reset(occupied.window.area())
}

// Adds the moves of a cell's top tile, which mustn't be pinned.
internal fn Moves.add(edit self, start: Cell, gaits: [Gait], stacks: [Stack]) {
  if stacks[start].height == 1 { @occupied.remove(start) }
  @paths.begin_tile(start)
  for gait in gaits { search.follow(gait, @occupied, stacks, edit @paths) }
  @occupied.add(start)
}
