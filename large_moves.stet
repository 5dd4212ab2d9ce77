// The moves that were found on a large board.
import ./bitboard { Bitboard }
import ./gait { Gait }
import ./hex { Hex }
import ./paths { Paths }
import ./search
import ./tile { Stack }
import ./window { Cell, Window }

pub type LargeMoves { occupied: Bitboard, paths: Paths }

pub fn LargeMoves.new() -> LargeMoves {
  LargeMoves { occupied: Bitboard.new(Window.around(Hex(0, 0), Hex(0, 0))), paths: Paths.new() }
}

pub fn LargeMoves.size(self) -> Size { @paths.arrivals.size }

// Returns where a move starts and ends.
pub fn LargeMoves.ends(self, index: Size) -> (Hex, Hex) {
  arrival = @paths.arrivals[index]
  window = @occupied.window
  (window.hex_of(arrival.start), window.hex_of(@paths.nodes[arrival.node].cell))
}

pub fn LargeMoves.path(self, index: Size) -> List<Hex> {
  var hexes = List<Hex>()
  @paths.walk_back(@paths.arrivals[index].node, cell => hexes.push(@occupied.window.hex_of(cell)))
  hexes.reverse()
  hexes
}

pub fn LargeMoves.clear(edit self) { @paths.clear() }

// Empties the list, ready for a position with these cells.
pub fn LargeMoves.reset(edit self, occupied: Bitboard) {
  @occupied.copy_from(occupied)
  @paths.clear()
  @paths.make_room(occupied.window.area())
}

// Adds the moves of a cell's top tile, which mustn't be pinned.
pub fn LargeMoves.add(edit self, start: Cell, gaits: [Gait], stacks: [Stack]) {
  if stacks[start].height == 1 { @occupied.remove(start) }
  @paths.begin_tile(start)
  for gait in gaits {
    search.follow(gait, @occupied, cell => stacks[cell].height, edit @paths)
  }

  @occupied.add(start)
}
