// The moves that were found on a small board.
import ./gait { Gait }
import ./hex { Hex }
import ./paths { Paths }
import ./search
import ./small_grid { SmallGrid }
import ./small_window { InnerCell, SmallWindow, area }
import ./window { Cell }

pub type SmallMoves {
  window: SmallWindow = SmallWindow.new(),
  grid: SmallGrid = SmallGrid.new(),
  paths: Paths = Paths.new(),
}

pub fn SmallMoves.new() -> SmallMoves { SmallMoves {} }

pub fn SmallMoves.size(self) -> Size { @paths.arrivals.size }

// Returns where a move starts and ends.
pub fn SmallMoves.ends(self, index: Size) -> (Hex, Hex) {
  arrival = @paths.arrivals[index]
  (@window.hex_of(arrival.start), @window.hex_of(@paths.nodes[arrival.node].cell))
}

pub fn SmallMoves.path(self, index: Size) -> List<Hex> {
  var hexes = List<Hex>()
  @paths.walk_back(@paths.arrivals[index].node, cell => hexes.push(@window.hex_of(cell)))
  hexes.reverse()
  hexes
}

pub fn SmallMoves.clear(edit self) { @paths.reset(0) }

// Empties the list, ready for a position with these cells.
pub fn SmallMoves.reset(edit self, window: SmallWindow, grid: SmallGrid) {
  @window = window
  @grid = grid
  @paths.reset(area)
}

// Adds the moves of a cell's top tile, which mustn't be pinned.
pub fn SmallMoves.add(edit self, start: InnerCell, gaits: [Gait], height: fn(Cell) -> Int) {
  is_on_table = not @grid.is_stacked(start)
  if is_on_table { @grid.toggle(start) }
  @paths.begin_tile(start)
  for gait in gaits { search.follow(gait, @grid, height, edit @paths) }
  if is_on_table { @grid.toggle(start) }
}
