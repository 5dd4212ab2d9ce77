// The moves that were found on a large board.
import ./bitboard { Bitboard }
import ./gait { Gait }
import ./grid { Grid, Heights, shows }
import ./hex { Hex }
import ./paths { Paths }
import ./proofs/joining { is_free }
import ./proofs/terrain { Terrain, no_cell }
import ./rules { has_safe_path, is_safe_path }
import ./search
import ./window { Cell, Window }

pub type LargeMoves { occupied: Bitboard, paths: Paths }
  claim @paths.arrivals.size == 0 or @paths.land.hexes == @occupied.window.hexes()

// The position that the moves are for.
pub spec fn LargeMoves.land(self) -> Terrain { @paths.land }

// The path of each move.
pub spec fn LargeMoves.ways(self) -> [List<Hex>] {
  claim result.size == @size()
  claim every way in result { is_safe_path(@land(), way) }

  @paths.ways
}

// Says whether moves can be added, for the position that the list was reset to.
pub spec fn LargeMoves.is_open(self) -> Bool {
  shows(@occupied, @land(), no_cell) and @land().hexes == @occupied.window.hexes()
}

pub fn LargeMoves.new() -> LargeMoves {
  claim result.size() == 0

  LargeMoves { occupied: Bitboard.new(Window.around(Hex(0, 0), Hex(0, 0))), paths: Paths.new() }
}

pub fn LargeMoves.size(self) -> Size { @paths.arrivals.size }

// Returns where a move starts and ends.
pub fn LargeMoves.ends(self, index: Size) -> (Hex, Hex) {
  claim index < @size(), @ways()[index].first() == result.0, @ways()[index].last() == result.1
  claim has_safe_path(@land(), result.0, result.1)

  (from, to) = @paths.ends(index)
  (@occupied.window.hex_of(from), @occupied.window.hex_of(to))
}

pub fn LargeMoves.path(self, index: Size) -> List<Hex> {
  require index < @size()
  claim result == @ways()[index]

  @paths.path(index, cell => @occupied.window.hex_of(cell))
}

pub fn LargeMoves.clear(edit self) {
  claim @size() == 0

  @paths.clear(@paths.land)
}

// Empties the list, ready for a position with these cells.
internal fn LargeMoves.reset(edit self, occupied: Bitboard, land: ProofOnly<Terrain>) {
  proved require shows(occupied, land, no_cell), land.hexes == occupied.window.hexes()
  claim @is_open(), @land() == land, @size() == 0

  @occupied.copy_from(occupied)
  @paths.clear(land)
  @paths.make_room(occupied.window.area())
}

// Adds the moves of a cell's top tile, which mustn't be pinned.
internal fn LargeMoves.add(edit self, start: Cell, gaits: [Gait], board: any Heights) {
  proved require @is_open(), is_free(@land(), start), board.terrain() == @land()
  claim @is_open(), @land() == (old self).land(), (old self).ways().is_prefix_of(@ways())
  claim every index in (old self).size()..@size() {
    @ways()[index].first() == @land().hex_of(start)
  }

  proof joining.free_cell_can_be_lifted(@land(), start)
  if board.height_of(start) == 1 { @occupied.remove(start) }
  @paths.begin_tile(start)
  for gait in gaits { search.follow(gait, @occupied, board, edit @paths) }

  @occupied.add(start)
}
