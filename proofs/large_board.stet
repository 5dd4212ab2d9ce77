part of large_board

pub spec fn LargeBoard.terrain(self) -> Terrain {
  opaque

  claim result.width == @occupied.window.width(),
    result.hexes == @occupied.window.hexes(),
    result.heights == @heights()
  claim shows(@occupied, result, no_cell)
  claim every hex: Hex {
    result.cell_of(hex) == (@occupied.window.cell_of(hex) else no_cell)
  }

  claim every hex: Hex { result.height_at(hex) == @stack(hex).size }

  cells_are_laid_out(self)
  Terrain.of(@occupied.window.width(), @occupied.window.hexes(), @heights())
}

spec fn LargeBoard.heights(self) -> [Int] {
  opaque

  claim result.size == @tops.size
  claim every cell in 0..@tops.size { result[cell] == Int(@tops[cell].height) }

  range_list(0, @tops.size).map(cell => Int(@tops[cell].height))
}

proof fn cells_are_laid_out(board: LargeBoard) {
  spec window = board.occupied.window
  claim is_laid_out(window.width(), window.hexes(), board.heights())

  (hexes, heights) = (window.hexes(), board.heights())
  prove every cell in 0..hexes.size { window.cell_of(hexes[cell]) == cell }
  prove every cell in 0..hexes.size {
    every side in 0..6 {
      spec near = cell + offset(window.width(), side)
      if heights[cell] > 0 {
        0 <= near < hexes.size and is_toward(hexes[cell], side, hexes[near])
      }
    }
  } by {
    windows.neighbors_are_kept(window, cell, side)
  }
}

pub LargeBoard is Stacks {
  spec fn stack(self, hex: Hex) -> [Tile] { @stack(hex) }
}

// Says whether a tile is the top one of its hex, and that hex's cell is before this one.
spec fn LargeBoard.is_top_before(self, placed: Placed, end: Int) -> Bool {
  @occupied.window.cell_of(placed.hex) is some(cell)
    and cell < end
    and @tops[cell].height == placed.level + 1
    and @tops[cell].tile == placed.tile
}
