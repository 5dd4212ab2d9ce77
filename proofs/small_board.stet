part of small_board

pub spec fn SmallBoard.terrain(self) -> Terrain {
  opaque

  claim result.width == width, result.hexes == @hexes(), result.heights == @heights()
  claim small_moves.is_copy_of(@window, @grid, result)
  claim every hex: Hex { result.cell_of(hex) == (@window.cell_of(hex) else no_cell) }
  claim every hex: Hex { result.height_at(hex) == @stack(hex).size }

  cells_are_laid_out(self)
  Terrain.of(width, @hexes(), @heights())
}

spec fn SmallBoard.hexes(self) -> [Hex] {
  opaque

  claim result.size == area
  claim every cell in 0..area { result[cell] == @window.hex_of(cell) }

  range_list(0, area).map(cell => @window.hex_of(cell))
}

spec fn SmallBoard.heights(self) -> [Int] {
  opaque

  claim result.size == area
  claim every cell in 0..area { result[cell] == @stack_in(cell).size }

  range_list(0, area).map(cell => @stack_in(cell).size)
}

proof fn cells_are_laid_out(board: SmallBoard) {
  claim is_laid_out(width, board.hexes(), board.heights())
}

spec fn cells_of(set: SmallBitboard) -> Part {
  opaque

  claim result.members.size == area
  claim every cell in 0..area { result.members[cell] == set.holds(cell) }

  Part { members: range_list(0, area).map(cell => set.holds(cell)) }
}

proof fn holes_are_enclosed(board: SmallBoard, holes: SmallBitboard) {
  require board.occupied.encloses(holes)
  claim is_enclosed(board.terrain(), cells_of(holes))
}

pub SmallBoard is Stacks {
  spec fn stack(self, hex: Hex) -> [Tile] { @stack(hex) }
}

// Says whether a key has a top tile on the table for each occupied cell before this one.
spec fn SmallBoard.has_tops_in(self, key: PositionKey, end: Int) -> Bool {
  every placed: Placed {
    key.tiles.has(placed)
      == (@window.cell_of(placed.hex) is some(cell)
        and cell < end
        and @occupied.holds(cell)
        and placed.level == 0
        and placed.tile == unpack(@tops[cell]))
  }
}

// Says whether a key has the stacks that there would be with only the first few covered tiles.
spec fn SmallBoard.has_slots_in(self, key: PositionKey, end: Int) -> Bool {
  require end <= @covered.count

  every placed: Placed {
    key.tiles.has(placed)
      == (@window.cell_of(placed.hex) is some(cell)
        and @occupied.holds(cell)
        and (@covered.under_in(cell, end) + [unpack(@tops[cell])]).get(placed.level) == placed.tile)
  }
}
