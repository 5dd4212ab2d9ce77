// What the searches need to know about a set of occupied cells, on a board of either size.
import ./proofs/terrain { Terrain }
import ./ring { Ring }
import ./window { Cell }

pub trait Grid {
  // Like `has`, for any number at all.
  spec holds(self, cell: Int) -> Bool

  has(self, cell: Cell) -> Bool
    claim result == @holds(cell)

  // Returns which of a cell's neighbors are in the set.
  ring(self, cell: Cell) -> Ring
    claim every side in 0..6 { has_bit(result, side) == @holds(cell + @offsets()[side]) }

  // Returns what to add to a cell to get each of its neighbors, in the order of Direction.all.
  offsets(self) -> [Int; 6]
}

// Says whether a grid has the cells that are occupied once the top tile of `lifted` is in the air.
pub spec fn shows(grid: any Grid, land: Terrain, lifted: Int) -> Bool {
  (every side in 0..6 { grid.offsets()[side] == terrain.offset(land.width, side) })
    and every cell: Cell { grid.holds(cell) == (land.height_without(lifted, cell) > 0) }
}

// What the searches need to know about a board's stacks.
pub trait Heights {
  spec terrain(self) -> Terrain

  height_of(self, cell: Cell) -> Size
    claim result == @terrain().height(cell)
}
