// What the searches need to know about a set of occupied cells, on a board of either size.
import ./ring { Ring }
import ./window { Cell }

pub trait Grid {
  // Like `has`, for any number at all.
  spec holds(self, cell: Int) -> Bool

  has(self, cell: Cell) -> Bool

  // Returns which of a cell's neighbors are in the set.
  ring(self, cell: Cell) -> Ring

  // Returns what to add to a cell to get each of its neighbors, in the order of Direction.all.
  offsets(self) -> [Int; 6]
}
