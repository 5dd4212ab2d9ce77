// What the claims say about a board and its key, whichever kind of board it is.
import ../hex { Hex }
import ../key { Placed, PositionKey }
import ../tile { Tile }

pub trait Stacks {
  // The tiles on a hex, from the bottom up.
  spec stack(self, hex: Hex) -> [Tile]
}

// Says whether a key is made of exactly the board's tiles.
pub spec fn Stacks.is_in(self, key: PositionKey) -> Bool {
  every placed: Placed {
    key.tiles.has(placed) == (@stack(placed.hex).get(placed.level) == placed.tile)
  }
}

// Says whether a hex is the first that's occupied, if any is.
pub spec fn Stacks.starts_at(self, first: Hex) -> Bool {
  every hex: Hex {
    if @stack(hex).size > 0 { @stack(first).size > 0 and not first.comes_after(hex) }
  }
}
