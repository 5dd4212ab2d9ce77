// Lists of tiles with their hexes, which is how a position is saved and loaded.
import ./hex { Hex }
import ./tile { Tile }

// The tiles that a list has for one hex, in the list's order.
pub spec fn stack_in(tiles: [(Hex, Tile)], hex: Hex) -> [Tile] {
  tiles.filter(entry => entry.0 == hex).map(entry => entry.1)
}

// Says whether a list is in order of r and then q.
pub spec fn is_in_order(tiles: [(Hex, Tile)]) -> Bool {
  every index in 1..tiles.size { not tiles[index - 1].0.comes_after(tiles[index].0) }
}

// Adds a hex's tiles to the end of a list.
pub fn add_stack(edit tiles: List<(Hex, Tile)>, hex: Hex, stack: [Tile]) {
  claim tiles == old tiles + stack.map(tile => (hex, tile))
  claim every other: Hex {
    stack_in(tiles, other) == stack_in(old tiles, other) + if other == hex { stack } else { [] }
  }

  for tile in stack { tiles.push((hex, tile)) }
}
