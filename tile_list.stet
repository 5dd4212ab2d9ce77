// Lists of tiles with their hexes, which is how a position is saved and loaded.
import ./hex { Direction, Hex }
import ./tile { Tile }

// The tiles that a list has for one hex, in the list's order.
pub spec fn stack_in(tiles: [(Hex, Tile)], hex: Hex) -> [Tile] {
  tiles.filter(entry => entry.0 == hex).map(entry => entry.1)
}

// Says whether a list is in order of r and then q.
pub spec fn is_in_order(tiles: [(Hex, Tile)]) -> Bool {
  every index in 1..tiles.size { not tiles[index - 1].0.comes_after(tiles[index].0) }
}

// Adds a hex's tiles to the end of a list.
pub fn add_stack(edit tiles: List<(Hex, Tile)>, hex: Hex, stack: [Tile]) {
  claim tiles == old tiles + stack.map(tile => (hex, tile))
  claim every other: Hex {
    stack_in(tiles, other) == stack_in(old tiles, other) + if other == hex { stack } else { [] }
  }

  for tile in stack { tiles.push((hex, tile)) }
}

// Returns the same stacks in an order that they can be placed in, so that each is on one of the
// starts or beside an earlier one. Returns none if there's no such order.
pub fn outward_from(starts: [Hex], tiles: [(Hex, Tile)]) -> List<(Hex, Tile)>? {
  var waiting = stacks_of(tiles), pending = copy starts, ordered = List<(Hex, Tile)>()
  while pending.pop() is some(hex) {
    stack = waiting.swap_remove(hex) else continue
    add_stack(edit ordered, hex, stack)
    for way in Direction.all { pending.push(hex.neighbor(way)) }
  }

  if waiting.is_empty() { ordered } else { none }
}

fn stacks_of(tiles: [(Hex, Tile)]) -> Map<Hex, List<Tile>> {
  var stacks = Map<Hex, List<Tile>>()
  for (hex, tile) in tiles { stacks.get_or_insert(hex, []).push(tile) }
  stacks
}
