// Lists of tiles with their hexes, which is how a position is saved and loaded.
import ./hex { Direction, Hex }
import ./tile { Tile }

// The tiles that a list has for one hex, in the list's order.
pub spec fn stack_in(tiles: [(Hex, Tile)], hex: Hex) -> [Tile] {
  tiles.filter(entry => entry.0 == hex).map(entry => entry.1)
}

// Says whether a list is in order of r and then q.
pub spec fn is_in_order(tiles: [(Hex, Tile)]) -> Bool {
  every index in 1..tiles.size { not tiles[index - 1].0.comes_after(tiles[index].0) }
}

// Adds a hex's tiles to the end of a list.
pub fn add_stack(edit tiles: List<(Hex, Tile)>, hex: Hex, stack: [Tile]) {
  claim tiles == old tiles + stack.map(tile => (hex, tile))
  claim every other: Hex {
    stack_in(tiles, other) == stack_in(old tiles, other) + if other == hex { stack } else { [] }
  }

  for tile in stack { tiles.push((hex, tile)) }
}

// Says whether each tile is on one of the starts, or on or beside an earlier tile.
pub spec fn grows_from(starts: [Hex], tiles: [(Hex, Tile)]) -> Bool {
  every index in 0..tiles.size { is_reached(starts, tiles[..index], tiles[index].0) }
}

pub spec fn is_reached(starts: [Hex], tiles: [(Hex, Tile)], hex: Hex) -> Bool {
  starts.has(hex) or any other: Hex {
    stack_in(tiles, other).size > 0 and (other == hex or other.touches(hex))
  }
}

// Says whether some of a list's hexes include none of the starts, and touch none of its others.
pub spec fn is_cut_off(starts: [Hex], tiles: [(Hex, Tile)], part: SpecSet<Hex>) -> Bool {
  (any hex: Hex { part.has(hex) }) and every hex: Hex {
    if part.has(hex) {
      stack_in(tiles, hex).size > 0 and not starts.has(hex) and every near: Hex {
        if near.touches(hex) and stack_in(tiles, near).size > 0 { part.has(near) }
      }
    }
  }
}

// Returns the same stacks in an order that they can be placed in, or none if there's no such order.
pub fn outward_from(starts: [Hex], tiles: [(Hex, Tile)]) -> List<(Hex, Tile)>? {
  claim if result is some(ordered) {
    grows_from(starts, ordered)
      and every hex: Hex { stack_in(ordered, hex) == stack_in(tiles, hex) }
  }

  claim result is not none or any part: SpecSet<Hex> { is_cut_off(starts, tiles, part) }

  var waiting = stacks_of(tiles), pending = copy starts, ordered = List<(Hex, Tile)>()
  while pending.pop() is some(hex) {
    invariant every other: Hex {
      stack_in(ordered, other) + (waiting.get(other) else []) == stack_in(tiles, other)
    }

    invariant every _, stack in waiting { stack.size > 0 }
    invariant grows_from(starts, ordered),
      every next in pending { is_reached(starts, ordered, next) }
    invariant every next: Hex {
      if waiting.has(next) and is_reached(starts, ordered, next) { pending.has(next) }
    }

    invariant every other: Hex { not waiting.has(other) or stack_in(ordered, other).size == 0 }

    stack = waiting.swap_remove(hex) else continue
    add_stack(edit ordered, hex, stack)
    for way in Direction.all { pending.push(hex.neighbor(way)) }
  }

  prove waiting.is_empty() or is_cut_off(starts, tiles, SpecSet.of(waiting.keys()))
  if waiting.is_empty() { ordered } else { none }
}

fn stacks_of(tiles: [(Hex, Tile)]) -> Map<Hex, List<Tile>> {
  claim every hex: Hex { (result.get(hex) else []) == stack_in(tiles, hex) }
  claim every _, stack in result { stack.size > 0 }

  var stacks = Map<Hex, List<Tile>>()
  for (hex, tile) in tiles { stacks.get_or_insert(hex, []).push(tile) }
  stacks
}
