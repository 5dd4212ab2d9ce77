// The promises of SPEC.md, in the caller's coordinates. The claims on a Cluster are in these words.
// They look only at how high the stack on each hex is, and share nothing with the code.
import ./hex { Hex }
import ./proofs/joining
import ./proofs/stepping
import ./proofs/terrain { Terrain }

// A hex's height while the top tile of `lifted`, if there is one, is in the air.
pub spec fn height_without(land: Terrain, lifted: Hex?, hex: Hex) -> Int {
  land.height_at(hex) - Int(lifted == hex)
}

// Says whether no tile in the part touches one that's outside it.
pub spec fn is_sealed(land: Terrain, lifted: Hex?, part: SpecSet<Hex>) -> Bool {
  every one: Hex {
    every other: Hex {
      if one.touches(other)
          and height_without(land, lifted, one) > 0
          and height_without(land, lifted, other) > 0 {
        part.has(one) == part.has(other)
      }
    }
  }
}

// Says whether the tiles are in one piece: a sealed part has either all of them or none.
pub spec fn is_whole(land: Terrain, lifted: Hex?) -> Bool {
  opaque

  every part: SpecSet<Hex> {
    if is_sealed(land, lifted, part) { has_all_or_none(land, lifted, part) }
  }
}

pub spec fn has_all_or_none(land: Terrain, lifted: Hex?, part: SpecSet<Hex>) -> Bool {
  every one: Hex {
    every other: Hex {
      if height_without(land, lifted, one) > 0 and height_without(land, lifted, other) > 0 {
        part.has(one) == part.has(other)
      }
    }
  }
}

// Says whether a hex has a tile, and lifting the top one wouldn't split the cluster.
pub spec fn can_lift(land: Terrain, hex: Hex) -> Bool {
  land.height_at(hex) > 0 and (not is_whole(land, none) or is_whole(land, hex))
}

// Says whether a tile on this hex is on top of one of the others, or beside one.
pub spec fn is_attached(land: Terrain, lifted: Hex?, hex: Hex) -> Bool {
  any other: Hex {
    height_without(land, lifted, other) > 0 and (other == hex or other.touches(hex))
  }
}

// Says whether a step would pass between two stacks that are taller than those at both of its ends.
// On the table, that's between any two tiles.
pub spec fn is_squeezed(land: Terrain, lifted: Hex, from: Hex, to: Hex) -> Bool {
  level = max(height_without(land, lifted, from), height_without(land, lifted, to))
  any left: Hex {
    any right: Hex {
      left != right
        and flanks(left, from, to)
        and flanks(right, from, to)
        and height_without(land, lifted, left) > level
        and height_without(land, lifted, right) > level
    }
  }
}

pub spec fn flanks(hex: Hex, from: Hex, to: Hex) -> Bool { from.touches(hex) and to.touches(hex) }

// Says whether one tile is under or beside the moving one for the whole of a step.
pub spec fn keeps_contact(land: Terrain, lifted: Hex, from: Hex, to: Hex) -> Bool {
  any other: Hex {
    height_without(land, lifted, other) > 0
      and (other == from or other == to or flanks(other, from, to))
  }
}

pub spec fn is_safe_step(land: Terrain, lifted: Hex, from: Hex, to: Hex) -> Bool {
  opaque

  from.touches(to)
    and keeps_contact(land, lifted, from, to)
    and not is_squeezed(land, lifted, from, to)
}

// Says whether the top tile of a path's first hex can take each of its steps.
pub spec fn is_walk(land: Terrain, path: [Hex]) -> Bool {
  path.size >= 1 and every i in 1..path.size { is_safe_step(land, path[0], path[i - 1], path[i]) }
}

// Says whether a path goes from the table, straight over one or more stacks, to an empty hex.
pub spec fn is_hop(land: Terrain, path: [Hex]) -> Bool {
  path.size >= 3
    and land.height_at(path[0]) == 1
    and land.height_at(path[path.size - 1]) == 0
    and (every i in 1..path.size - 1 { path[i] != path[0] and land.height_at(path[i]) > 0 })
    and path[0].touches(path[1])
    and every i in 2..path.size {
      path[i].q - path[i - 1].q == path[1].q - path[0].q
        and path[i].r - path[i - 1].r == path[1].r - path[0].r
    }
}

// Says whether a move by this path keeps the promises.
pub spec fn is_safe_path(land: Terrain, path: [Hex]) -> Bool {
  opaque

  path.size >= 2 and can_lift(land, path[0]) and (is_walk(land, path) or is_hop(land, path))
}

// A path of any length, which `any` over a list wouldn't cover.
pub spec data Way { hexes: List<Hex> }

// Says whether some safe path leads from one hex to another.
pub spec fn has_safe_path(land: Terrain, from: Hex, to: Hex) -> Bool {
  opaque

  any way: Way { leads_safely(land, way.hexes, from, to) }
}

pub spec fn leads_safely(land: Terrain, path: [Hex], from: Hex, to: Hex) -> Bool {
  is_safe_path(land, path) and path.first() == from and path.last() == to
}

// Says whether a tile that's alone on its hex can safely go over another such tile to an empty hex.
pub spec fn is_carry(land: Terrain, from: Hex, carrier: Hex, to: Hex) -> Bool {
  land.height_at(from) == 1
    and land.height_at(carrier) == 1
    and land.height_at(to) == 0
    and can_lift(land, from)
    and is_safe_step(land, from, from, carrier)
    and is_safe_step(land, from, carrier, to)
}

// Says whether a move's ends keep the cluster whole: its tile isn't pinned, and lands on or beside
// another.
pub spec fn is_safe_move(land: Terrain, from: Hex, to: Hex) -> Bool {
  can_lift(land, from) and is_attached(land, from, to)
}

// The cluster is whole throughout a move by a safe path. That's so while its tile is in the air,
// and with the tile put down on any of the path's hexes, which gives the position `during`.
pub proof fn cluster_is_whole_throughout(land: Terrain, path: [Hex], index: Int, during: Terrain) {
  require is_whole(land, none), is_safe_path(land, path), 0 <= index < path.size
  require every hex: Hex {
    during.height_at(hex) == height_without(land, path[0], hex) + Int(hex == path[index])
  }

  claim is_whole(land, path[0]), is_whole(during, none)

  stepping.path_is_attached(land, path)
  if index > 0 {
    joining.landing_keeps_whole(land, path[0], path[index], during)
  }
}

// So a move that has a safe path also has safe ends.
pub proof fn move_with_a_path_is_safe(land: Terrain, from: Hex, to: Hex) {
  require has_safe_path(land, from, to)
  claim is_safe_move(land, from, to)

  prove every way: Way {
    if leads_safely(land, way.hexes, from, to) { is_safe_move(land, from, to) }
  } by {
    stepping.path_is_attached(land, way.hexes)
  }
}

// No safe path goes from the table to the table between two tiles, even if it's a hop.
pub proof fn no_slide_is_squeezed(land: Terrain, path: [Hex], index: Int, left: Hex, right: Hex) {
  require is_safe_path(land, path), 1 <= index < path.size
  require height_without(land, path[0], path[index - 1]) == 0,
    height_without(land, path[0], path[index]) == 0
  require left != right,
    flanks(left, path[index - 1], path[index]),
    flanks(right, path[index - 1], path[index])
  claim height_without(land, path[0], left) == 0 or height_without(land, path[0], right) == 0
}

// Two tiles that don't touch aren't in one piece, so `is_whole` does rule something out.
pub proof fn two_tiles_apart_are_not_whole(land: Terrain, one: Hex, other: Hex) {
  require one != other, not one.touches(other)
  require every hex: Hex { land.height_at(hex) == Int(hex == one or hex == other) }
  claim not is_whole(land, none)

  part = SpecSet<Hex>().with_key(one)
  prove is_sealed(land, none, part) and not has_all_or_none(land, none, part)
}
