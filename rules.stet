// The promises of SPEC.md, in the caller's coordinates. The claims on a Cluster are in these words.
// They look only at how high the stack on each hex is, and share nothing with the code.
import ./hex { Hex }
import ./terrain { Terrain }

// A hex's height while the top tile of `lifted`, if there is one, is in the air.
pub spec fn height_without(land: Terrain, lifted: Hex?, hex: Hex) -> Int {
  land.height_at(hex) - Int(lifted == hex)
}

// Says whether no tile in the part touches one that's outside it.
pub spec fn is_sealed(land: Terrain, lifted: Hex?, part: SpecSet<Hex>) -> Bool {
  every one: Hex {
    every other: Hex {
      if one.touches(other)
          and height_without(land, lifted, one) > 0
          and height_without(land, lifted, other) > 0 {
        part.has(one) == part.has(other)
      }
    }
  }
}

// Says whether the tiles are in one piece: a sealed part has either all of them or none.
pub spec fn is_whole(land: Terrain, lifted: Hex?) -> Bool {
  opaque

  every part: SpecSet<Hex> {
    if is_sealed(land, lifted, part) { has_all_or_none(land, lifted, part) }
  }
}

pub spec fn has_all_or_none(land: Terrain, lifted: Hex?, part: SpecSet<Hex>) -> Bool {
  every one: Hex {
    every other: Hex {
      if height_without(land, lifted, one) > 0 and height_without(land, lifted, other) > 0 {
        part.has(one) == part.has(other)
      }
    }
  }
}

// Says whether a hex has a tile, and lifting the top one wouldn't split the cluster.
pub spec fn can_lift(land: Terrain, hex: Hex) -> Bool {
  land.height_at(hex) > 0 and (not is_whole(land, none) or is_whole(land, hex))
}

// Says whether a tile on this hex is on top of one of the others, or beside one.
pub spec fn is_attached(land: Terrain, lifted: Hex?, hex: Hex) -> Bool {
  any other: Hex {
    height_without(land, lifted, other) > 0 and (other == hex or other.touches(hex))
  }
}

// Two tiles that don't touch aren't in one piece, so `is_whole` does rule something out.
pub proof fn two_tiles_apart_are_not_whole(land: Terrain, one: Hex, other: Hex) {
  require one != other, not one.touches(other)
  require every hex: Hex { land.height_at(hex) == Int(hex == one or hex == other) }
  claim not is_whole(land, none)

  part = SpecSet<Hex>().with_key(one)
  prove is_sealed(land, none, part) and not has_all_or_none(land, none, part)
}
