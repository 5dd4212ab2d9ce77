part of key

// The exclusive or of a term for each tile.
spec fn total(anchor: Hex, tiles: SpecSet<Placed>) -> u64 {
  decreases tiles.size()

  first = tiles.keys().first() else return 0
  total(anchor, tiles.without(first)) ^ term(anchor, first.hex, first.level, first.tile)
}

spec fn toggled(anchor: Hex, tiles: SpecSet<Placed>, placed: Placed) -> SpecSet<Placed> {
  opaque

  claim every other: Placed { result.has(other) == (tiles.has(other) != (other == placed)) }
  claim total(anchor, result)
    == total(anchor, tiles) ^ term(anchor, placed.hex, placed.level, placed.tile)

  if tiles.has(placed) {
    any_can_go_first(anchor, tiles, placed)
    tiles.without(placed)
  } else {
    any_can_go_first(anchor, tiles.with_key(placed), placed)
    same_tiles_same_total(anchor, tiles.with_key(placed).without(placed), tiles)
    tiles.with_key(placed)
  }
}

// So the order in which the tiles came doesn't matter.
proof fn any_can_go_first(anchor: Hex, tiles: SpecSet<Placed>, placed: Placed) {
  require tiles.has(placed)
  decreases (tiles.size(), 0)
  claim total(anchor, tiles)
    == total(anchor, tiles.without(placed)) ^ term(anchor, placed.hex, placed.level, placed.tile)

  first = tiles.keys()[0]
  if first != placed {
    any_can_go_first(anchor, tiles.without(first), placed)
    any_can_go_first(anchor, tiles.without(placed), first)
    same_tiles_same_total(
      anchor,
      tiles.without(first).without(placed),
      tiles.without(placed).without(first),
    )
    either_order(
      total(anchor, tiles.without(first).without(placed)),
      term(anchor, first.hex, first.level, first.tile),
      term(anchor, placed.hex, placed.level, placed.tile),
    )
  }
}

proof fn either_order(rest: u64, one: u64, other: u64) {
  claim (rest ^ one) ^ other == (rest ^ other) ^ one
}

proof fn same_tiles_same_total(anchor: Hex, one: SpecSet<Placed>, other: SpecSet<Placed>) {
  require one == other
  decreases (one.size(), 1)
  claim total(anchor, one) == total(anchor, other)

  if one.keys().first() is some(first) {
    any_can_go_first(anchor, other, first)
    same_tiles_same_total(anchor, one.without(first), other.without(first))
  }
}

// A tile adds the same to the key if it and the anchor have drifted together.
pub proof fn drift_is_ignored(
  anchor: Hex,
  hex: Hex,
  new_anchor: Hex,
  new_hex: Hex,
  level: Level,
  tile: Tile,
) {
  require new_hex.q - hex.q == new_anchor.q - anchor.q
  require new_hex.r - hex.r == new_anchor.r - anchor.r
  claim term(new_anchor, new_hex, level, tile) == term(anchor, hex, level, tile)
}

proof fn table_has_each_place(anchor: SmallCell, cell: SmallCell) {
  claim if spread(anchor) <= spread(cell) {
    near.places[spread(cell) - spread(anchor)]
      == place(cell % width - anchor % width, cell / width - anchor / width)
  }

  prove spread(cell) == cell % width + 2 * width * (cell / width) by bits
}

// Says whether each tile of one set is in the other, once the anchor has drifted.
pub spec fn drifts_into(
  from: Hex,
  to: Hex,
  tiles: SpecSet<Placed>,
  others: SpecSet<Placed>,
) -> Bool {
  every placed: Placed {
    if tiles.has(placed) {
      drifted(from, to, placed.hex) is some(hex) and others.has(Placed { ..placed, hex })
    }
  }
}

// Returns none if that's past the end of the numbers.
pub spec fn drifted(from: Hex, to: Hex, hex: Hex) -> Hex? {
  (q, r) = (hex.q + to.q - from.q, hex.r + to.r - from.r)
  if Int.min_value() <= q <= Int.max_value() and Int.min_value() <= r <= Int.max_value() {
    Hex { q, r }
  } else {
    none
  }
}

proof fn drifted_tiles_same_total(
  from: Hex,
  to: Hex,
  tiles: SpecSet<Placed>,
  others: SpecSet<Placed>,
) {
  require drifts_into(from, to, tiles, others), drifts_into(to, from, others, tiles)
  decreases tiles.size()
  claim total(from, tiles) == total(to, others)

  if tiles.keys().first() is some(first) and drifted(from, to, first.hex) is some(hex) {
    twin = Placed { ..first, hex }
    any_can_go_first(to, others, twin)
    drift_is_ignored(from, first.hex, to, hex, first.level, first.tile)
    drifted_tiles_same_total(from, to, tiles.without(first), others.without(twin))
  } else {
    prove others.keys().first() is none
  }
}

pub proof fn drifted_keys_are_equal(one: PositionKey, other: PositionKey) {
  require drifts_into(one.anchor, other.anchor, one.tiles, other.tiles)
  require drifts_into(other.anchor, one.anchor, other.tiles, one.tiles)
  claim one.value == other.value

  drifted_tiles_same_total(one.anchor, other.anchor, one.tiles, other.tiles)
}
