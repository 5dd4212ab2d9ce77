part of carries

// Says which of a hex's first few sides have a stack that's taller than this.
spec fn has_taller(land: Terrain, hex: Hex, height: Int, sides: Ring, count: Int) -> Bool {
  every side in 0..count {
    every near: Hex {
      if is_toward(hex, side, near) { has_bit(sides, side) == (land.height_at(near) > height) }
    }
  }
}

// Only two stacks of two or more can block a step to or from the top of a tile.
proof fn open_side_is_safe(
  land: Terrain,
  lifted: Hex,
  carrier: Hex,
  tall: Ring,
  side: Side,
  near: Hex,
) {
  require land.height_at(carrier) == 1, lifted != carrier, is_toward(carrier, side, near)
  require has_taller(land, carrier, 1, tall, 6), not has_bit(ring.gates(tall), side)
  claim is_safe_step(land, lifted, near, carrier), is_safe_step(land, lifted, carrier, near)

  prove not (has_bit(tall, (side + 5) % 6) and has_bit(tall, (side + 1) % 6))

  // The step has no flanks but those two.
  prove every flank: Hex {
    if rules.flanks(flank, carrier, near) {
      is_toward(carrier, (side + 5) % 6, flank) or is_toward(carrier, (side + 1) % 6, flank)
    }
  }
}
