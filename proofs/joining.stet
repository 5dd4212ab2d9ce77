// Why lifting a tile leaves the cluster whole, in terms of cells. Nothing here is compiled.
import ../hex { Hex }
import ../rules {
  can_lift, has_all_or_none, is_attached, is_safe_move, is_sealed, is_whole, height_without,
}
import ./terrain { Terrain, no_cell, side_toward, toward_is_beside }

// Some of the cells.
pub spec data Part { members: List<Bool> }

pub spec fn Part.has(self, cell: Int) -> Bool { @members.get(cell) else false }

// Says whether no occupied cell in the part touches one that's outside it, once `gone` is empty.
pub spec fn is_closed(land: Terrain, gone: Int, part: Part) -> Bool {
  opaque

  every cell in 0..land.heights.size {
    every side in 0..6 {
      spec near = land.beside(cell, side)
      if land.has(cell) and land.has(near) and cell != gone and near != gone {
        part.has(cell) == part.has(near)
      }
    }
  }
}

// Says whether a part has either all of a cell's occupied neighbors or none.
pub spec fn has_all_or_none_around(land: Terrain, cell: Int, part: Part) -> Bool {
  every one in 0..6 {
    every other in 0..6 {
      if land.has(land.beside(cell, one)) and land.has(land.beside(cell, other)) {
        part.has(land.beside(cell, one)) == part.has(land.beside(cell, other))
      }
    }
  }
}

// Says whether a cell's neighbors are all joined to each other without it.
pub spec fn is_bypassed(land: Terrain, cell: Int) -> Bool {
  opaque

  every part: Part {
    if is_closed(land, cell, part) { has_all_or_none_around(land, cell, part) }
  }
}

// Says whether a cell has a tile that nothing depends on.
pub spec fn is_free(land: Terrain, cell: Int) -> Bool {
  land.height(cell) > 1 or (land.has(cell) and is_bypassed(land, cell))
}

pub proof fn free_tile_can_be_lifted(land: Terrain, hex: Hex) {
  require is_free(land, land.cell_of(hex))
  claim can_lift(land, hex)

  if is_whole(land, none) {
    prove every part: SpecSet<Hex> {
      if is_sealed(land, hex, part) { has_all_or_none(land, hex, part) }
    } by {
      rest_is_whole(land, hex, part)
    }
  }
}

pub proof fn free_cell_can_be_lifted(land: Terrain, cell: Int) {
  require is_free(land, cell)
  claim land.has_cell(cell),
    land.cell_of(land.hex_of(cell)) == cell,
    can_lift(land, land.hex_of(cell))

  free_tile_can_be_lifted(land, land.hex_of(cell))
}

// A part that's sealed without the tile can be sealed with it too, by putting it with its
// neighbors.
proof fn rest_is_whole(land: Terrain, hex: Hex, part: SpecSet<Hex>) {
  require is_free(land, land.cell_of(hex)), is_whole(land, none), is_sealed(land, hex, part)
  claim has_all_or_none(land, hex, part)

  // Lifting a tile off a stack leaves the same hexes occupied.
  if land.height_at(hex) == 1 {
    neighbors_go_together(land, hex, part)
    is_inside = any near: Hex {
      near.touches(hex) and land.height_at(near) > 0 and part.has(near)
    }

    larger = if is_inside { part.with_key(hex) } else { part.without(hex) }
    prove is_sealed(land, none, larger)
  }
}

proof fn neighbors_go_together(land: Terrain, hex: Hex, part: SpecSet<Hex>) {
  require land.height_at(hex) == 1, is_bypassed(land, land.cell_of(hex)), is_sealed(land, hex, part)
  claim every one: Hex {
    every other: Hex {
      if hex.touches(one)
          and hex.touches(other)
          and land.height_at(one) > 0
          and land.height_at(other) > 0 {
        part.has(one) == part.has(other)
      }
    }
  } by {
    toward_is_beside(land, hex, side_toward(hex, one), one)
    cells_are_closed(land, hex, part)
  }
}

spec fn cells_in(land: Terrain, part: SpecSet<Hex>) -> Part {
  opaque

  claim every cell in 0..land.hexes.size { result.has(cell) == part.has(land.hexes[cell]) }

  Part { members: land.hexes.map(hex => part.has(hex)) }
}

proof fn cells_are_closed(land: Terrain, hex: Hex, part: SpecSet<Hex>) {
  require is_sealed(land, hex, part)
  claim is_closed(land, land.cell_of(hex), cells_in(land, part))
}

// Tiles that are in one piece stay so when another is put on them or beside them, or nothing is.
pub proof fn landing_keeps_whole(land: Terrain, lifted: Hex?, to: Hex?, after: Terrain) {
  require is_whole(land, lifted)
  require if to is some(hex) { is_attached(land, lifted, hex) }
  require every hex: Hex {
    after.height_at(hex) == height_without(land, lifted, hex) + Int(to == hex)
  }

  require every hex: Hex { height_without(land, lifted, hex) >= 0 }
  claim is_whole(after, none)
}

// After a safe move, the same tile can safely go back.
pub proof fn move_can_be_reversed(land: Terrain, from: Hex, to: Hex, after: Terrain) {
  require is_whole(land, none), is_safe_move(land, from, to)
  require every hex: Hex {
    after.height_at(hex) == height_without(land, from, hex) + Int(to == hex)
  }

  claim is_safe_move(after, to, from)

  // If the tile had touched no other, it would have been a sealed part by itself.
  alone = SpecSet<Hex>().with_key(from)
  prove is_attached(land, from, from) or is_sealed(land, none, alone)
  prove every hex: Hex {
    height_without(after, to, hex) == height_without(land, from, hex)
  }

  prove every part: SpecSet<Hex> {
    is_sealed(after, to, part) == is_sealed(land, from, part)
      and has_all_or_none(after, to, part) == has_all_or_none(land, from, part)
  }
}

// Says whether a cell is occupied or on the rim, once the top tile of `lifted` is in the air.
pub spec fn is_held(land: Terrain, lifted: Int, cell: Int) -> Bool {
  land.height_without(lifted, cell) > 0
    or any side in 0..6 { land.height_without(lifted, land.beside(cell, side)) > 0 }
}

pub proof fn held_is_attached(land: Terrain, hex: Hex) {
  spec cell = land.cell_of(hex)
  claim is_attached(land, none, hex) == (cell >= 0 and is_held(land, no_cell, cell))

  prove every side in 0..6 {
    if cell >= 0 and land.has(land.beside(cell, side)) { is_attached(land, none, hex) }
  }
}

pub proof fn one_hex_is_whole(land: Terrain, hex: Hex) {
  require every other: Hex { other == hex or land.height_at(other) == 0 }
  claim is_whole(land, none)
}
