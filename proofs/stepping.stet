// Why a step or a hop from cell to cell is safe, in the words of rules.stet. Nothing here is
// compiled.
import ../hex { Hex }
import ../line
import ../ring { Ring }
import ../rules {
  can_lift, has_safe_path, height_without, is_attached, is_hop, is_safe_path, is_safe_step, is_walk,
}
import ./terrain { Terrain, is_toward }

// The heights at both ends of a step, and on both flanks, while the tile from `start` is in the
// air.
spec fn heights_at(land: Terrain, start: Int, cell: Int, side: Int) -> (Int, Int, Int, Int) {
  (
    land.height_without(start, cell),
    land.height_without(start, land.beside(cell, side)),
    land.height_without(start, land.beside(cell, (side + 5) % 6)),
    land.height_without(start, land.beside(cell, (side + 1) % 6)),
  )
}

pub spec fn is_blocked(land: Terrain, start: Int, cell: Int, side: Int) -> Bool {
  (from, to, left, right) = heights_at(land, start, cell, side)
  left > from and left > to and right > from and right > to
}

pub spec fn may_step(land: Terrain, start: Int, cell: Int, side: Int) -> Bool {
  (from, to, left, right) = heights_at(land, start, cell, side)
  0 <= side < 6 and from + to + left + right > 0 and not is_blocked(land, start, cell, side)
}

pub spec fn is_ring_without(land: Terrain, start: Int, cell: Int, neighbors: Ring) -> Bool {
  every side in 0..6 {
    has_bit(neighbors, side) == (land.height_without(start, land.beside(cell, side)) > 0)
  }
}

// Says whether the tile can take a step to each of these sides.
pub spec fn may_step_to(land: Terrain, start: Int, cell: Int, sides: Ring) -> Bool {
  every side in 0..6 {
    if has_bit(sides, side) { may_step(land, start, cell, side) }
  }
}

pub proof fn slides_are_steps(land: Terrain, start: Int, cell: Int, neighbors: Ring) {
  require is_ring_without(land, start, cell, neighbors)
  claim may_step_to(land, start, cell, ring.slides(neighbors))
}

// A step's ends stand for neighboring hexes, since one of them or one of its flanks is occupied.
pub proof fn step_is_toward(land: Terrain, start: Int, cell: Int, side: Int) {
  require may_step(land, start, cell, side)

  spec to = land.beside(cell, side)
  claim land.has_cell(cell), land.has_cell(to), is_toward(land.hex_of(cell), side, land.hex_of(to))

  terrain.step_has_same_flanks(land, cell, side)
}

proof fn heights_agree(land: Terrain, start: Int, cell: Int) {
  require land.has(start), land.has_cell(cell)
  claim height_without(land, land.hex_of(start), land.hex_of(cell))
    == land.height_without(start, cell)
}

proof fn neighbor_has_its_height(land: Terrain, start: Int, cell: Int, side: Int) {
  require land.has(start), land.has_cell(cell), 0 <= side < 6

  spec near = land.beside(cell, side)
  claim every hex: Hex {
    if is_toward(land.hex_of(cell), side, hex) and land.height_at(hex) > 0 {
      hex == land.hex_of(near) and land.has(near)
    }
  }

  claim if land.has(near) {
    is_toward(land.hex_of(cell), side, land.hex_of(near))
      and height_without(land, land.hex_of(start), land.hex_of(near))
        == land.height_without(start, near)
  }
}

pub proof fn step_is_safe(land: Terrain, start: Int, cell: Int, side: Int) {
  require land.has(start), may_step(land, start, cell, side)

  spec near = land.beside(cell, side)
  claim land.has_cell(cell),
    land.has_cell(near),
    is_toward(land.hex_of(cell), side, land.hex_of(near))
  claim is_safe_step(land, land.hex_of(start), land.hex_of(cell), land.hex_of(near))

  step_is_toward(land, start, cell, side)
  heights_agree(land, start, cell)
  neighbor_has_its_height(land, start, cell, (side + 5) % 6)
  neighbor_has_its_height(land, start, cell, (side + 1) % 6)
}

// Says whether a path leaves the table and goes straight to one side, over nothing but tiles.
pub spec fn is_line(land: Terrain, side: Int, path: [Hex]) -> Bool {
  path.size >= 1
    and land.height_at(path[0]) == 1
    and (every i in 1..path.size { is_toward(path[i - 1], side, path[i]) })
    and every i in 1..path.size - 1 { land.height_at(path[i]) > 0 }
}

pub proof fn line_goes_on(land: Terrain, side: Int, path: [Hex], cell: Int) {
  require 0 <= side < 6, is_line(land, side, path), land.has(cell), path.last() == land.hex_of(cell)

  spec near = land.beside(cell, side)
  claim land.has_cell(near), is_line(land, side, path + [land.hex_of(near)])
  claim land.height_at(land.hex_of(near)) == land.height(near)
}

pub proof fn line_is_hop(land: Terrain, side: Int, path: [Hex]) {
  require 0 <= side < 6, is_line(land, side, path), path.size >= 3
  require land.height_at(path[path.size - 1]) == 0 or path[path.size - 1] == path[0]
  claim is_hop(land, path)

  prove every i in 1..path.size { path[i] != path[0] } by { line.goes_forward(path, side, i) }
}

pub proof fn step_is_attached(land: Terrain, lifted: Hex, from: Hex, to: Hex) {
  require is_safe_step(land, lifted, from, to)
  claim is_attached(land, lifted, to)
}

pub proof fn path_is_attached(land: Terrain, path: [Hex]) {
  require is_safe_path(land, path)
  claim path.size >= 2, can_lift(land, path[0])
  claim every index in 1..path.size { is_attached(land, path[0], path[index]) } by {
    if is_walk(land, path) {
      step_is_attached(land, path[0], path[index - 1], path[index])
    } else if index < path.size - 1 {
      prove height_without(land, path[0], path[index]) > 0
    }
  }
}

pub proof fn path_joins_its_ends(land: Terrain, path: [Hex], from: Hex, to: Hex) {
  require rules.leads_safely(land, path, from, to)
  claim has_safe_path(land, from, to)
}

pub proof fn carry_is_safe(land: Terrain, from: Hex, carrier: Hex, to: Hex) {
  require rules.is_carry(land, from, carrier, to)
  claim is_safe_path(land, [from, carrier, to]), has_safe_path(land, from, to)
}
