part of tracks

// A cell's occupied neighbors, while the top tile of `lifted` is in the air.
pub spec fn ring_of(land: Terrain, lifted: Int, cell: Int) -> Ring {
  opaque

  claim every side in 0..6 {
    has_bit(result, side) == (land.height_without(lifted, cell + offsets[side]) > 0)
  }

  ring.of(
    land.height_without(lifted, cell + offsets[0]) > 0,
    land.height_without(lifted, cell + offsets[1]) > 0,
    land.height_without(lifted, cell + offsets[2]) > 0,
    land.height_without(lifted, cell + offsets[3]) > 0,
    land.height_without(lifted, cell + offsets[4]) > 0,
    land.height_without(lifted, cell + offsets[5]) > 0,
  )
}

// Where `next` leads, whichever copy of the tracks is asked.
pub spec fn onward(land: Terrain, lifted: Int, previous: Int, cell: Int) -> Int {
  2 * cell - previous - bias + bend_by_ring[ring_of(land, lifted, cell)]
}

spec fn bend_at(land: Terrain, cell: Int) -> Int { bend_by_ring[ring_of(land, no_cell, cell)] }

pub spec fn is_saved(saved: Saved, land: Terrain, cell: Int) -> Bool {
  saved.above == bend_at(land, cell - width) + 0x100 * bend_at(land, cell - width + 1)
    and saved.below == bend_at(land, cell + width - 1) + 0x100 * bend_at(land, cell + width)
    and saved.beside
      == bend_at(land, cell - 1)
        + 0x100 * bend_at(land, cell)
        + 0x1_0000 * bend_at(land, cell + 1)
        + 0x100_0000 * bend_at(land, cell + 2)
}

pub proof fn grid_has_ring(grid: SmallGrid, land: Terrain, cell: SmallCell) {
  require shows(grid, land, no_cell)
  claim grid.ring_of(cell) == ring_of(land, no_cell, cell)
}

proof fn ring_loses_lifted(grid: SmallGrid, land: Terrain, cell: InnerCell, side: ring.Side) {
  require shows(grid, land, no_cell), land.height(cell) == 1

  spec near = cell + offsets[side]
  spec rest = u32(grid.bytes[near]) & ring.all_but_opposite(side)
  claim rest == ring_of(land, cell, near)

  prove every other in 0..6 {
    has_bit(rest, other) == (has_bit(grid.bytes[near], other) and other != (side + 3) % 6)
  }

  prove every other in 0..6 { (near + offsets[other] == cell) == (other == (side + 3) % 6) }

  ring.same_sides(rest, ring_of(land, cell, near))
}

proof fn other_rings_are_kept(land: Terrain, cell: Int) {
  claim every other in 0..area {
    (any side in 0..6 { other == cell + offsets[side] })
      or ring_of(land, cell, other) == ring_of(land, no_cell, other)
  }
}

// Says whether a bend leads from one of a cell's slides to another.
spec fn leads_on(slides: Ring, bend: Int, side: Int) -> Bool {
  require 0 <= side < 6

  any other in 0..6 {
    other != side and has_bit(slides, other) and bend == bias + offsets[side] + offsets[other]
  }
}

proof fn table_is_right(occupied: Ring) {
  spec (slides, bend) = (ring.slides(occupied), bend_by_ring[occupied])
  claim if bend >= junction_flag { bend - junction_flag == slides and slides.count_ones() == 4 }

  claim every side in 0..6 {
    if bend < junction_flag and has_bit(slides, side) { leads_on(slides, bend, side) }
  }
}

pub proof fn slides_of_ring(land: Terrain, lifted: Int, cell: Int) {
  require land.height_without(lifted, cell) == 0
  claim every side in 0..6 {
    if has_bit(ring.slides(ring_of(land, lifted, cell)), side) {
      is_slide(land, lifted, cell, cell + offsets[side])
    }
  } by {
    prove slides_toward(land, lifted, cell, side)
  }
}

// A slide can be taken back, so the way that a tile came by is one of the two in its cell's bend.
proof fn track_goes_on(land: Terrain, lifted: Int, previous: Int, cell: Int) {
  spec occupied = ring_of(land, lifted, cell)
  spec next = onward(land, lifted, previous, cell)
  claim if is_slide(land, lifted, previous, cell) and bend_by_ring[occupied] < junction_flag {
    is_slide(land, lifted, cell, next) and next != previous
  }

  if is_slide(land, lifted, previous, cell) and bend_by_ring[occupied] < junction_flag {
    side = side_between(previous, cell)
    back = (side + 3) % 6
    prove previous == cell + offsets[back] and slides_toward(land, lifted, cell, back)

    prove has_bit(ring.slides(occupied), back)
    table_is_right(occupied)
    slides_of_ring(land, lifted, cell)
  }
}

spec fn side_between(from: Int, to: Int) -> Int {
  opaque

  claim 0 <= result < 6
  claim every side in 0..6 {
    if to == from + offsets[side] { result == side }
  }

  offsets.find_where(offset => to == from + offset) else 0
}

// A slide on the tracks never squeezes between two tiles, and never lets go of the cluster.
pub proof fn slide_is_safe(land: Terrain, lifted: Int, from: Int, to: Int) {
  require land.width == width, land.has(lifted), is_slide(land, lifted, from, to)
  claim rules.is_safe_step(land, land.hex_of(lifted), land.hex_of(from), land.hex_of(to))
  claim land.height_without(lifted, to) == 0

  side = side_between(from, to)
  stepping.step_is_safe(land, lifted, from, side)
}
