// Why the tiles around a hole are joined to each other, though the code never walks round it.
// Nothing here is compiled.
//
// Take the tiles of a closed part, and a hole. The border between them can't just stop, except at
// the cell that has been lifted, so as many borders arrive there as leave. To count them, give each
// edge between two cells a crossing of 1, -1 or 0. These add up to 0 around every small loop of
// cells that avoids the lifted one, and over all the loops too, so they do around that cell.
import ../cuts { closed_part_keeps_arcs, is_all_or_none, is_ring_of, keeps_arcs, sides_in }
import ../ring { Ring, all_sides }
import ./joining { Part, has_all_or_none_around, is_bypassed, is_closed }
import ./terrain { Terrain }

// Says whether a part is some empty cells that have no way out.
pub spec fn is_enclosed(land: Terrain, hole: Part) -> Bool {
  every cell in 0..hole.members.size {
    if hole.has(cell) {
      not land.has(cell) and every side in 0..6 {
        land.has(land.beside(cell, side)) or hole.has(land.beside(cell, side))
      }
    }
  }
}

spec data Border { land: Terrain, gone: Int, part: Part, hole: Part }

spec fn Border.is_valid(self) -> Bool {
  @land.has(@gone) and is_closed(@land, @gone, @part) and is_enclosed(@land, @hole)
}

spec fn Border.has_tile(self, cell: Int) -> Bool {
  cell != @gone and @land.has(cell) and @part.has(cell)
}

// It's 1 for a step from one of the part's tiles into the hole, and -1 for a step back.
spec fn Border.crossing(self, from: Int, to: Int) -> Int {
  Int(@has_tile(from) and @hole.has(to)) - Int(@hole.has(from) and @has_tile(to))
}

// The crossings around the four cells of which this is the first.
spec fn Border.around(self, cell: Int) -> Int {
  below = cell + @land.width
  @crossing(cell, cell + 1)
    + @crossing(cell + 1, below + 1)
    + @crossing(below + 1, below)
    + @crossing(below, cell)
}

// The eastward crossings from a run of cells.
spec fn Border.along(self, first: Int, count: Int) -> Int {
  if count <= 0 {
    0
  } else {
    @along(first, count - 1) + @crossing(first + count - 1, first + count)
  }
}

// The crossings on the line below all the loops before this cell's. Every other edge cancels.
spec fn Border.before(self, cell: Int) -> Int {
  @crossing(cell, cell + @land.width) - @along(cell, @land.width)
}

// The crossings around the four loops that have the lifted cell, of those before this cell's.
spec fn Border.near_gone(self, end: Int) -> Int {
  width = @land.width
  (if @gone - width - 1 < end { @around(@gone - width - 1) } else { 0 })
    + (if @gone - width < end { @around(@gone - width) } else { 0 })
    + (if @gone - 1 < end { @around(@gone - 1) } else { 0 })
    + (if @gone < end { @around(@gone) } else { 0 })
}

proof fn triangle_is_even(border: Border, a: Int, side: Int) {
  spec b = border.land.beside(a, side)
  spec c = border.land.beside(a, (side + 1) % 6)

  require border.is_valid(), 0 <= side < 6, a != border.gone, b != border.gone, c != border.gone

  claim border.crossing(a, b) + border.crossing(b, c) + border.crossing(c, a) == 0

  terrain.step_has_same_flanks(border.land, a, side)
}

proof fn run_shifts(border: Border, first: Int, count: Int) {
  require count >= 0
  claim border.along(first + 1, count)
    == border.along(first, count)
      - border.crossing(first, first + 1)
      + border.crossing(first + count, first + count + 1)

  if count > 0 { run_shifts(border, first, count - 1) }
}

proof fn loops_add_up(border: Border, end: Int) {
  spec width = border.land.width

  require border.is_valid(), end >= -width - 1
  decreases end + width + 1

  claim border.before(end) == border.near_gone(end)

  terrain.sizes_agree(border.land)
  if end > -width - 1 {
    cell = end - 1
    loops_add_up(border, cell)
    run_shifts(border, cell, width)

    // Moving the line on by one cell adds just the loop that it passes.
    prove border.before(end) == border.before(cell) + border.around(cell)
    if cell != border.gone
        and cell + 1 != border.gone
        and cell + width != border.gone
        and cell + width + 1 != border.gone {
      triangle_is_even(border, cell, 0)
      triangle_is_even(border, cell + 1, 1)
    }
  }
}

// The crossing from one of a cell's neighbors to the next.
spec fn crossing_at(land: Terrain, cell: Int, part: Part, hole: Part, side: Int) -> Int {
  (from, to) = (land.beside(cell, side), land.beside(cell, (side + 1) % 6))
  Int(land.has(from) and part.has(from) and hole.has(to))
    - Int(hole.has(from) and land.has(to) and part.has(to))
}

proof fn crossings_cancel(land: Terrain, cell: Int, part: Part, hole: Part) {
  require land.has(cell), is_closed(land, cell, part), is_enclosed(land, hole)
  claim crossing_at(land, cell, part, hole, 0)
      + crossing_at(land, cell, part, hole, 1)
      + crossing_at(land, cell, part, hole, 2)
      + crossing_at(land, cell, part, hole, 3)
      + crossing_at(land, cell, part, hole, 4)
      + crossing_at(land, cell, part, hole, 5)
    == 0

  border = Border { land, gone: cell, part, hole }
  (width, size) = (land.width, land.heights.size)
  terrain.sizes_agree(land)
  loops_add_up(border, size)
  prove border.around(cell - width - 1)
      + border.around(cell - width)
      + border.around(cell - 1)
      + border.around(cell)
    == 0
  triangle_is_even(border, cell - width - 1, 0)
  triangle_is_even(border, cell + 1, 1)
  prove not border.hole.has(cell)
}

// The same, from the masks of the neighbors that are the part's tiles and that are in the hole.
spec fn crossing_in(tiles: Ring, in_hole: Ring, side: Int) -> Int {
  next = (side + 1) % 6
  Int(has_bit(tiles, side) and has_bit(in_hole, next))
    - Int(has_bit(in_hole, side) and has_bit(tiles, next))
}

spec fn total_crossing(tiles: Ring, in_hole: Ring) -> Int {
  crossing_in(tiles, in_hole, 0)
    + crossing_in(tiles, in_hole, 1)
    + crossing_in(tiles, in_hole, 2)
    + crossing_in(tiles, in_hole, 3)
    + crossing_in(tiles, in_hole, 4)
    + crossing_in(tiles, in_hole, 5)
}

// Says whether at most one of a cell's gaps is in the hole, and at most one isn't.
pub spec fn has_gaps_apart(neighbors: Ring, in_hole: Ring) -> Bool {
  gaps = ring.arc_starts(neighbors ^ all_sides)
  (gaps & ~in_hole).count_ones() <= 1 and (gaps & in_hole).count_ones() <= 1
}

// Says whether each gap is all in the hole or all outside it.
spec fn keeps_gaps(neighbors: Ring, in_hole: Ring) -> Bool {
  neighbors & in_hole == 0 and keeps_arcs(neighbors ^ all_sides, in_hole)
}

proof fn arcs_beside_one_hole_agree(neighbors: Ring, inside: Ring, in_hole: Ring) {
  require keeps_arcs(neighbors, inside),
    keeps_gaps(neighbors, in_hole),
    has_gaps_apart(neighbors, in_hole)
  require total_crossing(neighbors & inside, in_hole) == 0
  claim is_all_or_none(neighbors, inside) by bits
}

proof fn hole_keeps_gaps(land: Terrain, cell: Int, neighbors: Ring, hole: Part, in_hole: Ring) {
  require is_ring_of(land, cell, neighbors), is_enclosed(land, hole)
  require every side in 0..6 { has_bit(in_hole, side) == hole.has(land.beside(cell, side)) }
  claim keeps_gaps(neighbors, in_hole)

  prove every side in 0..6 {
    spec next = (side + 1) % 6
    not (has_bit(neighbors, side) and has_bit(in_hole, side))
      and (has_bit(neighbors, side)
        or has_bit(neighbors, next)
        or has_bit(in_hole, side) == has_bit(in_hole, next))
  } by {
    terrain.step_has_same_flanks(land, cell, side)
    prove land.beside(land.beside(cell, (side + 1) % 6), (side + 5) % 6) == land.beside(cell, side)
  }
}

// A cell with one gap in a hole and one outside it is on a loop, and so isn't a cut.
pub proof fn loop_bypasses(land: Terrain, cell: Int, neighbors: Ring, hole: Part, in_hole: Ring) {
  require land.has(cell), is_ring_of(land, cell, neighbors), is_enclosed(land, hole)
  require every side in 0..6 { has_bit(in_hole, side) == hole.has(land.beside(cell, side)) }
  require has_gaps_apart(neighbors, in_hole)
  claim is_bypassed(land, cell)

  hole_keeps_gaps(land, cell, neighbors, hole, in_hole)
  prove every part: Part {
    if is_closed(land, cell, part) { has_all_or_none_around(land, cell, part) }
  } by {
    inside = sides_in(land, cell, part)
    closed_part_keeps_arcs(land, cell, neighbors, part)
    crossings_cancel(land, cell, part, hole)
    prove every side in 0..6 {
      crossing_in(neighbors & inside, in_hole, side) == crossing_at(land, cell, part, hole, side)
    }

    arcs_beside_one_hole_agree(neighbors, inside, in_hole)
  }
}
