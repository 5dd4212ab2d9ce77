// Why a cell that isn't found to be a cut is none. The converse is only tested.
part of cuts

pub spec fn is_ring_of(land: Terrain, cell: Int, neighbors: Ring) -> Bool {
  every side in 0..6 {
    has_bit(neighbors, side) == land.has(land.beside(cell, side))
  }
}

// Says whether there's a way between two cells that avoids `gone`.
spec fn are_joined(land: Terrain, gone: Int, one: Int, other: Int) -> Bool {
  every part: Part {
    if is_closed(land, gone, part) { part.has(one) == part.has(other) }
  }
}

// The walk has come to `at` by this heading, from the arc that it left by, with a gap on its left.
spec fn is_walking(land: Terrain, cell: Int, start: Side, at: Int, heading: Side) -> Bool {
  opaque

  behind = land.beside(at, (heading + 3) % 6)
  land.has(at)
    and land.has(behind)
    and not land.has(land.beside(at, (heading + 4) % 6))
    and are_joined(land, cell, land.beside(cell, start), if at == cell { behind } else { at })
}

proof fn next_step(land: Terrain, cell: Int, start: Side, at: Int, heading: Side, next: Side) {
  require is_walking(land, cell, start, at, heading), at != cell, land.has(land.beside(at, next))
  require every side in 0..6 {
    if (side + 6 - (heading + 4) % 6) % 6 < (next + 6 - (heading + 4) % 6) % 6 {
      not land.has(land.beside(at, side))
    }
  }

  claim is_walking(land, cell, start, land.beside(at, next), next)
}

// Says whether there's a gap on the way from one side round to another, clockwise, and one back.
spec fn is_across_gaps(neighbors: Ring, start: Int, end: Int) -> Bool {
  has_bit(neighbors, end) and not has_bit(neighbors, (end + 1) % 6) and any side in 0..6 {
    not has_bit(neighbors, side) and (side + 6 - start) % 6 < (end + 6 - start) % 6
  }
}

// Says whether the arc that starts at this side is joined to the end of another.
spec fn meets_another_arc(land: Terrain, cell: Int, start: Side) -> Bool {
  opaque

  every neighbors: Ring {
    if is_ring_of(land, cell, neighbors) {
      any end in 0..6 {
        is_across_gaps(neighbors, start, end)
          and are_joined(land, cell, land.beside(cell, start), land.beside(cell, end))
      }
    }
  }
}

proof fn last_step(land: Terrain, cell: Int, start: Side, heading: Side, gap: Side) {
  require is_walking(land, cell, start, cell, heading), land.has(land.beside(cell, start))
  require not land.has(land.beside(cell, gap))
  require every side in 0..6 {
    if (side + 6 - start) % 6 < (gap + 6 - start) % 6 { land.has(land.beside(cell, side)) }
  }

  claim (heading + 4) % 6 == gap or meets_another_arc(land, cell, start)
}

// The sides of a cell whose neighbors are in a part.
pub spec fn sides_in(land: Terrain, cell: Int, part: Part) -> Ring {
  opaque

  claim every side in 0..6 { has_bit(result, side) == part.has(land.beside(cell, side)) }

  ring.of(
    part.has(land.beside(cell, 0)),
    part.has(land.beside(cell, 1)),
    part.has(land.beside(cell, 2)),
    part.has(land.beside(cell, 3)),
    part.has(land.beside(cell, 4)),
    part.has(land.beside(cell, 5)),
  )
}

// Says whether each arc is all inside a part or all outside it.
pub spec fn keeps_arcs(neighbors: Ring, inside: Ring) -> Bool {
  every side in 0..6 {
    if has_bit(neighbors, side) and has_bit(neighbors, (side + 1) % 6) {
      has_bit(inside, side) == has_bit(inside, (side + 1) % 6)
    }
  }
}

pub proof fn closed_part_keeps_arcs(land: Terrain, cell: Int, neighbors: Ring, part: Part) {
  require is_ring_of(land, cell, neighbors), is_closed(land, cell, part)
  claim keeps_arcs(neighbors, sides_in(land, cell, part))

  terrain.sizes_agree(land)
  prove every side in 0..6 {
    if has_bit(neighbors, side) and has_bit(neighbors, (side + 1) % 6) {
      part.has(land.beside(cell, side)) == part.has(land.beside(cell, (side + 1) % 6))
    }
  }
}

pub spec fn is_all_or_none(neighbors: Ring, inside: Ring) -> Bool {
  neighbors & inside == 0 or neighbors & inside == neighbors
}

pub proof fn all_or_none_around(land: Terrain, cell: Int, neighbors: Ring, part: Part) {
  require is_ring_of(land, cell, neighbors), is_all_or_none(neighbors, sides_in(land, cell, part))
  claim has_all_or_none_around(land, cell, part)

  inside = sides_in(land, cell, part)
  prove every one in 0..6 {
    every other in 0..6 {
      if has_bit(neighbors, one) and has_bit(neighbors, other) {
        has_bit(inside, one) == has_bit(inside, other)
      }
    }
  } by bits
}

spec fn matches_another_arc(neighbors: Ring, inside: Ring, start: Int) -> Bool {
  any end in 0..6 {
    is_across_gaps(neighbors, start, end) and has_bit(inside, start) == has_bit(inside, end)
  }
}

// There are at most three arcs, so if each meets another, they all meet.
proof fn arcs_that_match_agree(neighbors: Ring, inside: Ring) {
  require keeps_arcs(neighbors, inside)

  spec starts = ring.arc_starts(neighbors)
  spec first = starts.trailing_zeros()
  claim if starts.count_ones() <= 1 { is_all_or_none(neighbors, inside) } by bits
  claim if starts.count_ones() == 2 and matches_another_arc(neighbors, inside, first) {
    is_all_or_none(neighbors, inside)
  } by bits

  claim if starts.count_ones() > 2
      and matches_another_arc(neighbors, inside, first)
      and matches_another_arc(neighbors, inside, first + 2)
      and matches_another_arc(neighbors, inside, first + 4) {
    is_all_or_none(neighbors, inside)
  } by bits
}

proof fn meeting_arcs_match(land: Terrain, cell: Int, neighbors: Ring, start: Side, part: Part) {
  require is_ring_of(land, cell, neighbors), is_closed(land, cell, part)
  claim if meets_another_arc(land, cell, start) {
    matches_another_arc(neighbors, sides_in(land, cell, part), start)
  }
}

// This is what `is_cut` finds out before it returns false.
spec fn do_arcs_meet(land: Terrain, cell: Int, starts: Ring) -> Bool {
  first = starts.trailing_zeros()
  if starts.count_ones() <= 1 { return true }
  if starts.count_ones() == 2 { return first < 6 and meets_another_arc(land, cell, first) }
  first < 2
    and meets_another_arc(land, cell, first)
    and meets_another_arc(land, cell, first + 2)
    and meets_another_arc(land, cell, first + 4)
}

pub proof fn arcs_that_meet_bypass(land: Terrain, cell: Int, neighbors: Ring) {
  require is_ring_of(land, cell, neighbors)

  spec starts = ring.arc_starts(neighbors)
  claim if starts.count_ones() > 2 { starts == 0b010101 or starts == 0b101010 } by bits
  claim if do_arcs_meet(land, cell, starts) { is_bypassed(land, cell) }

  first = starts.trailing_zeros()
  if do_arcs_meet(land, cell, starts) {
    prove every part: Part {
      if is_closed(land, cell, part) { has_all_or_none_around(land, cell, part) }
    } by {
      closed_part_keeps_arcs(land, cell, neighbors, part)
      arcs_that_match_agree(neighbors, sides_in(land, cell, part))
      if first < 6 { meeting_arcs_match(land, cell, neighbors, first, part) }

      all_or_none_around(land, cell, neighbors, part)
    }
  }
}
