// Finds the cells whose removal would split a connected set.
//
// A cell's neighbors form up to three arcs, with gaps between them. Each arc holds together by
// itself, so the question is whether the arcs also meet somewhere else. If two do, they enclose a
// gap, and so the set has a hole. Most clusters have none, and then the neighbors alone decide.
part proofs/cuts

import ./grid { Grid, shows }
import ./proofs/joining { Part, has_all_or_none_around, is_bypassed, is_closed }
import ./proofs/terrain { Terrain, no_cell }
import ./ring { Ring, Side, all_sides }
import ./window { Cell }

// A count of holes starts from this. It's really the holes less the parts, plus one (Euler's
// formula), so the cells of a connected set can be added in any order.
pub const holes_of_nothing = 1

// Returns what the count gains when a cell with these neighbors joins the set. Joining two arcs
// closes a loop, and a cell with no gap at all fills a hole.
pub fn holes_added(neighbors: Ring) -> Int { ring.arc_starts(neighbors).count_ones() - 1 }

internal inline fn is_cut(
  occupied: any Grid,
  cell: Cell,
  has_holes: Bool,
  land: ProofOnly<Terrain>,
) -> Bool {
  proved require shows(occupied, land, no_cell), land.has(cell)
  claim result or is_bypassed(land, cell)

  neighbors = ring_in(occupied, cell, land)
  starts = ring.arc_starts(neighbors)
  arc_count = starts.count_ones()
  proof arcs_that_meet_bypass(land, cell, neighbors)
  if arc_count <= 1 { return false }
  if not has_holes { return true }

  // Of two arcs, either both hang alone or neither does.
  if arc_count == 2 {
    return hangs_alone(occupied, cell, starts.trailing_zeros(), land)
  }

  // Three arcs are single tiles, on every other side.
  first = starts.trailing_zeros()
  hangs_alone(occupied, cell, first, land)
    or hangs_alone(occupied, cell, first + 2, land)
    or hangs_alone(occupied, cell, first + 4, land)
}

inline fn ring_in(occupied: any Grid, cell: Cell, land: ProofOnly<Terrain>) -> Ring {
  proved require shows(occupied, land, no_cell)
  claim is_ring_of(land, cell, result)

  occupied.ring(cell)
}

// Says whether the arc that starts at this side is joined to the others only by the cell. It walks
// along the edge of the set, with empty cells on its left, until it's back at the cell. If it
// comes back through the arc that it left by, it has gone all the way around what hangs there.
fn hangs_alone(occupied: any Grid, cell: Cell, start: Side, land: ProofOnly<Terrain>) -> Bool {
  proved require shows(occupied, land, no_cell), land.has(cell)
  proved require land.has(land.beside(cell, start)),
    not land.has(land.beside(cell, (start + 5) % 6))
  claim result or meets_another_arc(land, cell, start)

  offsets = occupied.offsets()
  var heading = start, at: Cell = cell + offsets[start]
  while at != cell {
    invariant is_walking(land, cell, start, at, heading)

    next = ring.first_from(ring_in(occupied, at, land), ring.turned(heading, 4))
    proof next_step(land, cell, start, at, heading, next)
    heading = next
    at += offsets[heading]
  }

  // The walk enters by the last side of an arc, so the side after that one starts a gap.
  neighbors = ring_in(occupied, cell, land)
  gap = ring.first_from(neighbors ^ all_sides, start)
  prove every side in 0..6 {
    has_bit(neighbors ^ all_sides, side) != has_bit(neighbors, side)
  } by bits

  proof last_step(land, cell, start, heading, gap)
  ring.turned(heading, 4) == gap
}
