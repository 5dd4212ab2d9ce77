// Finds the cells whose removal would split a connected set.
//
// A cell's neighbors form up to three arcs, with gaps between them. Each arc holds together by
// itself, so the question is whether the arcs also meet somewhere else. If two do, they enclose a
// gap, and so the set has a hole. Most clusters have none, and then the neighbors alone decide.
import ./grid { Grid }
import ./ring { Ring, Side }
import ./window { Cell }

// A count of holes starts from this. It's really the holes less the parts, plus one (Euler's
// formula), so the cells of a connected set can be added in any order.
pub const holes_of_nothing = 1

// Returns what the count gains when a cell with these neighbors joins the set. Joining two arcs
// closes a loop, and a cell with no gap at all fills a hole.
pub fn holes_added(neighbors: Ring) -> Int { ring.arc_starts(neighbors).count_ones() - 1 }

pub inline fn is_cut(occupied: any Grid, cell: Cell, has_holes: Bool) -> Bool {
  starts = ring.arc_starts(occupied.ring(cell))
  arc_count = starts.count_ones()
  if arc_count <= 1 { return false }
  if not has_holes { return true }

  // Of two arcs, either both hang alone or neither does.
  if arc_count == 2 { return hangs_alone(occupied, cell, starts.trailing_zeros()) }

  var is_split = false
  ring.each_side(starts, side => is_split = is_split or hangs_alone(occupied, cell, side))
  is_split
}

// Says whether the arc that starts at this side is joined to the others only by the cell. It walks
// along the edge of the set, with empty cells on its left, until it's back at the cell. If it
// comes back through the arc that it left by, it has gone all the way around what hangs there.
fn hangs_alone(occupied: any Grid, cell: Cell, start: Side) -> Bool {
  offsets = occupied.offsets()
  var heading = start, at: Cell = cell + offsets[start]
  while at != cell {
    heading = ring.first_from(occupied.ring(at), ring.turned(heading, 4))
    at += offsets[heading]
  }

  // The walk enters by the last side of an arc, so the side after that one starts a gap.
  ring.turned(heading, 4) == ring.first_from(occupied.ring(cell) ^ 63, start)
}
