// Finds the moves of the commonest gaits on a small board, in the order that search.stet would.
// Each function writes entries to `out` and returns how many, or none if the case is too unusual.
//
// Sliding is quick because it's nearly always along a track with no branches. An empty cell has two
// slides, one each way along the rim, or none. The exception is a junction, which lies between two
// opposite tiles and has four.
import ./entry { Entry, steps }
import ./grid { Grid }
import ./ring { Ring }
import ./small_grid { SmallGrid }
import ./small_window { InnerCell, area }

// No tile has as many moves as there are cells.
pub const most_moves = area
pub const room = (most_moves + 1) * entry.size

type Count = Int where 0 <= it <= most_moves

// Adding this to a move sets a bit that no creeping move has.
const junction_flag: u64 = 1 << 62

// These are looked up by a cell's ring. A tile that's on a track keeps its last step and adds the
// bend. That's the sum of the cell's two slides, of which one cancels the step that it came in by.
const first_slides = by_ring(occupied => nth_slide(occupied, 0))
const second_slides = by_ring(occupied => nth_slide(occupied, 1))

const bends = by_ring(occupied => {
  if is_junction(occupied) {
    junction_flag
  } else {
    nth_slide(occupied, 0) +% nth_slide(occupied, 1)
  }
})

// The table is indexed by a grid's whole byte.
fn by_ring(value: fn(Ring) -> u64) -> [u64; 256] {
  var values = [u64(0); 256]
  for byte in 0..256 { values[byte] = value(u32(byte % 64)) }
  values
}

fn nth_slide(occupied: Ring, count: Size) -> u64 {
  var found = List<u64>()
  ring.each_side(ring.slides(occupied), side => found.push(steps[side]))
  found.get(count) else 0
}

fn is_junction(occupied: Ring) -> Bool { ring.slides(occupied).count_ones() > 2 }

inline fn byte_under(move: Entry, grid: SmallGrid) -> u8 { grid.bytes[entry.end_of(move)] }

inline fn write(edit out: [u8], index: Size, move: Entry) {
  out.store_le64(index * entry.size, move)
}

// Takes one step to each of these sides.
pub inline fn step_to(sides: Ring, start: InnerCell, edit out: [u8]) -> Count {
  require out.size == room

  origin = entry.standing_at(start)
  var count = 0
  for side in 0..6 {
    write(edit out, count, origin +% steps[side])
    count += Int((sides >> side) & 1)
  }

  count
}

pub inline fn hop(grid: SmallGrid, start: InnerCell, edit out: [u8]) -> Count {
  require out.size == room

  origin = entry.standing_at(start)
  var count = 0
  ring.each_side(grid.ring(start), side => {
    var move = origin +% steps[side] +% steps[side]
    while grid.has(entry.end_of(move)) { move = move +% steps[side] }
    write(edit out, count, move)
    count += 1
  })

  count
}

// In the functions from here on, `rest` is the grid without the tile, which has somewhere to slide.

// Goes both ways along the track at once, until the two ends meet or the steps run out.
pub inline fn creep(limit: Size, rest: SmallGrid, start: InnerCell, edit out: [u8]) -> Count? {
  require out.size == room, limit >= 1

  origin = entry.standing_at(start)
  if bends[rest.bytes[start]] == junction_flag { return none }

  var left_step = first_slides[rest.bytes[start]], right_step = second_slides[rest.bytes[start]]
  var left = origin +% left_step, right = origin +% right_step
  write(edit out, 0, left)
  write(edit out, 1, right)
  left = left +% entry.trail(:follows, 2)
  right = right +% entry.trail(:follows, 2)

  var count = 2
  while count < 2 * min(limit, most_moves / 2) {
    left_step = left_step +% bends[byte_under(left, rest)]
    right_step = right_step +% bends[byte_under(right, rest)]
    left = left +% left_step
    have_crossed = left == right
    right = right +% right_step
    if (left | right) >= junction_flag { return branch_out(limit, rest, start, count, 2, edit out) }
    if have_crossed { return count }

    write(edit out, count, left)
    if left == right {
      if bends[byte_under(left, rest)] != junction_flag { return count + 1 }
      return branch_out(limit, rest, start, count + 1, 1, edit out)
    }

    write(edit out, count + 1, right)
    count += 2
  }

  count
}

// Carries on from a junction by a breadth-first search. The last few of the moves that have been
// found are yet to be extended.
fn branch_out(
  limit: Size,
  rest: SmallGrid,
  start: InnerCell,
  found: Count,
  pending: Size,
  edit out: [u8],
) -> Count? {
  require out.size == room

  if limit < most_moves { return none }

  var is_new = [u8(1); area], count: Count = found, next: Size = found - pending
  is_new[start] = 0
  for index in 0..found { is_new[out[index * entry.size]] = 0 }
  while next < count {
    from = entry.without_trail(out.load_le64(next * entry.size))
    byte = byte_under(from, rest)
    if bends[byte] == junction_flag {
      ring.each_side(ring.slides(u32(byte)), side => {
        count = visit(from +% steps[side], next, count, edit is_new, edit out)
      })
    } else {
      count = visit(from +% first_slides[byte], next, count, edit is_new, edit out)
      count = visit(from +% second_slides[byte], next, count, edit is_new, edit out)
    }

    next += 1
  }

  count
}

// Returns the new count. The move is always written, and only counted if it's to a new cell.
inline fn visit(
  move: Entry,
  previous: Size,
  count: Count,
  edit is_new: [u8; area],
  edit out: [u8],
) -> Count {
  write(edit out, count, move +% entry.trail(:follows, u16(count - previous)))
  count + replace(edit is_new[entry.end_of(move)], 0)
}

// Takes exactly this many slides, each way along the track.
pub inline fn coast(length: u8, rest: SmallGrid, start: InnerCell, edit out: [u8]) -> Count? {
  require out.size == room

  origin = entry.standing_at(start)
  byte = rest.bytes[start]
  if bends[byte] == junction_flag { return none }

  var left_step = first_slides[byte], right_step = second_slides[byte]
  var left = origin +% left_step, right = origin +% right_step
  for _ in 1..length {
    left_step = left_step +% bends[byte_under(left, rest)]
    right_step = right_step +% bends[byte_under(right, rest)]
    left = left +% left_step
    right = right +% right_step
    if (left | right) >= junction_flag { return none }
    if left == origin { return 0 }
  }

  write(edit out, 0, left +% entry.trail(:coasts, u16(length) << 1))
  write(edit out, 1, right +% entry.trail(:coasts, (u16(length) << 1) | 1))
  if left == right { 1 } else { 2 }
}

// Visits the cells that a move from `coast` comes to, in order.
pub fn retrace_coast(move: Entry, rest: SmallGrid, visit_cell: fn(small_window.SmallCell)) {
  start = entry.start_of(move)
  byte = rest.bytes[start]
  var at = entry.standing_at(start)
  var step = if entry.detail_of(move) & 1 == 0 { first_slides[byte] } else { second_slides[byte] }
  for _ in 0..entry.detail_of(move) >> 1 {
    at = at +% step
    visit_cell(entry.end_of(at))
    step = step +% bends[byte_under(at, rest)]
  }
}
