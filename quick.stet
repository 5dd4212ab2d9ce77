// Finds the moves of the commonest gaits on a small board, in the order that search.stet would.
// Each function writes entries to `out` and returns how many.
import ./entry { Entry, steps }
import ./grid { Grid }
import ./pieces { StepCount }
import ./ring { Ring }
import ./small_grid { SmallGrid }
import ./small_window { InnerCell, SmallCell, area, offsets }
import ./tracks { Tracks }

// No tile has as many moves as there are cells.
pub const most_moves = area
pub const room = (most_moves + 1) * entry.size

type Count = Int where 0 <= it <= most_moves

inline fn write(edit out: [u8], index: Size, move: Entry) {
  out.store_le64(index * entry.size, move)
}

// Takes one step to each of these sides.
pub inline fn step_to(sides: Ring, start: InnerCell, edit out: [u8]) -> Count {
  require out.size == room

  origin = entry.standing_at(start)
  var count = 0
  for side in 0..6 {
    write(edit out, count, origin +% steps[side])
    count += Int((sides >> side) & 1)
  }

  count
}

pub inline fn hop(grid: SmallGrid, start: InnerCell, edit out: [u8]) -> Count {
  require out.size == room

  origin = entry.standing_at(start)
  var count = 0
  ring.each_side(grid.ring(start), side => {
    var move = origin +% steps[side] +% steps[side]
    while grid.has(entry.end_of(move)) { move = move +% steps[side] }
    write(edit out, count, move)
    count += 1
  })

  count
}

// In the functions from here on, the tracks are without the tile, and `slides` has the two sides to
// which it can slide.

// Where two tiles are that set out both ways along a track, and where they were a step ago.
data Pair { left: SmallCell, right: SmallCell, last_left: SmallCell, last_right: SmallCell }

inline fn Pair.leaving(start: InnerCell, slides: Ring) -> Pair {
  Pair {
    left: start + first_offsets[slides],
    right: start + second_offsets[slides],
    last_left: start,
    last_right: start,
  }
}

inline fn Pair.advanced(self, tracks: Tracks) -> Pair {
  Pair {
    left: tracks.next(@last_left, @left),
    right: tracks.next(@last_right, @right),
    last_left: @left,
    last_right: @right,
  }
}

type Offset = i8 where -16 <= it <= 16
const first_offsets = nth_offsets(0)
const second_offsets = nth_offsets(1)

fn nth_offsets(count: Size) -> [Offset; 64] {
  var table: [Offset; 64] = [0; 64]
  for sides in 0..64 {
    var found = List<Int>()
    ring.each_side(u32(sides), side => found.push(offsets[side]))
    table[sides] = i8(found.get(count) else 0)
  }

  table
}

// How far a breadth-first search has got. The last few of its moves are yet to be extended.
data Front { count: Count, pending: Count, steps_left: Size }

// Takes from one slide up to this many.
pub inline fn creep(
  limit: Size,
  start: InnerCell,
  slides: Ring,
  tracks: Tracks,
  edit out: [u8],
) -> Count {
  require out.size == room, limit >= 1

  pair = Pair.leaving(start, slides)
  write(edit out, 0, entry.leaving(start) | entry.arriving[pair.left])
  write(edit out, 1, entry.leaving(start) | entry.arriving[pair.right])
  front = walk(pair, 2, limit - 1, start, tracks, edit out)
  if front.pending == 0 { front.count } else { branch_out(front, start, tracks, edit out) }
}

// Extends the last two moves until they meet, the steps run out or one comes to a junction. On a
// plain track they can't come to any other cell that has been reached, so nothing is marked.
inline fn walk(
  from: Pair,
  found: Count,
  steps_left: Size,
  start: InnerCell,
  tracks: Tracks,
  edit out: [u8],
) -> Front {
  require out.size == room

  onward = entry.leaving(start) | entry.trail(:follows, 2)
  end = min(found + 2 * steps_left, most_moves - 1)
  var pair = from, count: Count = found
  while count < end {
    if tracks.either_is_junction(pair.left, pair.right) {
      return Front { count, pending: 2, steps_left: steps_left - (count - found) / 2 }
    }

    pair = pair.advanced(tracks)
    if pair.left == pair.last_right { break }

    write(edit out, count, onward | entry.arriving[pair.left])
    if pair.left == pair.right {
      pending = Int(tracks.is_junction(pair.left))
      return Front { count: count + 1, pending, steps_left: steps_left - (count - found) / 2 - 1 }
    }

    write(edit out, count + 1, onward | entry.arriving[pair.right])
    count += 2
  }

  Front { count, pending: 0, steps_left: 0 }
}

// Carries on from a junction, one step at a time, and walks whenever just two tracks are left.
fn branch_out(from: Front, start: InnerCell, tracks: Tracks, edit out: [u8]) -> Count {
  require out.size == room

  var is_new = [u8(1); area], front = from
  is_new[start] = 0
  while front.pending > 0 and front.steps_left > 0 {
    // A slide from the front can only lead back as far as the step before it.
    for back in 1..=4 { is_new[end_at(max(front.count - back, 0), out)] = 0 }
    front = spread(front, start, tracks, edit is_new, edit out)
    if front.pending != 2 { continue }

    (left, right) = (front.count - 2, front.count - 1)
    pair = Pair {
      left: end_at(left, out),
      right: end_at(right, out),
      last_left: previous_at(left, start, out),
      last_right: previous_at(right, start, out),
    }

    if tracks.either_is_junction(pair.left, pair.right) { continue }
    next = pair.advanced(tracks)
    if is_new[next.left] & is_new[next.right] == 1 {
      front = walk(pair, front.count, front.steps_left, start, tracks, edit out)
    }
  }

  front.count
}

// Extends each pending move by one slide, to every cell that's new.
inline fn spread(
  front: Front,
  start: InnerCell,
  tracks: Tracks,
  edit is_new: [u8; area],
  edit out: [u8],
) -> Front {
  require out.size == room

  var count: Count = front.count
  for index in front.count - front.pending..front.count {
    cell = end_at(index, out)
    tracks.each_next(previous_at(index, start, out), cell, next => {
      trail = entry.trail(:follows, u16(count - index))
      write(edit out, count, entry.leaving(start) | entry.arriving[next] | trail)
      count += replace(edit is_new[next], 0)
    })
  }

  Front { count, pending: count - front.count, steps_left: front.steps_left - 1 }
}

inline fn end_at(index: Size, out: [u8]) -> SmallCell { out[index * entry.size] }

// Returns the cell that a creeping move's last slide is from.
inline fn previous_at(index: Size, start: InnerCell, out: [u8]) -> SmallCell {
  back = entry.detail_of(out.load_le64(index * entry.size))
  if back == 0 { start } else { end_at(index - back, out) }
}

// Takes exactly this many slides, each way along the track. Returns none at a junction.
pub inline fn coast(
  length: StepCount,
  start: InnerCell,
  slides: Ring,
  tracks: Tracks,
  edit out: [u8],
) -> Count? {
  require out.size == room

  var pair = Pair.leaving(start, slides)
  for _ in 1..length {
    if tracks.either_is_junction(pair.left, pair.right) { return none }
    pair = pair.advanced(tracks)
    if pair.left == start { return 0 }
  }

  origin = entry.leaving(start)
  write(edit out, 0, origin | entry.arriving[pair.left] | entry.trail(:coasts, 2 * u16(length)))
  write(
    edit out,
    1,
    origin | entry.arriving[pair.right] | entry.trail(:coasts, 2 * u16(length) + 1),
  )
  if pair.left == pair.right { 1 } else { 2 }
}

// Visits the cells of a move that `coast` found, in order.
pub fn retrace_coast(move: Entry, slides: Ring, tracks: Tracks, visit: fn(SmallCell)) {
  (length, is_right) = (entry.detail_of(move) / 2, entry.detail_of(move) % 2 == 1)
  var pair = Pair.leaving(entry.start_of(move), slides)
  visit(entry.start_of(move))
  for step in 1..=length {
    visit(if is_right { pair.right } else { pair.left })
    if step < length { pair = pair.advanced(tracks) }
  }
}
