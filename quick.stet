// Finds the moves of the commonest gaits on a small board, in the order that search.stet would.
// Each function writes entries to `out` and returns how many.
part proofs/quick

import ./entry { Entry, at, detail_of, end_of, is_entry, is_packed, start_of, trail_of }
import ./grid { Grid, shows }
import ./hex { Hex }
import ./line { line_between }
import ./piece_table { StepCount }
import ./proofs/stepping { is_line, may_step_to }
import ./proofs/terrain { Terrain, no_cell }
import ./ring { Ring, Side, sides_of }
import ./rules { is_hop, is_safe_step, is_walk }
import ./small_grid { SmallGrid }
import ./small_window { InnerCell, SmallCell, SmallWindow, area, is_inner, offsets, width }
import ./tracks as sliding { Tracks, is_slide, onward, ring_of }

// No tile has as many moves as there are cells.
pub const most_moves = area
pub const room = (most_moves + 1) * entry.size

type Count = Int where 0 <= it <= most_moves

// Takes one step to each of these sides.
internal inline fn step_to(
  sides: Ring,
  start: InnerCell,
  land: ProofOnly<Terrain>,
  edit out: [u8],
) -> Count {
  require out.size == room
  proved require land.width == width,
    land.has(start),
    is_inner(start),
    may_step_to(land, start, start, sides)
  claim has_moves(land, start, out, result)

  origin = entry.of(start, start)
  var count = 0
  for side in 0..6 {
    move = entry.stepped(origin, side)
    proof if has_bit(sides, side) { step_is_straight(land, start, side) }
    entry.store(edit out, count, move)
    count += Int((sides >> side) & 1)
  }

  count
}

internal inline fn hop(
  grid: SmallGrid,
  start: InnerCell,
  land: ProofOnly<Terrain>,
  edit out: [u8],
) -> Count {
  require out.size == room
  proved require land.width == width, shows(grid, land, no_cell), land.height(start) == 1
  claim has_moves(land, start, out, result)

  origin = entry.of(start, start)
  var count = 0
  for side in sides_of(grid.ring(start)) {
    entry.store(edit out, count, hop_toward(side, origin, grid, land))
    count += 1
  }

  count
}

inline fn hop_toward(
  side: Side,
  origin: Entry,
  grid: SmallGrid,
  land: ProofOnly<Terrain>,
) -> Entry {
  spec start = start_of(origin)
  proved require land.width == width, shows(grid, land, no_cell), land.height(start) == 1
  proved require is_entry(origin, start, start, :straight, 0), grid.holds(start + offsets[side])
  claim is_straight_move(land, start, result)

  spec var path: [Hex] = [land.hex_of(start)]
  proof stepping.line_goes_on(land, side, path, start)
  var move = entry.stepped(origin, side)
  spec path = path + [land.hex_of(end_of(move))]
  loop {
    invariant is_entry(move, start, end_of(move), :straight, 0) and land.has(end_of(move))
    invariant is_line(land, side, path) and path.size >= 2
    invariant path[0] == land.hex_of(start) and path.last() == land.hex_of(end_of(move))

    proof stepping.line_goes_on(land, side, path, end_of(move))
    move = entry.stepped(move, side)
    spec path = path + [land.hex_of(end_of(move))]
    if not grid.has(end_of(move)) { break }
  }

  proof stepping.line_is_hop(land, side, path)
  proof line.is_between_its_ends(path, side)
  move
}

// In the functions from here on, the tracks are without the tile, and `slides` has the two sides to
// which it can slide.

// Where two tiles are that set out both ways along a track, and where they were a step ago.
data Pair { left: SmallCell, right: SmallCell, last_left: SmallCell, last_right: SmallCell }

spec fn Pair.has_slid(self, tracks: Tracks) -> Bool {
  is_slide(tracks.land, tracks.lifted, @last_left, @left)
    and is_slide(tracks.land, tracks.lifted, @last_right, @right)
}

inline fn Pair.leaving(start: InnerCell, slides: Ring) -> Pair {
  Pair {
    left: start + first_offsets[slides],
    right: start + second_offsets[slides],
    last_left: start,
    last_right: start,
  }
}

inline fn Pair.advanced(self, tracks: Tracks) -> Pair {
  Pair {
    left: tracks.next(@last_left, @left),
    right: tracks.next(@last_right, @right),
    last_left: @left,
    last_right: @right,
  }
}

type Offset = i8 where -16 <= it <= 16
const first_offsets = nth_offsets(0)
const second_offsets = nth_offsets(1)

fn nth_offsets(count: Size) -> [Offset; 64] {
  var table: [Offset; 64] = [0; 64]
  for sides in 0..64 {
    var found = List<Int>()
    ring.each_side(u32(sides), side => found.push(offsets[side]))
    table[sides] = i8(found.get(count) else 0)
  }

  table
}

// How far a breadth-first search has got. The last few of its moves are yet to be extended.
data Front { count: Count, pending: Count, steps_left: Size }

// Takes from one slide up to this many.
internal inline fn creep(
  limit: Size,
  start: InnerCell,
  slides: Ring,
  tracks: Tracks,
  edit out: [u8],
) -> Count {
  require out.size == room, limit >= 1
  proved require sets_out(tracks, start, slides)
  claim has_crept(tracks.land, start, out, result)

  pair = Pair.leaving(start, slides)
  proof first_slides(tracks, start, slides)
  entry.store(edit out, 0, entry.of(start, pair.left))
  entry.store(edit out, 1, entry.of(start, pair.right))
  front = walk(pair, 2, limit - 1, start, tracks, edit out)
  if front.pending == 0 { front.count } else { branch_out(front, start, tracks, edit out) }
}

// Extends the last two moves until they meet, the steps run out or one comes to a junction. On a
// plain track they can't come to any other cell that has been reached, so nothing is marked.
inline fn walk(
  from: Pair,
  found: Count,
  steps_left: Size,
  start: InnerCell,
  tracks: Tracks,
  edit out: [u8],
) -> Front {
  require out.size == room
  proved require tracks.lifted == start, has_crept(tracks.land, start, out, found)
  proved require from.has_slid(tracks), ends_with(out, found, from)
  claim has_crept(tracks.land, start, out, result.count)

  end = min(found + 2 * steps_left, most_moves - 1)
  var pair = from, count: Count = found
  while count < end {
    invariant pair.has_slid(tracks) and ends_with(out, count, pair)

    if tracks.either_is_junction(pair.left, pair.right) {
      return Front { count, pending: 2, steps_left: steps_left - (count - found) / 2 }
    }

    pair = pair.advanced(tracks)
    if pair.left == pair.last_right { break }

    write_slide(count, 2, start, pair.left, tracks.land, edit out)
    if pair.left == pair.right {
      pending = Int(tracks.is_junction(pair.left))
      return Front { count: count + 1, pending, steps_left: steps_left - (count - found) / 2 - 1 }
    }

    write_slide(count + 1, 2, start, pair.right, tracks.land, edit out)
    count += 2
  }

  Front { count, pending: 0, steps_left: 0 }
}

// Carries on from a junction, one step at a time, and walks whenever just two tracks are left.
fn branch_out(from: Front, start: InnerCell, tracks: Tracks, edit out: [u8]) -> Count {
  require out.size == room
  proved require tracks.lifted == start, has_crept(tracks.land, start, out, from.count)
  claim has_crept(tracks.land, start, out, result)

  var is_new = [true; area], front = from
  is_new[start] = false
  while front.pending > 0 and front.steps_left > 0 {
    // A slide from the front can only lead back as far as the step before it.
    for back in 1..=4 {
      is_new[entry.end_at(out, max(front.count - back, 0))] = false
    }

    front = spread(front, start, tracks, edit is_new, edit out)
    if front.pending != 2 { continue }

    (left, right) = (front.count - 2, front.count - 1)
    pair = Pair {
      left: entry.end_at(out, left),
      right: entry.end_at(out, right),
      last_left: previous_at(left, start, tracks.land, out),
      last_right: previous_at(right, start, tracks.land, out),
    }

    if tracks.either_is_junction(pair.left, pair.right) { continue }
    next = pair.advanced(tracks)
    if is_new[next.left] and is_new[next.right] {
      front = walk(pair, front.count, front.steps_left, start, tracks, edit out)
    }
  }

  front.count
}

// Extends each pending move by one slide, to every cell that's new.
inline fn spread(
  front: Front,
  start: InnerCell,
  tracks: Tracks,
  edit is_new: [Bool; area],
  edit out: [u8],
) -> Front {
  require out.size == room
  proved require tracks.lifted == start, has_crept(tracks.land, start, out, front.count)
  claim has_crept(tracks.land, start, out, result.count)

  // Each move is written, and then written over unless its cell is new.
  var count: Count = front.count
  for index in front.count - front.pending..front.count {
    invariant count >= front.count and has_crept(tracks.land, start, out, count)

    cell = entry.end_at(out, index)
    previous = previous_at(index, start, tracks.land, out)
    if not tracks.is_junction(cell) {
      next = tracks.next(previous, cell)
      write_slide(count, u16(count - index), start, next, tracks.land, edit out)
      count += Int(replace(edit is_new[next], false))
      continue
    }

    // One of these leads back to the previous cell.
    proof junction_has_slides(tracks, previous, cell)
    for side in sides_of(tracks.ways_out(cell)) {
      invariant count >= front.count and has_crept(tracks.land, start, out, count)
      invariant end_of(at(out, index)) == cell

      next = cell + offsets[side]
      write_slide(count, u16(count - index), start, next, tracks.land, edit out)
      count += Int(replace(edit is_new[next], false))
    }
  }

  Front { count, pending: count - front.count, steps_left: front.steps_left - 1 }
}

// Writes a move that's one slide longer than the move that's this far back.
inline fn write_slide(
  index: Size,
  back: u16,
  start: InnerCell,
  cell: SmallCell,
  land: ProofOnly<Terrain>,
  edit out: [u8],
) {
  proved require has_crept(land, start, out, index), 1 <= back <= index
  proved require is_slide(land, start, end_of(at(out, index - back)), cell)
  claim has_crept(land, start, out, index),
    has_crept(land, start, out, index + 1),
    end_of(at(out, index)) == cell
  claim every other in 0..index { at(out, other) == at(old out, other) }

  entry.store(edit out, index, entry.of(start, cell, :follows, back))
}

// Returns the cell that a creeping move's last slide is from.
inline fn previous_at(
  index: Size,
  start: InnerCell,
  land: ProofOnly<Terrain>,
  out: [u8],
) -> SmallCell {
  proved require is_crept(land, start, out, index)
  claim is_slide(land, start, result, end_of(at(out, index)))

  back = detail_of(entry.load(out, index))
  if back == 0 { start } else { entry.end_at(out, index - back) }
}

// Takes exactly this many slides, each way along the track. Returns none at a junction.
internal inline fn coast(
  length: StepCount,
  start: InnerCell,
  slides: Ring,
  tracks: Tracks,
  edit out: [u8],
) -> Count? {
  require out.size == room
  proved require sets_out(tracks, start, slides)
  claim if result is some(count) { has_moves(tracks.land, start, out, count) }

  var pair = Pair.leaving(start, slides)
  proof first_slides(tracks, start, slides)
  for taken in 1..length {
    invariant has_coasted(tracks.land, start, false, taken, pair.last_left, pair.left)
    invariant has_coasted(tracks.land, start, true, taken, pair.last_right, pair.right)

    if tracks.either_is_junction(pair.left, pair.right) { return none }
    pair = pair.advanced(tracks)
    if pair.left == start { return 0 }
  }

  entry.store(edit out, 0, entry.of(start, pair.left, :coasts, 2 * u16(length)))
  entry.store(edit out, 1, entry.of(start, pair.right, :coasts, 2 * u16(length) + 1))
  if pair.left == pair.right { 1 } else { 2 }
}

// Returns the path of a move that `coast` found.
internal fn retrace_coast(
  move: Entry,
  slides: Ring,
  tracks: Tracks,
  window: SmallWindow,
) -> List<Hex> {
  spec land = tracks.land
  proved require tracks.lifted == start_of(move),
    slides == ring.slides(ring_of(land, tracks.lifted, tracks.lifted))
  proved require land.width == width, is_coast(land, move)
  proved require every cell in 0..area { land.hex_of(cell) == window.hex_of(cell) }
  claim is_walk(land, result), result.size >= 2
  claim result[0] == land.hex_of(start_of(move)), result.last() == land.hex_of(end_of(move))

  (start, length, is_right) = (start_of(move), detail_of(move) / 2, detail_of(move) % 2 == 1)
  pair = Pair.leaving(start, slides)
  var previous = start, cell = if is_right { pair.right } else { pair.left }
  var hexes: List<Hex> = [window.hex_of(start), window.hex_of(cell)]
  proof coast_is_safe(land, move, 1)
  for taken in 1..length {
    invariant coasted(land, start, is_right, taken) == (previous, cell)
    invariant is_walk(land, hexes) and hexes.size >= 2
    invariant hexes[0] == land.hex_of(start) and hexes.last() == land.hex_of(cell)

    (previous, cell) = (cell, tracks.next(previous, cell))
    proof coast_is_safe(land, move, taken + 1)
    hexes.push(window.hex_of(cell))
  }

  hexes
}
