// What the entries that quick.stet writes say about their paths.
part of quick

// Says whether the path that an entry's trail leads to is a walk or a hop.
pub spec fn is_sound(land: Terrain, entries: [u8], index: Int) -> Bool {
  move = at(entries, index)
  is_packed(move) and match trail_of(move) {
    :straight => is_straight(land, start_of(move), end_of(move))
    :follows => 1 <= detail_of(move) <= index
      and is_slide_after(land, at(entries, index - detail_of(move)), move)
    :coasts => is_coast(land, move)
    :searched => false
  }
}

// Says whether the first entries are all sound, and are moves of this cell's tile.
pub spec fn has_moves(land: Terrain, start: Int, entries: [u8], count: Int) -> Bool {
  every index in 0..count {
    start_of(at(entries, index)) == start and is_sound(land, entries, index)
  }
}

pub spec fn is_straight(land: Terrain, start: Int, end: Int) -> Bool {
  opaque

  path = line_between(land.hex_of(start), land.hex_of(end))
  path.size >= 2 and (is_walk(land, path) or is_hop(land, path))
}

spec fn is_straight_move(land: Terrain, start: Int, move: Entry) -> Bool {
  is_entry(move, start, end_of(move), :straight, 0) and is_straight(land, start, end_of(move))
}

proof fn safe_step_is_straight(land: Terrain, start: Int, end: Int) {
  spec (from, to) = (land.hex_of(start), land.hex_of(end))

  require is_safe_step(land, from, from, to)

  claim is_straight(land, start, end)
}

proof fn step_is_straight(land: Terrain, start: Int, side: Side) {
  require land.width == width, land.has(start), stepping.may_step(land, start, start, side)
  claim is_straight(land, start, start + offsets[side])

  stepping.step_is_safe(land, start, start, side)
}

// Says whether a move is one slide longer than another, which is itself a chain of slides.
pub spec fn is_slide_after(land: Terrain, earlier: Entry, move: Entry) -> Bool {
  start = start_of(move)
  start_of(earlier) == start
    and is_slide(land, start, end_of(earlier), end_of(move))
    and (trail_of(earlier) == :follows or is_slide(land, start, start, end_of(earlier)))
}

// Says whether a move is a first slide, or one slide longer than an earlier move.
spec fn is_crept(land: Terrain, start: Int, entries: [u8], index: Int) -> Bool {
  move = at(entries, index)
  back = detail_of(move)
  is_entry(move, start, end_of(move), if back == 0 { :straight } else { :follows }, back)
    and back <= index
    and is_slide(
      land,
      start,
      if back == 0 { start } else { end_of(at(entries, index - back)) },
      end_of(move),
    )
}

pub spec fn has_crept(land: Terrain, start: Int, entries: [u8], count: Int) -> Bool {
  every index in 0..count { is_crept(land, start, entries, index) }
}

pub proof fn crept_moves_are_sound(land: Terrain, start: Int, entries: [u8], count: Int) {
  require land.width == width, land.has(start), has_crept(land, start, entries, count)
  claim every index in 0..count {
    start_of(at(entries, index)) == start and is_sound(land, entries, index)
  } by {
    move = at(entries, index)
    prove is_crept(land, start, entries, index)
    if detail_of(move) == 0 {
      sliding.slide_is_safe(land, start, start, end_of(move))
      safe_step_is_straight(land, start, end_of(move))
    }
  }
}

spec fn ends_with(entries: [u8], count: Int, pair: Pair) -> Bool {
  count >= 2
    and end_of(at(entries, count - 2)) == pair.left
    and end_of(at(entries, count - 1)) == pair.right
}

// Says whether the tracks are without a tile that was on the table, and has these slides.
pub spec fn sets_out(tracks: Tracks, start: Int, slides: Ring) -> Bool {
  tracks.lifted == start
    and tracks.land.height(start) == 1
    and slides != 0
    and slides == ring.slides(ring_of(tracks.land, start, start))
}

proof fn first_slides(tracks: Tracks, start: Int, slides: Ring) {
  require sets_out(tracks, start, slides)
  claim is_slide(tracks.land, start, start, start + first_offsets[slides])
  claim is_slide(tracks.land, start, start, start + second_offsets[slides])

  tables_have_slides(ring_of(tracks.land, start, start))
  sliding.slides_of_ring(tracks.land, start, start)
}

proof fn tables_have_slides(occupied: Ring) {
  spec slides = ring.slides(occupied)
  claim slides == 0 or any side in 0..6 {
    has_bit(slides, side) and first_offsets[slides] == offsets[side]
  }

  claim slides == 0 or any side in 0..6 {
    has_bit(slides, side) and second_offsets[slides] == offsets[side]
  }
}

proof fn junction_has_slides(tracks: Tracks, previous: Int, cell: Int) {
  require is_slide(tracks.land, tracks.lifted, previous, cell)
  claim every side in 0..6 {
    if has_bit(ring.slides(ring_of(tracks.land, tracks.lifted, cell)), side) {
      is_slide(tracks.land, tracks.lifted, cell, cell + offsets[side])
    }
  }

  sliding.slides_of_ring(tracks.land, tracks.lifted, cell)
}

// Where a tile was a step ago and where it is, after this many slides along one of its two tracks.
spec fn coasted(land: Terrain, start: Int, is_right: Bool, steps: Int) -> (Int, Int) {
  if steps <= 1 {
    slides = ring.slides(ring_of(land, start, start))
    return (start, start + if is_right { second_offsets[slides] } else { first_offsets[slides] })
  }

  (previous, cell) = coasted(land, start, is_right, steps - 1)
  (cell, onward(land, start, previous, cell))
}

spec fn are_slides(land: Terrain, start: Int, is_right: Bool, steps: Int) -> Bool {
  every step in 1..steps + 1 {
    is_slide(
      land,
      start,
      coasted(land, start, is_right, step).0,
      coasted(land, start, is_right, step).1,
    )
  }
}

spec fn has_coasted(
  land: Terrain,
  start: Int,
  is_right: Bool,
  steps: Int,
  previous: Int,
  cell: Int,
) -> Bool {
  coasted(land, start, is_right, steps) == (previous, cell)
    and is_slide(land, start, previous, cell)
    and are_slides(land, start, is_right, steps)
}

pub spec fn is_coast(land: Terrain, move: Entry) -> Bool {
  (start, length, is_right) = (start_of(move), detail_of(move) / 2, detail_of(move) % 2 == 1)
  length >= 1
    and land.height(start) == 1
    and coasted(land, start, is_right, length).1 == end_of(move)
    and are_slides(land, start, is_right, length)
}

proof fn coast_is_safe(land: Terrain, move: Entry, step: Int) {
  require land.width == width, is_coast(land, move), 1 <= step <= detail_of(move) / 2

  spec slide = coasted(land, start_of(move), detail_of(move) % 2 == 1, step)
  claim is_safe_step(land, land.hex_of(start_of(move)), land.hex_of(slide.0), land.hex_of(slide.1))

  last = coasted(land, start_of(move), detail_of(move) % 2 == 1, step)
  sliding.slide_is_safe(land, start_of(move), last.0, last.1)
}

// The path of a move that follows another, or is a first slide.
spec fn crept_path(land: Terrain, entries: [u8], index: Int) -> [Hex] {
  spec move = at(entries, index)

  require land.width == width, land.has(start_of(move)), index >= 0
  require every other in 0..index + 1 {
    trail_of(at(entries, other)) != :follows or is_sound(land, entries, other)
  }

  require trail_of(move) == :follows or is_slide(land, start_of(move), start_of(move), end_of(move))
  decreases index

  claim is_walk(land, result), result.size >= 2
  claim result.first() == land.hex_of(start_of(move)), result.last() == land.hex_of(end_of(move))

  last = at(entries, index)
  (start, end, earlier) = (start_of(last), end_of(last), index - detail_of(last))
  if trail_of(last) != :follows {
    sliding.slide_is_safe(land, start, start, end)
    return [land.hex_of(start), land.hex_of(end)]
  }

  sliding.slide_is_safe(land, start, end_of(at(entries, earlier)), end)
  crept_path(land, entries, earlier) + [land.hex_of(end)]
}

// The first steps of a coasting move's path.
spec fn coasted_path(land: Terrain, move: Entry, steps: Int) -> [Hex] {
  spec end = coasted(land, start_of(move), detail_of(move) % 2 == 1, steps).1

  require land.width == width, is_coast(land, move), 1 <= steps <= detail_of(move) / 2
  decreases steps

  claim is_walk(land, result), result.size >= 2
  claim result.first() == land.hex_of(start_of(move)), result.last() == land.hex_of(end)

  coast_is_safe(land, move, steps)
  hex = land.hex_of(coasted(land, start_of(move), detail_of(move) % 2 == 1, steps).1)
  if steps == 1 { return [land.hex_of(start_of(move)), hex] }
  coasted_path(land, move, steps - 1) + [hex]
}

pub proof fn sound_move_has_path(land: Terrain, entries: [u8], index: Int) {
  spec move = at(entries, index)
  spec (from, to) = (land.hex_of(start_of(move)), land.hex_of(end_of(move)))

  require land.width == width, land.has(start_of(move)), rules.can_lift(land, from)
  require index >= 0, is_sound(land, entries, index)
  require every other in 0..index + 1 {
    trail_of(at(entries, other)) != :follows or is_sound(land, entries, other)
  }

  claim rules.has_safe_path(land, from, to)

  // Each kind of trail leads to the path that a caller would read.
  if trail_of(move) == :straight {
    stepping.path_joins_its_ends(land, line_between(from, to), from, to)
  } else if trail_of(move) == :follows {
    stepping.path_joins_its_ends(land, crept_path(land, entries, index), from, to)
  } else {
    stepping.path_joins_its_ends(land, coasted_path(land, move, detail_of(move) / 2), from, to)
  }
}
