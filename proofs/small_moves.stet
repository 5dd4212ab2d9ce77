part of small_moves

spec fn is_shown_by(grid: SmallGrid, land: Terrain) -> Bool {
  land.width == width
    and shows(grid, land, no_cell)
    and every cell in 0..area { grid.is_stacked(cell) == (land.height(cell) > 1) }
}

// Says whether a window and its grid are those of this position.
pub spec fn is_copy_of(window: SmallWindow, grid: SmallGrid, land: Terrain) -> Bool {
  is_shown_by(grid, land)
    and land.hexes.size == area
    and every cell in 0..area { land.hexes[cell] == window.hex_of(cell) }
}

spec fn is_set_up(window: SmallWindow, grid: SmallGrid, tracks: Tracks, land: Terrain) -> Bool {
  is_copy_of(window, grid, land) and tracks.land == land and tracks.lifted == no_cell
}

// Says whether an entry is the move of a free tile, and its trail leads to a safe path. The ways
// are the paths that the general search has found.
spec fn is_listed(land: Terrain, ways: [List<Hex>], entries: [u8], index: Int) -> Bool {
  move = at(entries, index)
  is_packed(move)
    and is_free(land, start_of(move))
    and if trail_of(move) == :searched {
      ways.get(detail_of(move)) is some(way)
        and way.first() == land.hex_of(start_of(move))
        and way.last() == land.hex_of(end_of(move))
    } else {
      is_sound(land, entries, index)
    }
}

proof fn entries_are_kept(
  land: Terrain,
  ways: [List<Hex>],
  entries: [u8],
  new_ways: [List<Hex>],
  new_entries: [u8],
  count: Int,
) {
  require ways.is_prefix_of(new_ways),
    count * entry.size <= entries.size,
    count * entry.size <= new_entries.size
  require every byte in 0..count * entry.size { new_entries[byte] == entries[byte] }
  require every index in 0..count { is_listed(land, ways, entries, index) }
  claim every index in 0..count { at(new_entries, index) == at(entries, index) }
  claim every index in 0..count { is_listed(land, new_ways, new_entries, index) }
}

proof fn entries_are_added(
  land: Terrain,
  ways: [List<Hex>],
  entries: [u8],
  first: Int,
  start: Int,
  count: Int,
) {
  require first >= 0,
    first * entry.size + quick.room <= entries.size,
    count <= quick.most_moves,
    is_free(land, start)
  require has_moves(
    land,
    start,
    entries[first * entry.size..first * entry.size + quick.room],
    count,
  )
  claim every index in first..first + count {
    start_of(at(entries, index)) == start and is_listed(land, ways, entries, index)
  }
}

proof fn own_ring_is_kept(grid: SmallGrid, land: Terrain, cell: InnerCell) {
  require shows(grid, land, no_cell)
  claim grid.ring_of(cell) == ring_of(land, cell, cell)
}

// Only two stacks of two or more can block a step to or from the top of a tile.
proof fn first_steps_are_safe(grid: SmallGrid, land: Terrain, start: InnerCell) {
  require is_shown_by(grid, land), land.has(start)

  spec occupied = grid.ring_of(start)
  claim may_step_to(land, start, start, ring.slides(occupied))
  claim if not grid.has_tall_gate(start) {
    may_step_to(
      land,
      start,
      start,
      if grid.is_stacked(start) { all_sides } else { occupied | ring.slides(occupied) },
    )
  }

  stepping.slides_are_steps(land, start, start, grid.ring_of(start))
}

proof fn listed_move_has_path(moves: SmallMoves, index: Int) {
  require 0 <= index < moves.size
  claim has_safe_path(moves.land(), moves.from(index), moves.to(index))

  move = at(moves.entries, index)
  joining.free_cell_can_be_lifted(moves.land(), start_of(move))
  if trail_of(move) == :searched {
    // The general search has kept the path.
    way = moves.paths.ways[detail_of(move)]
    stepping.path_joins_its_ends(moves.land(), way, moves.from(index), moves.to(index))
  } else {
    quick.sound_move_has_path(moves.land(), moves.entries, index)
  }
}
