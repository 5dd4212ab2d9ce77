// The moves that were found on a small board.
part proofs/small_moves

import ./entry { at, detail_of, end_of, is_packed, start_of, trail_of }
import ./gait { Gait }
import ./grid { Grid, Heights, shows }
import ./hex { Hex }
import ./line
import ./paths { Paths }
import ./piece_table { Style }
import ./proofs/joining { is_free }
import ./proofs/stepping { may_step_to }
import ./proofs/terrain { Terrain, no_cell }
import ./quick { has_moves, is_sound }
import ./ring { all_sides }
import ./rules { has_safe_path, is_safe_path, is_safe_step, is_walk }
import ./search
import ./small_grid { SmallGrid }
import ./small_window { InnerCell, SmallWindow, area, width }
import ./tracks as sliding { Tracks, is_slide, ring_of }

pub type SmallMoves {
  window: SmallWindow = SmallWindow.new(),
  grid: SmallGrid = SmallGrid.new(),
  tracks: Tracks = Tracks.new(),
  pub readonly size: Size = 0,
  entries: List<u8> = [],  // These are bytes so that each coordinate can be read by itself.
  paths: Paths = Paths.new(),
} where size * entry.size <= entries.size
  claim @size == 0 or is_set_up(@window, @grid, @tracks, @paths.land)
  claim every index in 0..@size { is_listed(@paths.land, @paths.ways, @entries, index) }

// The position that the moves are for.
pub spec fn SmallMoves.land(self) -> Terrain { @paths.land }

// Says whether moves can be added, for the position that the list was reset to.
pub spec fn SmallMoves.is_open(self) -> Bool { is_set_up(@window, @grid, @tracks, @land()) }

// Where a move starts and ends.
pub spec fn SmallMoves.from(self, index: Int) -> Hex {
  @land().hex_of(start_of(at(@entries, index)))
}

pub spec fn SmallMoves.to(self, index: Int) -> Hex { @land().hex_of(end_of(at(@entries, index))) }

pub fn SmallMoves.new() -> SmallMoves {
  claim result.size == 0

  SmallMoves {}
}

// Returns where a move starts and ends.
pub inline fn SmallMoves.ends(self, index: Size) -> (Hex, Hex) {
  require index < @size
  claim result == (@from(index), @to(index)), has_safe_path(@land(), result.0, result.1)

  proof listed_move_has_path(self, index)
  entry.ends_at(@entries, index, @window)
}

pub fn SmallMoves.path(self, index: Size) -> List<Hex> {
  require index < @size
  claim is_safe_path(@land(), result), result.first() == @from(index), result.last() == @to(index)

  move = entry.load(@entries, index)
  prove is_listed(@land(), @paths.ways, @entries, index)
  proof joining.free_cell_can_be_lifted(@land(), start_of(move))
  match trail_of(move) {
    :straight => line.between(@window.hex_of(start_of(move)), @window.hex_of(end_of(move)))
    :follows => @retrace_slides(index)
    :coasts => {
      start = start_of(move)
      var tracks = copy @tracks
      tracks.lift(@grid, start)
      proof own_ring_is_kept(@grid, @land(), start)
      quick.retrace_coast(move, ring.slides(@grid.ring(start)), tracks, @window)
    }
    :searched => @paths.path(detail_of(move), cell => @window.hex_of(cell))
  }
}

// Returns the path of a move that follows another.
fn SmallMoves.retrace_slides(self, index: Size) -> List<Hex> {
  spec land = @land()
  spec start = start_of(at(@entries, index))
  proved require index < @size, trail_of(at(@entries, index)) == :follows
  claim is_walk(land, result),
    result.size >= 2,
    result[0] == @from(index),
    result.last() == @to(index)

  var earlier = index, move = entry.load(@entries, index)
  var hexes: List<Hex> = [@window.hex_of(end_of(move))]
  while trail_of(move) == :follows {
    invariant earlier <= index and move == at(@entries, earlier) and start_of(move) == start
    invariant trail_of(move) == :follows or is_slide(land, start, start, end_of(move))
    invariant hexes.first() == @to(index) and hexes.last() == land.hex_of(end_of(move))
    invariant every i in 1..hexes.size { is_safe_step(land, @from(index), hexes[i], hexes[i - 1]) }

    prove is_listed(land, @paths.ways, @entries, earlier)
    earlier -= detail_of(move)
    proof sliding.slide_is_safe(land, start, end_of(at(@entries, earlier)), end_of(move))
    move = entry.load(@entries, earlier)
    hexes.push(@window.hex_of(end_of(move)))
  }

  proof sliding.slide_is_safe(land, start, start, end_of(move))
  hexes.push(@window.hex_of(start_of(move)))
  hexes.reverse()
  hexes
}

pub inline fn SmallMoves.clear(edit self) {
  claim @size == 0

  @size = 0
}

// Empties the list, ready for a position with these cells.
internal inline fn SmallMoves.reset(
  edit self,
  window: SmallWindow,
  grid: SmallGrid,
  land: ProofOnly<Terrain>,
) {
  proved require is_copy_of(window, grid, land)
  claim @is_open(), @land() == land, @size == 0

  @window = window
  @grid = grid
  @tracks.lay(grid, land)
  @size = 0
  @paths.clear(land)
}

// Adds the moves of a cell's top tile, which mustn't be pinned. Returns false, and adds none, if
// that needs a general search.
internal inline fn SmallMoves.add_quickly(edit self, start: InnerCell, style: Style) -> Bool {
  proved require @is_open(), is_free(@land(), start)
  claim @is_open(), @land() == (old self).land(), @size >= old @size
  claim every index in 0..@size {
    @from(index) == if index < old @size { (old self).from(index) } else { @land().hex_of(start) }
  }

  spec before = self
  first = @size * entry.size
  @entries.grow_to(first + quick.room, 0)
  count = follow(style, start, @grid, edit @tracks, edit @entries[first..first + quick.room])
  proof entries_are_kept(
    before.land(),
    before.paths.ways,
    before.entries,
    before.paths.ways,
    @entries,
    before.size,
  )
  proof if count is some(added) {
    entries_are_added(before.land(), before.paths.ways, @entries, before.size, start, added)
  }

  @size += count else return false
  true
}

inline fn follow(
  style: Style,
  start: InnerCell,
  grid: SmallGrid,
  edit tracks: Tracks,
  edit out: [u8],
) -> Size? {
  spec land = old tracks.land
  require out.size == quick.room
  proved require is_shown_by(grid, land), tracks.lifted == no_cell, land.has(start)
  claim tracks.land == land, tracks.lifted == no_cell
  claim if result is some(count) {
    count <= quick.most_moves and has_moves(land, start, out, count)
  }

  proof first_steps_are_safe(grid, land, start)
  if grid.is_stacked(start) {
    if style is not :climb or grid.has_tall_gate(start) { return none }
    return quick.step_to(all_sides, start, tracks.land, edit out)
  }

  occupied = grid.ring(start)
  slides = ring.slides(occupied)
  proof own_ring_is_kept(grid, land, start)
  match style {
    :hop => quick.hop(grid, start, tracks.land, edit out)
    :step => quick.step_to(slides, start, tracks.land, edit out)
    :climb => if grid.has_tall_gate(start) {
      none
    } else {
      quick.step_to(occupied | slides, start, tracks.land, edit out)
    }
    :creep(limit) => {
      if slides == 0 { return 0 }
      if tracks.is_junction(start) { return none }
      saved = tracks.lift(grid, start)
      count = quick.creep(limit, start, slides, tracks, edit out)
      proof quick.crept_moves_are_sound(land, start, out, count)
      tracks.put_back(start, saved)
      count
    }
    :coast(length) => {
      if slides == 0 { return 0 }
      if tracks.is_junction(start) { return none }
      saved = tracks.lift(grid, start)
      count = quick.coast(length, start, slides, tracks, edit out)
      tracks.put_back(start, saved)
      count
    }
    :still => 0
    :other => none
  }
}

// Like add_quickly, for any gaits. This is `simd` so that it isn't inlined, since the quick paths
// are compiled to slower code with the whole search among them.
internal simd fn SmallMoves.add_by_search(
  edit self,
  start: InnerCell,
  gaits: [Gait],
  board: any Heights,
) {
  proved require @is_open(), is_free(@land(), start), board.terrain() == @land()
  claim @is_open(), @land() == (old self).land(), @size >= old @size
  claim every index in 0..@size {
    @from(index) == if index < old @size { (old self).from(index) } else { @land().hex_of(start) }
  }

  spec before = self
  proof joining.free_cell_can_be_lifted(@land(), start)
  is_on_table = not @grid.is_stacked(start)
  first = @paths.arrivals.size
  if is_on_table { @grid.toggle(start) }
  @paths.make_room(area)
  @paths.begin_tile(start)
  for gait in gaits { search.follow(gait, @grid, board, edit @paths) }
  if is_on_table { @grid.toggle(start) }

  // The tile is back where it was.
  prove is_set_up(@window, @grid, @tracks, @paths.land)
  proof entries_are_kept(
    before.land(),
    before.paths.ways,
    before.entries,
    @paths.ways,
    @entries,
    @size,
  )
  for number in first..@paths.arrivals.size {
    invariant @size >= before.size and @size * entry.size <= @entries.size
    invariant every index in 0..@size { is_listed(@paths.land, @paths.ways, @entries, index) }
    invariant every index in 0..@size {
      start_of(at(@entries, index))
        == if index < before.size { start_of(at(before.entries, index)) } else { start }
    }

    spec earlier = @entries
    (_, end) = @paths.ends(number)
    @entries.grow_to((@size + 1) * entry.size, 0)
    entry.store(edit @entries, @size, entry.of(start, end, :searched, u16(number)))
    proof entries_are_kept(@paths.land, @paths.ways, earlier, @paths.ways, @entries, @size)
    @size += 1
  }
}
