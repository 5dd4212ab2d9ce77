// The moves that were found on a small board.
import ./entry { Entry }
import ./gait { Gait }
import ./grid { Grid, Heights, shows }
import ./hex { Hex }
import ./joining { is_free }
import ./paths { Paths }
import ./pieces { Style }
import ./quick
import ./ring
import ./search
import ./terrain { Terrain, no_cell }
import ./small_grid { SmallGrid }
import ./small_window { InnerCell, SmallWindow, area, width }
import ./tracks { Tracks }

pub type SmallMoves {
  window: SmallWindow = SmallWindow.new(),
  grid: SmallGrid = SmallGrid.new(),
  tracks: Tracks = Tracks.new(),
  pub readonly size: Size = 0,
  entries: List<u8> = [],  // These are bytes so that each coordinate can be read by itself.
  paths: Paths = Paths.new(),
} where size * entry.size <= entries.size
  claim @size == 0 or is_copy_of(@window, @grid, @paths.land)

// The position that the moves are for.
pub spec fn SmallMoves.land(self) -> Terrain { @paths.land }

// Says whether moves can be added, for the position that the list was reset to.
pub spec fn SmallMoves.is_open(self) -> Bool { is_copy_of(@window, @grid, @land()) }

pub spec fn is_copy_of(window: SmallWindow, grid: SmallGrid, land: Terrain) -> Bool {
  land.width == width
    and land.hexes.size == area
    and shows(grid, land, no_cell)
    and (every cell in 0..area { land.hexes[cell] == window.hex_of(cell) })
    and every cell in 0..area { grid.is_stacked(cell) == (land.height(cell) > 1) }
}

pub fn SmallMoves.new() -> SmallMoves { SmallMoves {} }

// Returns where a move starts and ends.
pub inline fn SmallMoves.ends(self, index: Size) -> (Hex, Hex) {
  require index < @size

  at = index * entry.size
  (
    @window.hex_at(@entries[at + entry.start_column_byte], @entries[at + entry.start_row_byte]),
    @window.hex_at(@entries[at + entry.end_column_byte], @entries[at + entry.end_row_byte]),
  )
}

pub fn SmallMoves.path(self, index: Size) -> List<Hex> {
  require index < @size

  var hexes = List<Hex>()
  move = @entry_at(index)
  (from, to) = @ends(index)
  match entry.trail_of(move) {
    :straight => {
      hexes.push(from)
      var hex = from
      while hex != to {
        hex = Hex(hex.q + (to.q - from.q).sign(), hex.r + (to.r - from.r).sign())
        hexes.push(hex)
      }
    }
    :follows => {
      var at = index
      loop {
        hexes.push(@window.hex_of(entry.end_of(@entry_at(at))))
        if entry.trail_of(@entry_at(at)) != :follows { break }
        at -= entry.detail_of(@entry_at(at))
      }

      hexes.push(from)
      hexes.reverse()
    }
    :coasts => {
      start = entry.start_of(move)
      slides = ring.slides(@grid.ring(start))
      var tracks = copy @tracks
      tracks.without(@grid, start, rest => {
        quick.retrace_coast(move, slides, rest, cell => hexes.push(@window.hex_of(cell)))
      })
    }
    :searched => {
      return @paths.path(entry.detail_of(move), cell => @window.hex_of(cell))
    }
  }

  hexes
}

inline fn SmallMoves.entry_at(self, index: Size) -> Entry { @entries.load_le64(index * entry.size) }

pub inline fn SmallMoves.clear(edit self) { @size = 0 }

// Empties the list, ready for a position with these cells.
pub inline fn SmallMoves.reset(
  edit self,
  window: SmallWindow,
  grid: SmallGrid,
  land: ProofOnly<Terrain>,
) {
  proved require is_copy_of(window, grid, land)
  claim @is_open(), @land() == land, @size == 0

  @window = window
  @grid = grid
  @tracks.lay(grid)
  @size = 0
  @paths.clear(land)
}

// Adds the moves of a cell's top tile, which mustn't be pinned. Returns false, and adds none, if
// that needs a general search.
pub inline fn SmallMoves.add_quickly(edit self, start: InnerCell, style: Style) -> Bool {
  proved require @is_open()
  claim @is_open(), @land() == (old self).land()

  at = @size * entry.size
  @entries.grow_to(at + quick.room, 0)
  @size += follow(style, start, @grid, edit @tracks, edit @entries[at..at + quick.room])
    else return false
  true
}

inline fn follow(
  style: Style,
  start: InnerCell,
  grid: SmallGrid,
  edit tracks: Tracks,
  edit out: [u8],
) -> Size? {
  require out.size == quick.room

  if grid.is_stacked(start) {
    if style is not :climb or grid.has_tall_gate(start) { return none }
    return quick.step_to(63, start, edit out)
  }

  occupied = grid.ring(start)
  slides = ring.slides(occupied)
  match style {
    :hop => quick.hop(grid, start, edit out)
    :step => quick.step_to(slides, start, edit out)
    :climb => if grid.has_tall_gate(start) {
      none
    } else {
      quick.step_to(occupied | slides, start, edit out)
    }
    :creep(limit) => {
      if slides == 0 { return 0 }
      if tracks.is_junction(start) { return none }
      tracks.without(grid, start, rest => quick.creep(limit, start, slides, rest, edit out))
    }
    :coast(length) => {
      if slides == 0 { return 0 }
      if tracks.is_junction(start) { return none }
      tracks.without(grid, start, rest => quick.coast(length, start, slides, rest, edit out))
    }
    :still => 0
    :other => none
  }
}

// Like add_quickly, for any gaits.
pub fn SmallMoves.add_by_search(edit self, start: InnerCell, gaits: [Gait], board: any Heights) {
  proved require @is_open(), is_free(@land(), start), board.terrain() == @land()
  claim @is_open(), @land() == (old self).land()

  proof joining.free_cell_can_be_lifted(@land(), start)
  is_on_table = not @grid.is_stacked(start)
  first = @paths.arrivals.size
  if is_on_table { @grid.toggle(start) }
  @paths.make_room(area)
  @paths.begin_tile(start)
  for gait in gaits { search.follow(gait, @grid, board, edit @paths) }
  if is_on_table { @grid.toggle(start) }

  for number in first..@paths.arrivals.size {
    end = @paths.nodes[@paths.arrivals[number].node].cell
    move = entry.leaving(start) | entry.arriving[end] | entry.trail(:searched, u16(number))
    @entries.grow_to((@size + 1) * entry.size, 0)
    @entries.store_le64(@size * entry.size, move)
    @size += 1
  }
}
