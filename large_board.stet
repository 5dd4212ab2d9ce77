// Holds a connected set of tiles of any number, kind and spread.
part proofs/large_board

import ./bitboard { Bitboard }
import ./cuts
import ./gait { Gait, Piece }
import ./grid { Grid, Heights, shows }
import ./hex { Hex }
import ./key { Placed, PositionKey }
import ./large_moves { LargeMoves }
import ./proofs/joining { is_free }
import ./proofs/stacks { Stacks }
import ./proofs/terrain { Terrain, no_cell, is_laid_out, is_toward, offset }
import ./rules { is_attached }
import ./tile { Level, Tile }
import ./window as windows { Cell, Window }

// A cell's top tile, and how many tiles it has. The tile means nothing if the height is 0.
data Top { tile: Tile = Tile { piece: 0, owner: 0 }, height: u32 = 0 }

data Spot { hex: Hex, level: Level }

// None of the occupied cells is in the window's margin.
pub type LargeBoard {
  pub readonly occupied: Bitboard,
  tops: List<Top>,  // one for each cell
  covered: Map<Spot, Tile> = Map(),
  pub readonly hole_count: Int = cuts.holes_of_nothing,  // the empty regions that it encloses
  pub readonly tile_count: Size = 0,

  // The board only counts these. refit.stet makes the checks, and sets them back to 0.
  pub puts_since_kind_check: Size = 0,
  pub lifts_since_size_check: Size = 0,
}
  claim @tops.size == @occupied.window.area()
  claim every cell: Cell {
    @occupied.holds(cell) == (cell < @tops.size and @tops[cell].height > 0)
  }
  claim every cell in 0..@tops.size {
    not (@occupied.holds(cell) and @occupied.window.is_on_edge(cell))
  }
  claim every spot: Spot {
    @covered.has(spot) == (spot.level + 1 < top_at(@occupied.window, @tops, spot.hex).height)
  }

// The tiles on a hex, from the bottom up.
pub spec fn LargeBoard.stack(self, hex: Hex) -> [Tile] {
  top = top_at(@occupied.window, @tops, hex)
  if top.height == 0 { [] } else { lowest(@covered, hex, top.height - 1) + [top.tile] }
}

spec fn top_at(window: Window, tops: [Top], hex: Hex) -> Top {
  if window.cell_of(hex) is some(cell) and tops.get(cell) is some(top) and top.height > 0 {
    top
  } else {
    Top {}
  }
}

// A hex's lowest tiles. None is ever missing, so what would stand in for one doesn't matter.
spec fn lowest(covered: Map<Spot, Tile>, hex: Hex, count: u32) -> [Tile] {
  opaque

  claim result.size == count
  claim every level in 0..Int(count) {
    result[level] == (covered.get(Spot { hex, level: u32(level) }) else Top {}.tile)
  }

  if count == 0 { return [] }
  lowest(covered, hex, count - 1) + [covered.get(Spot { hex, level: count - 1 }) else Top {}.tile]
}

pub LargeBoard is Heights {
  spec fn terrain(self) -> Terrain { @terrain() }
  inline fn height_of(self, cell: Cell) -> Size { @tops[cell].height }
}

// Returns an empty board, with room for the hexes from low to high.
pub fn LargeBoard.around(low: Hex, high: Hex) -> LargeBoard {
  claim every hex: Hex { result.stack(hex) == [] }

  window = Window.around(low, high)
  LargeBoard { occupied: Bitboard.new(window), tops: List.filled(window.area(), Top {}) }
}

pub fn LargeBoard.height(self, hex: Hex) -> Size {
  claim result == @stack(hex).size

  if @occupied_cell(hex) is some(cell) { @tops[cell].height } else { 0 }
}

pub fn LargeBoard.top(self, hex: Hex) -> Tile? {
  claim result == @stack(hex).last()

  @tops[try @occupied_cell(hex)].tile
}

pub fn LargeBoard.tiles_at(self, hex: Hex) -> List<Tile> {
  claim result == @stack(hex)

  top = @tops[@occupied_cell(hex) else return []]
  List.filled_by(top.height, level => {
    if level == top.height - 1 { return top.tile }
    @covered.get(Spot { hex, level: u32(level) }) else panic("a stack has a gap")
  })
}

pub fn LargeBoard.is_pinned(self, hex: Hex) -> Bool {
  claim if result { @stack(hex).size == 1 }
  claim result or @stack(hex).size == 0 or is_free(@terrain(), @terrain().cell_of(hex))

  @occupied_cell(hex) is some(cell) and @is_pinned_at(cell)
}

// Says whether a hex is occupied or on the rim.
pub fn LargeBoard.touches(self, hex: Hex) -> Bool {
  claim if result { is_attached(@terrain(), none, hex) }

  proof joining.held_is_attached(@terrain(), hex)
  cell = @occupied.window.inner_cell_of(hex) else return false
  @occupied.has(cell) or @occupied.ring(cell) != 0
}

// Returns the next occupied hex after one that is occupied, or after none, the first.
pub fn LargeBoard.hex_after(self, previous: Hex?) -> Hex? {
  claim if result is some(next) { next.comes_after(previous) and @stack(next).size > 0 }
  claim every hex: Hex {
    if hex.comes_after(previous) and @stack(hex).size > 0 {
      result is some(next) and (hex == next or hex.comes_after(next))
    }
  }

  window = @occupied.window
  hex = previous else return window.hex_of(try @occupied.first_from(0))
  cell = window.cell_of(hex) else panic("the hex is empty")
  window.hex_of(try @occupied.first_from(cell + 1))
}

pub fn LargeBoard.each_top<E>(self, visit: fn(Hex, Tile) fails E) fails E {
  @occupied.each(cell => visit(@occupied.window.hex_of(cell), @tops[cell].tile))
}

pub fn LargeBoard.each_on_rim<E>(self, visit: fn(Hex) fails E) fails E {
  @occupied.each_on_rim(cell => visit(@occupied.window.hex_of(cell)))
}

pub fn LargeBoard.generate(
  self,
  owner: u16,
  pieces: [Piece],
  resting: Hex?,
  edit moves: LargeMoves,
) {
  claim moves.land() == @terrain()
  claim every way in moves.ways() {
    way.first() is some(from) and from != resting and @stack(from).last()?.owner == owner
  }

  moves.reset(@occupied, proof_only(@terrain()))
  var next: Cell = 0
  while @occupied.first_from(next) is some(cell) {
    next = cell + 1
    tile = @tops[cell].tile
    if tile.owner != owner or @occupied.window.hex_of(cell) == resting { continue }
    if not @is_pinned_at(cell) { moves.add(cell, pieces[tile.piece], self) }
  }
}

pub fn LargeBoard.generate_as(self, hex: Hex, gaits: [Gait], edit moves: LargeMoves) {
  claim moves.land() == @terrain()
  claim every way in moves.ways() { way.first() == hex }

  moves.reset(@occupied, proof_only(@terrain()))
  if @occupied_cell(hex) is some(cell) and not @is_pinned_at(cell) { moves.add(cell, gaits, self) }
}

// Adds a tile and returns its level. Returns none, and changes nothing, if the hex is in the
// window's margin or beyond it. The hex needn't touch the others, so a cluster can be copied in any
// order.
pub inline fn LargeBoard.put(edit self, hex: Hex, tile: Tile) -> Level? {
  claim if result is none { identical(self, old self) }
  claim if result is some(level) {
    level == (old self).stack(hex).size and @stack(hex) == (old self).stack(hex) + [tile]
  }

  claim every other: Hex { other == hex or @stack(other) == (old self).stack(other) }

  cell = try @occupied.window.cell_of(hex)
  if @occupied.window.is_in_margin(cell) { return none }

  below = @tops[cell]
  if below.height == 0 {
    @hole_count += cuts.holes_added(@occupied.ring(cell))
    @occupied.add(cell)
  } else {
    @covered[Spot { hex, level: below.height - 1 }] = below.tile
  }

  @tops[cell] = Top { tile, height: below.height + 1 }
  @tile_count += 1
  @puts_since_kind_check += 1
  below.height
}

// Only a stack's top tile is ever lifted, which is why a covered one can't move.
pub inline fn LargeBoard.lift(edit self, hex: Hex) -> (Tile, Level) {
  claim (old self).stack(hex) == @stack(hex) + [result.0], result.1 == @stack(hex).size
  claim every other: Hex { other == hex or @stack(other) == (old self).stack(other) }

  cell = @occupied_cell(hex) else panic("the hex is empty")
  Top { tile, height } = @tops[cell]
  if height == 1 {
    @hole_count -= cuts.holes_added(@occupied.ring(cell))
    @occupied.remove(cell)
    @tops[cell] = Top {}
  } else {
    spot = Spot { hex, level: height - 2 }
    uncovered = @covered.swap_remove(spot) else panic("a stack has a gap")
    @tops[cell] = Top { tile: uncovered, height: height - 1 }
  }

  @tile_count -= 1
  @lifts_since_size_check += 1
  (tile, height - 1)
}

// Works the key out afresh if the cluster's first hex has changed, which few moves do.
pub fn LargeBoard.follow_anchor(self, edit key: PositionKey) {
  claim @starts_at(key.anchor), not @is_in(old key) or @is_in(key)

  anchor = @hex_after(none) else return
  if anchor == key.anchor { return }

  key = PositionKey(anchor)
  var next: Cell = 0
  while @occupied.first_from(next) is some(cell) {
    invariant key.anchor == anchor
    invariant every placed: Placed { key.tiles.has(placed) == @is_top_before(placed, next) }

    top = @tops[cell]
    key.toggle(@occupied.window.hex_of(cell), top.height - 1, top.tile)
    next = cell + 1
  }

  for spot, tile in @covered {
    invariant key.anchor == anchor
    invariant every placed: Placed {
      spec place = Spot { hex: placed.hex, level: placed.level }
      key.tiles.has(placed)
        == (@is_top_before(placed, @tops.size)
          or (@covered.get(place) == placed.tile and not _rest.has(place)))
    }

    key.toggle(spot.hex, spot.level, tile)
  }
}

fn LargeBoard.occupied_cell(self, hex: Hex) -> Cell? {
  cell = try @occupied.window.cell_of(hex)
  if @occupied.has(cell) { cell } else { none }
}

inline fn LargeBoard.is_pinned_at(self, cell: Cell) -> Bool {
  proved require @occupied.holds(cell)
  claim result or is_free(@terrain(), cell)

  @tops[cell].height == 1 and cuts.is_cut(@occupied, cell, @hole_count > 0, proof_only(@terrain()))
}

// Whatever else the board keeps is in the caller's coordinates, and so needs no change.
internal fn LargeBoard.move_window(edit self, window: Window) {
  claim every hex: Hex { @stack(hex) == (old self).stack(hex) }

  var occupied = Bitboard.new(window), tops = List.filled(window.area(), Top {})
  var next: Cell = 0
  while @occupied.first_from(next) is some(cell) {
    invariant tops.size == window.area() and occupied.window == window
    invariant every at: Cell {
      occupied.holds(at) == (at < tops.size and tops[at].height > 0)
    }

    invariant every at in 0..tops.size { not (occupied.holds(at) and window.is_on_edge(at)) }
    invariant every hex: Hex {
      top_at(window, tops, hex)
        == if @occupied.window.cell_of(hex) is some(at) and at < next {
          top_at(@occupied.window, @tops, hex)
        } else {
          Top {}
        }
    }

    moved =
      window.inner_cell_of(@occupied.window.hex_of(cell)) else panic("the window is too small")
    occupied.add(moved)
    tops[moved] = @tops[cell]
    next = cell + 1
  }

  @occupied = occupied
  @tops = tops
}
