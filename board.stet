// Where the tiles are kept. A small board is used whenever they fit in one, since it's several
// times faster. Both kinds give the same answers, and refit.stet decides when to change.
part refit

import ./hex { Direction, Hex }
import ./key { PositionKey }
import ./large_board { LargeBoard }
import ./proofs/joining
import ./proofs/stacks { Stacks }
import ./proofs/terrain { Terrain }
import ./rules { can_lift, is_attached }
import ./small_board { SmallBoard }
import ./small_window { SmallWindow }
import ./tile { Level, Tile }
import ./tile_list { add_stack, is_in_order, stack_in }
import ./window { Window }

pub type Board = small(SmallBoard) | large(Box<LargeBoard>)

// The tiles on a hex, from the bottom up.
pub spec fn Board.stack(self, hex: Hex) -> [Tile] {
  match self {
    :small(board) => board.stack(hex)
    :large(board) => board.stack(hex)
  }
}

pub spec fn Board.terrain(self) -> Terrain {
  claim every hex: Hex { result.height_at(hex) == @stack(hex).size }

  match self {
    :small(board) => board.terrain()
    :large(board) => board.terrain()
  }
}

pub Board is Stacks {
  spec fn stack(self, hex: Hex) -> [Tile] { @stack(hex) }
}

// Returns an empty board, with room for a tile on this hex.
pub fn Board.around(hex: Hex) -> Board {
  claim every other: Hex { result.stack(other) == [] }

  :small(SmallBoard.new(SmallWindow.around(hex, hex) else panic("the window is too small")))
}

pub inline fn Board.height(self, hex: Hex) -> Size {
  claim result == @stack(hex).size

  match self {
    :small(board) => board.height(hex)
    :large(board) => board.height(hex)
  }
}

pub inline fn Board.top(self, hex: Hex) -> Tile? {
  claim result == @stack(hex).last()

  match self {
    :small(board) => board.top(hex)
    :large(board) => board.top(hex)
  }
}

pub fn Board.tiles_at(self, hex: Hex) -> List<Tile> {
  claim result == @stack(hex)

  match self {
    :small(board) => board.tiles_at(hex)
    :large(board) => board.tiles_at(hex)
  }
}

pub fn Board.tiles(self) -> List<(Hex, Tile)> {
  claim is_in_order(result), every hex: Hex { stack_in(result, hex) == @stack(hex) }

  var tiles = List<(Hex, Tile)>(), previous: Hex? = none
  while @hex_after(previous) is some(next) {
    invariant is_in_order(tiles), every entry in tiles { not entry.0.comes_after(previous) }
    invariant every hex: Hex {
      stack_in(tiles, hex) == if hex.comes_after(previous) { [] } else { @stack(hex) }
    }

    add_stack(edit tiles, next, @tiles_at(next))
    previous = next
  }

  tiles
}

pub inline fn Board.is_pinned(self, hex: Hex) -> Bool {
  claim if result { @stack(hex).size == 1 }
  claim result or @stack(hex).size == 0 or can_lift(@terrain(), hex)

  proof if joining.is_free(@terrain(), @terrain().cell_of(hex)) {
    joining.free_tile_can_be_lifted(@terrain(), hex)
  }

  match self {
    :small(board) => board.is_pinned(hex)
    :large(board) => board.is_pinned(hex)
  }
}

// Says whether a hex is occupied or on the rim.
pub inline fn Board.touches(self, hex: Hex) -> Bool {
  claim if result { is_attached(@terrain(), none, hex) }

  match self {
    :small(board) => board.touches(hex)
    :large(board) => board.touches(hex)
  }
}

// Like `touches`, once the top tile of `lifted` is in the air.
pub inline fn Board.touches_without(self, lifted: Hex, hex: Hex) -> Bool {
  claim result == is_attached(@terrain(), lifted, hex)

  @height(hex) > Int(hex == lifted) or Direction.all.any(way => {
    near = hex.neighbor(way)
    @height(near) > Int(near == lifted)
  })
}

pub inline fn Board.each_top<E>(self, visit: fn(Hex, Tile) fails E) fails E {
  match self {
    :small(board) => board.each_top(visit)
    :large(board) => board.each_top(visit)
  }
}

pub inline fn Board.each_on_rim<E>(self, visit: fn(Hex) fails E) fails E {
  match self {
    :small(board) => board.each_on_rim(visit)
    :large(board) => board.each_on_rim(visit)
  }
}

// Takes the top tile off an occupied hex, and returns it with the level that it was at.
pub inline fn Board.lift(edit self, hex: Hex) -> (Tile, Level) {
  claim (old self).stack(hex) == @stack(hex) + [result.0], result.1 == @stack(hex).size
  claim every other: Hex { other == hex or @stack(other) == (old self).stack(other) }

  match edit self {
    :small(board) => board.lift(hex)
    :large(_) => @lift_and_refit(hex)
  }
}

// Adds a tile to a hex that touches the cluster, and returns its level.
pub inline fn Board.put(edit self, hex: Hex, tile: Tile) -> ignorable Level {
  claim result == (old self).stack(hex).size, @stack(hex) == (old self).stack(hex) + [tile]
  claim every other: Hex { other == hex or @stack(other) == (old self).stack(other) }

  if edit self is :small(board) and board.put(hex, tile) is some(level) { return level }
  @refit_and_put(hex, tile)
}

// Lets the key catch up with the cluster's first hex.
pub inline fn Board.follow_anchor(self, edit key: PositionKey) {
  claim @starts_at(key.anchor), not @is_in(old key) or @is_in(key)

  match self {
    :small(board) => board.follow_anchor(edit key)
    :large(board) => board.follow_anchor(edit key)
  }
}

// Like put, but keeps the window and the kind of board. It returns none, and changes nothing, if
// there's no room for the tile there.
inline fn Board.try_put(edit self, hex: Hex, tile: Tile) -> Level? {
  claim if result is none { identical(self, old self) }
  claim if result is some(level) {
    level == (old self).stack(hex).size and @stack(hex) == (old self).stack(hex) + [tile]
  }

  claim every other: Hex { other == hex or @stack(other) == (old self).stack(other) }

  match edit self {
    :small(board) => board.put(hex, tile)
    :large(board) => board.put(hex, tile)
  }
}

// Returns the tiles on a small board with this window, if they fit.
pub fn Board.as_small(self, window: SmallWindow) -> Board? {
  claim if result is some(board) {
    every hex: Hex { board.stack(hex) == @stack(hex) }
  }

  var board = Board.small(SmallBoard.new(window))
  if @copy_to(edit board) { board } else { none }
}

// Returns the tiles on a large board, whose window has room for the hexes from low to high.
pub fn Board.as_large(self, low: Hex, high: Hex) -> Board {
  claim every hex: Hex { result.stack(hex) == @stack(hex) }

  var board = Board.large(Box.of(LargeBoard.around(low, high)))
  if @copy_to(edit board) { board } else { panic("a large board is full") }
}

// Puts every tile on an empty board, and says whether they all fit.
fn Board.copy_to(self, edit target: Board) -> Bool {
  proved require every hex: Hex { target.stack(hex) == [] }
  claim if result {
    every hex: Hex { target.stack(hex) == @stack(hex) }
  }

  var previous: Hex? = none
  while @hex_after(previous) is some(next) {
    invariant every hex: Hex {
      target.stack(hex) == if hex.comes_after(previous) { [] } else { @stack(hex) }
    }

    if not @copy_stack_to(next, edit target) { return false }
    previous = next
  }

  true
}

inline fn Board.copy_stack_to(self, hex: Hex, edit target: Board) -> Bool {
  claim if result { target.stack(hex) == (old target).stack(hex) + @stack(hex) }
  claim every other: Hex {
    other == hex or target.stack(other) == (old target).stack(other)
  }

  // A single tile needs no list.
  if @height(hex) == 1 and @top(hex) is some(tile) { return target.try_put(hex, tile) is not none }

  tiles = @tiles_at(hex)
  for tile in tiles {
    if target.try_put(hex, tile) is none { return false }
  }

  true
}

inline fn Board.hex_after(self, previous: Hex?) -> Hex? {
  claim if result is some(next) { next.comes_after(previous) and @stack(next).size > 0 }
  claim every hex: Hex {
    if hex.comes_after(previous) and @stack(hex).size > 0 {
      result is some(next) and (hex == next or hex.comes_after(next))
    }
  }

  match self {
    :small(board) => board.hex_after(previous)
    :large(board) => board.hex_after(previous)
  }
}
