// Chooses where the tiles are kept. A small board is used whenever they fit in one, since it's
// several times faster. Both kinds give the same answers.
import ./hex { Hex }
import ./key { PositionKey }
import ./large_board { LargeBoard }
import ./small_board { SmallBoard }
import ./small_window { SmallWindow }
import ./tile { Level, Tile }

pub type Board = small(SmallBoard) | large(Box<LargeBoard>)

// Returns an empty board, with room for a tile on this hex.
pub fn Board.around(hex: Hex) -> Board {
  :small(SmallBoard.new(SmallWindow.around(hex, hex) else panic("the window is too small")))
}

pub inline fn Board.height(self, hex: Hex) -> Size {
  match self {
    :small(board) => board.height(hex)
    :large(board) => board.height(hex)
  }
}

pub inline fn Board.top(self, hex: Hex) -> Tile? {
  match self {
    :small(board) => board.top(hex)
    :large(board) => board.top(hex)
  }
}

pub fn Board.tiles_at(self, hex: Hex) -> List<Tile> {
  match self {
    :small(board) => board.tiles_at(hex)
    :large(board) => board.tiles_at(hex)
  }
}

pub inline fn Board.is_pinned(self, hex: Hex) -> Bool {
  match self {
    :small(board) => board.is_pinned(hex)
    :large(board) => board.is_pinned(hex)
  }
}

// Says whether a hex is occupied or on the rim.
pub inline fn Board.touches(self, hex: Hex) -> Bool {
  match self {
    :small(board) => board.touches(hex)
    :large(board) => board.touches(hex)
  }
}

pub inline fn Board.each_top<E>(self, visit: fn(Hex, Tile) fails E) fails E {
  match self {
    :small(board) => board.each_top(visit)
    :large(board) => board.each_top(visit)
  }
}

pub inline fn Board.each_on_rim<E>(self, visit: fn(Hex) fails E) fails E {
  match self {
    :small(board) => board.each_on_rim(visit)
    :large(board) => board.each_on_rim(visit)
  }
}

// Takes the top tile off an occupied hex, and returns it with the level that it was at.
pub inline fn Board.lift(edit self, hex: Hex) -> (Tile, Level) {
  match edit self {
    :small(board) => board.lift(hex)
    :large(board) => board.lift(hex)
  }
}

// Adds a tile to a hex that touches the cluster, and returns its level.
pub inline fn Board.put(edit self, hex: Hex, tile: Tile) -> ignorable Level {
  if edit self is :small(board) and board.put(hex, tile) is some(level) { return level }
  @put_slowly(hex, tile)
}

// Lets the key catch up with the cluster's first hex.
pub inline fn Board.follow_anchor(self, edit key: PositionKey) {
  match self {
    :small(board) => board.follow_anchor(edit key)
    :large(board) => board.follow_anchor(edit key)
  }
}

// Recenters the window, or changes the kind of board, if that's needed or worthwhile.
fn Board.put_slowly(edit self, hex: Hex, tile: Tile) -> Level {
  if edit self is :large(board) and not board.is_due_for_review() { return board.put(hex, tile) }

  (low, high) = @bounds_with(hex)
  var small = if SmallWindow.around(low, high) is some(window) { @as_small(window) } else { none }
  if edit small is some(board) and board.put(hex, tile) is some(level) {
    self = :small(board)
    return level
  }

  if edit self is :large(board) { return board.put(hex, tile) }
  var large = @as_large(low, high)
  level = large.put(hex, tile)
  self = :large(Box.of(large))
  level
}

// Returns the least and the greatest coordinates of the tiles and one more hex.
fn Board.bounds_with(self, extra: Hex) -> (Hex, Hex) {
  var low = extra, high = extra
  @each_top((hex, _) => {
    low = Hex(min(low.q, hex.q), min(low.r, hex.r))
    high = Hex(max(high.q, hex.q), max(high.r, hex.r))
  })

  (low, high)
}

// Returns the tiles on a small board with this window, if they fit.
pub fn Board.as_small(self, window: SmallWindow) -> SmallBoard? {
  var board = SmallBoard.new(window), fits = true
  @each_tile((hex, tile) => fits = fits and board.put(hex, tile) is not none)
  if fits { board } else { none }
}

// Returns the tiles on a large board, whose window has room for the hexes from low to high.
pub fn Board.as_large(self, low: Hex, high: Hex) -> LargeBoard {
  var board = LargeBoard.around(low, high)
  @each_tile((hex, tile) => board.put(hex, tile))
  board
}

// Visits every tile, with each stack's from the bottom up.
fn Board.each_tile(self, visit: fn(Hex, Tile)) {
  @each_top((hex, top) => {
    if @height(hex) == 1 { return visit(hex, top) }
    for tile in @tiles_at(hex) { visit(hex, tile) }
  })
}
