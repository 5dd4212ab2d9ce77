// Decides when the tiles move to another window, or to the other kind of board. Nothing else does.
//
// Before a tile is put down:
// - A small board that has no room for it gets a new window, or becomes large if that won't do.
// - Now and then, a large board becomes small, if its tiles and the new one would fit.
// - A large board gets a new window, if the tile would be in the margin of the one that it has.
//
// After a tile is lifted:
// - Now and then, a large board gives up a window that's much too large.
//
// Each of those visits all of the tiles. So "now and then" is once in about as many changes as
// there are tiles, which adds little to each move, even for a cluster on the borderline.
part of board

// A small board only gets here once it has turned the tile down.
fn Board.refit_and_put(edit self, hex: Hex, tile: Tile) -> Level {
  claim result == (old self).stack(hex).size, @stack(hex) == (old self).stack(hex) + [tile]
  claim every other: Hex { other == hex or @stack(other) == (old self).stack(other) }

  if self is :small(_) or @is_due_for_kind_check() { @choose_kind(hex, tile) }
  if @try_put(hex, tile) is some(level) { return level }

  @recenter_with(hex)
  @try_put(hex, tile) else panic("the board has no room")
}

// Only a large board gets here.
fn Board.lift_and_refit(edit self, hex: Hex) -> (Tile, Level) {
  claim (old self).stack(hex) == @stack(hex) + [result.0], result.1 == @stack(hex).size
  claim every other: Hex { other == hex or @stack(other) == (old self).stack(other) }

  lifted = if edit self is :large(board) { board.lift(hex) } else { panic("the board is small") }
  if @is_due_for_size_check() { @shrink_window() }
  lifted
}

inline fn Board.is_due_for_kind_check(self) -> Bool {
  self is :large(board) and board.puts_since_kind_check >= 2 * board.tile_count
}

inline fn Board.is_due_for_size_check(self) -> Bool {
  self is :large(board) and 0 < board.tile_count <= board.lifts_since_size_check
}

// Leaves the tiles on a new small board if that has room for this one too, or else on a large one.
fn Board.choose_kind(edit self, hex: Hex, tile: Tile) {
  claim has_same_tiles(self, old self)

  (low, high) = @bounds_with(hex)
  if SmallWindow.around(low, high) is some(window)
      and @as_small(window) is some(:small(small))
      and small.has_room_for(hex, tile) {
    self = :small(small)
  } else if edit self is :large(board) {
    board.puts_since_kind_check = 0
  } else {
    self = @as_large(low, high)
  }
}

// Centers a large board's window on its tiles and one more hex, and sizes it to fit.
fn Board.recenter_with(edit self, hex: Hex) {
  claim has_same_tiles(self, old self)

  (low, high) = @bounds_with(hex)
  if edit self is :large(board) { board.move_window(Window.around(low, high)) }
}

// Every move takes longer in a large board's window if that's much too large.
fn Board.shrink_window(edit self) {
  claim has_same_tiles(self, old self)

  (low, high) = @bounds_with(@hex_after(none) else panic("the board is empty"))
  window = Window.around(low, high)
  if edit self is :large(board) {
    board.lifts_since_size_check = 0
    if board.occupied.window.area() > 2 * window.area() { board.move_window(window) }
  }
}

// Returns the least and the greatest coordinates of the tiles and one more hex.
fn Board.bounds_with(self, extra: Hex) -> (Hex, Hex) {
  var low = extra, high = extra
  @each_top((hex, _) => {
    low = Hex(min(low.q, hex.q), min(low.r, hex.r))
    high = Hex(max(high.q, hex.q), max(high.r, hex.r))
  })

  (low, high)
}

spec fn has_same_tiles(one: Board, other: Board) -> Bool {
  every hex: Hex { one.stack(hex) == other.stack(hex) }
}
