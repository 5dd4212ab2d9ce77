// The tiles on the table, and the changes that keep them in one piece.
import ./bitboard { Bitboard }
import ./cuts
import ./gait { Gait, Piece }
import ./hex { Hex }
import ./key { PositionKey }
import ./moves { Move, Moves }
import ./tile { Stack, Tile }
import ./window { Cell, Window }

// A cluster that starts this near the origin would take centuries to drift out of Int's range.
const farthest_start = 1 << 62

// Why a call was refused. The cluster is then as it was.
pub table Refusal | message: Str {
  unknown_piece   | "the tile's piece isn't one of the cluster's"
  too_far         | "the first tile has to be within 2^62 of the origin"
  detached        | "the tile wouldn't touch the cluster"
  no_tile         | "there's no tile there"
  pinned          | "lifting the tile would split the cluster"
  out_of_reach    | "the tile has no move to there"
  stale           | "the move is for another position"
}

Refusal is Shown {
  fn text(self) -> Text { @message }
}

// A move that has been made, which `undo` can take back.
pub type Played { from: Hex, to: Hex, stamp_after: u64 }

// The tile that lies on the table is at level 0.
data Spot { hex: Hex, level: u32 }

// Between calls, the occupied cells are connected, and none of them is in the window's margin.
pub type Cluster {
  pieces: Frozen<List<Piece>>,
  occupied: Bitboard,
  stacks: List<Stack>,  // one for each cell
  covered: Map<Spot, Tile> = Map(),
  hole_count: Size = 0,  // the empty regions that the cluster encloses
  position_key: PositionKey = PositionKey(Hex(0, 0)),
  pub readonly tile_count: Size = 0,
}

// Returns an empty table, for a game with these kinds of piece.
pub fn Cluster.new(take pieces: List<Piece>) -> Cluster {
  window = Window.around(Hex(0, 0), Hex(0, 0))
  Cluster {
    pieces: Frozen.of(pieces),
    occupied: Bitboard.new(window),
    stacks: List.filled(window.area(), Stack {}),
  }
}

// Returns a hash of the tiles and how they're arranged, which is the same wherever the cluster
// lies. Two different positions share a key about once in 2^64 pairs. It doesn't include whose turn
// it is.
pub fn Cluster.key(self) -> u64 { @position_key.value }

// Returns how many tiles are stacked on a hex.
pub fn Cluster.height(self, hex: Hex) -> Size {
  if @occupied_cell(hex) is some(cell) { @stacks[cell].height } else { 0 }
}

pub fn Cluster.top(self, hex: Hex) -> Tile? { @stacks[try @occupied_cell(hex)].top }

// Returns the tiles on a hex, from the bottom up.
pub fn Cluster.tiles_at(self, hex: Hex) -> List<Tile> {
  stack = @stacks[@occupied_cell(hex) else return []]
  List.filled_by(stack.height, level => {
    if level == stack.height - 1 { return stack.top }
    @covered.get(Spot { hex, level: u32(level) }) else panic("a stack has a gap")
  })
}

// Says whether lifting the top tile of a hex would split the cluster. It's false for an empty hex.
pub fn Cluster.is_pinned(self, hex: Hex) -> Bool {
  @occupied_cell(hex) is some(cell) and @is_pinned_at(cell)
}

// Visits each occupied hex with its top tile, in order of r and then q.
pub fn Cluster.each_top<E>(self, visit: fn(Hex, Tile) fails E) fails E {
  @occupied.each(cell => visit(@occupied.window.hex_of(cell), @stacks[cell].top))
}

// Visits each empty hex that touches the cluster, even in a hole, in order of r and then q.
pub fn Cluster.each_on_rim<E>(self, visit: fn(Hex) fails E) fails E {
  @occupied.each_on_rim(cell => visit(@occupied.window.hex_of(cell)))
}

// Replaces the list with all of an owner's moves, in order of the r and then the q that they're
// from. A tile has one move for each hex that it can reach.
pub fn Cluster.generate(self, owner: u16, edit moves: Moves) {
  moves.reset(@occupied, @position_key.stamp())
  @occupied.each(cell => {
    tile = @stacks[cell].top
    if tile.owner == owner and not @is_pinned_at(cell) {
      moves.add(cell, @pieces[tile.piece], @stacks)
    }
  })
}

// Replaces the list with the moves of one hex's top tile. An empty hex has none.
pub fn Cluster.generate_from(self, hex: Hex, edit moves: Moves) {
  tile = @top(hex) else return moves.reset(@occupied, @position_key.stamp())
  @generate_as(hex, @pieces[tile.piece], edit moves)
}

// Like generate_from, but with these gaits in place of the tile's own, as for a piece that mimics
// its neighbors.
pub fn Cluster.generate_as(self, hex: Hex, gaits: [Gait], edit moves: Moves) {
  moves.reset(@occupied, @position_key.stamp())
  if @occupied_cell(hex) is some(cell) and not @is_pinned_at(cell) {
    moves.add(cell, gaits, @stacks)
  }
}

// Checks a move that came from outside, as from a player. It doesn't ask who owns the tile.
pub fn Cluster.find_move(self, from: Hex, to: Hex) -> Move fails Refusal {
  if @height(from) == 0 { fail :no_tile }
  if @is_pinned(from) { fail :pinned }

  var moves = Moves.new()
  @generate_from(from, edit moves)
  moves.list().first_where(move => move.to == to) else fail :out_of_reach
}

// Makes a move that was generated for this position, by this cluster or any other.
pub fn Cluster.play(edit self, move: Move) -> ignorable Played fails Refusal {
  claim if fails { identical(self, old self) }

  @shift(move.from, move.to, move.stamp)
  Played { from: move.from, to: move.to, stamp_after: @position_key.stamp() }
}

// Takes a move back. Whatever has changed since has to be undone first.
pub fn Cluster.undo(edit self, played: Played) fails Refusal {
  claim if fails { identical(self, old self) }

  @shift(played.to, played.from, played.stamp_after)
}

// Adds a tile beside the cluster, or on top of one of its stacks. The first can go anywhere.
pub fn Cluster.place(edit self, hex: Hex, tile: Tile) fails Refusal {
  claim if fails { identical(self, old self) }

  if tile.piece >= @pieces.size { fail :unknown_piece }
  if @tile_count == 0 and not is_near_origin(hex) { fail :too_far }

  cell = if @tile_count == 0 { @start_at(hex) } else { @touching_cell(hex) else fail :detached }
  @put(cell, tile)
  @settle(cell)
}

// Takes the top tile of a hex off the table, as for a capture or to undo a placement.
pub fn Cluster.remove(edit self, hex: Hex) -> ignorable Tile fails Refusal {
  claim if fails { identical(self, old self) }

  cell = @occupied_cell(hex) else fail :no_tile
  if @is_pinned_at(cell) { fail :pinned }
  tile = @lift(cell)
  @follow_anchor()
  tile
}

fn is_near_origin(hex: Hex) -> Bool {
  -farthest_start <= hex.q <= farthest_start and -farthest_start <= hex.r <= farthest_start
}

fn Cluster.occupied_cell(self, hex: Hex) -> Cell? {
  cell = try @occupied.window.cell_of(hex)
  if @occupied.has(cell) { cell } else { none }
}

// Returns a hex's cell if it's occupied or on the rim.
fn Cluster.touching_cell(self, hex: Hex) -> Cell? {
  cell = try @occupied.window.cell_of(hex)
  if @occupied.window.is_on_edge(cell) { return none }
  if @occupied.has(cell) or @occupied.ring(cell) != 0 { cell } else { none }
}

// Gets an empty cluster ready for a first tile, and returns its cell.
fn Cluster.start_at(edit self, hex: Hex) -> Cell {
  @move_window(Window.around(hex, hex))
  @position_key = PositionKey(hex)
  @occupied.window.cell_of(hex) else panic("the window is too small")
}

inline fn Cluster.is_pinned_at(self, cell: Cell) -> Bool {
  @stacks[cell].height == 1 and cuts.is_cut(@occupied, cell, @hole_count > 0)
}

fn Cluster.shift(edit self, from: Hex, to: Hex, stamp: u64) fails Refusal {
  if stamp != @position_key.stamp() { fail :stale }

  start = @occupied_cell(from) else panic("two positions share a stamp")
  end = @occupied.window.cell_of(to) else panic("two positions share a stamp")
  @put(end, @lift(start))
  @settle(end)
}

fn Cluster.put(edit self, cell: Cell, tile: Tile) {
  hex = @occupied.window.hex_of(cell)
  below = @stacks[cell]
  if below.height == 0 {
    @hole_count += cuts.holes_added(@occupied.ring(cell))
    @occupied.add(cell)
  } else {
    @covered[Spot { hex, level: below.height - 1 }] = below.top
  }

  @stacks[cell] = Stack { top: tile, height: below.height + 1 }
  @position_key.toggle(hex, below.height, tile)
  @tile_count += 1
}

// Only a stack's top tile is ever lifted, which is why a covered one can't move.
fn Cluster.lift(edit self, cell: Cell) -> Tile {
  hex = @occupied.window.hex_of(cell)
  Stack { top, height } = @stacks[cell]
  if height == 1 {
    @hole_count -= cuts.holes_added(@occupied.ring(cell))
    @occupied.remove(cell)
    @stacks[cell] = Stack {}
  } else {
    spot = Spot { hex, level: height - 2 }
    uncovered = @covered.swap_remove(spot) else panic("a stack has a gap")
    @stacks[cell] = Stack { top: uncovered, height: height - 1 }
  }

  @position_key.toggle(hex, height - 1, top)
  @tile_count -= 1
  top
}

// Lets the window and the key catch up, after a tile has landed on this cell.
fn Cluster.settle(edit self, cell: Cell) {
  if @occupied.window.is_in_margin(cell) { @recenter() }
  @follow_anchor()
}

// Works the key out afresh if the cluster's first hex has changed, which few moves do.
fn Cluster.follow_anchor(edit self) {
  window = @occupied.window
  anchor = window.hex_of(@occupied.first() else return)
  if anchor == @position_key.anchor { return }

  var fresh = PositionKey(anchor)
  @occupied.each(cell => {
    stack = @stacks[cell]
    fresh.toggle(window.hex_of(cell), stack.height - 1, stack.top)
  })

  for spot, tile in @covered { fresh.toggle(spot.hex, spot.level, tile) }
  @position_key = fresh
}

// Centers the window on the cluster, which mustn't be empty, and sizes it to fit.
fn Cluster.recenter(edit self) {
  var low = Hex(Int.max_value(), Int.max_value()), high = Hex(Int.min_value(), Int.min_value())
  @each_top((hex, _) => {
    low = Hex(min(low.q, hex.q), min(low.r, hex.r))
    high = Hex(max(high.q, hex.q), max(high.r, hex.r))
  })

  @move_window(Window.around(low, high))
}

// Whatever else the cluster keeps is in the caller's coordinates, and so needs no change.
fn Cluster.move_window(edit self, window: Window) {
  var occupied = Bitboard.new(window), stacks = List.filled(window.area(), Stack {})
  @occupied.each(cell => {
    moved = window.cell_of(@occupied.window.hex_of(cell)) else panic("the window is too small")
    occupied.add(moved)
    stacks[moved] = @stacks[cell]
  })

  @occupied = occupied
  @stacks = stacks
}
