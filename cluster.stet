// The tiles on the table, and the calls that a user makes on them. changes.stet makes a change
// once a call has accepted it, and proofs/cluster.stet defines the words that the claims use.
part changes, proofs/cluster

import ./board { Board }
import ./gait { Gait, Piece }
import ./hex { Direction, Hex }
import ./key as keys { PositionKey, drifted }
import ./moves { Move, Moves }
import ./piece_table { PieceTable }
import ./proofs/joining
import ./proofs/stacks { Stacks }
import ./proofs/terrain { Terrain }
import ./rules { can_lift, has_safe_path, is_carry, is_safe_move, is_safe_path }
import ./tally { Tally }
import ./tile { Tile }
import ./tile_list { grows_from, is_cut_off, is_in_order, is_reached, outward_from, stack_in }

// A cluster that starts this near the origin would take centuries to drift out of Int's range.
const farthest_start = 1 << 62

// Why a call was refused. The cluster is then as it was.
pub table Refusal | message: Str {
  unknown_piece   | "the tile's piece isn't one of the cluster's"
  too_far         | "the first tile has to be within 2^62 of the origin"
  detached        | "the tile wouldn't touch the cluster"
  no_tile         | "there's no tile there"
  pinned          | "lifting the tile would split the cluster"
  out_of_reach    | "the tile has no move to there"
  stale           | "the move is for another position"
  resting         | "the tile has to sit this turn out"
}

Refusal is Shown {
  fn text(self) -> Text { @message }
}

// A move that has been made, which `undo` can take back.
pub type Played { from: Hex, to: Hex, stamp_after: u64 }

pub type Cluster {
  pieces: Frozen<PieceTable>,
  board: Board,
  position_key: PositionKey = PositionKey(Hex(0, 0)),
  pub readonly tile_count: Size = 0,
  tally: Tally = Tally.new(),
}
  // Whatever calls have been made, the tiles are in one piece and the key is theirs.
  claim @is_whole(), @has_true_key()
  claim @tally.tile_hexes.size == @tile_count
  claim every hex: Hex { @tally.tile_hexes.count_of(hex) == @board.stack(hex).size }
  claim if @tally.last_landing is some(hex) { can_lift(@board.terrain(), hex) }

// Returns an empty table, for a game with these pieces.
pub fn Cluster.new(take pieces: List<Piece>) -> Cluster {
  claim every hex: Hex { result.stack(hex) == [] }

  Cluster { pieces: Frozen.of(PieceTable.of(pieces)), board: Board.around(Hex(0, 0)) }
}

// Returns a hash of the tiles and how they're arranged, which is the same wherever the cluster
// lies. Two different positions share a key about once in 2^64 pairs. It doesn't include whose turn
// it is.
pub fn Cluster.key(self) -> u64 { @position_key.value }

// Returns how many tiles are stacked on a hex.
pub fn Cluster.height(self, hex: Hex) -> Size {
  claim result == @stack(hex).size

  @board.height(hex)
}

pub inline fn Cluster.top(self, hex: Hex) -> Tile? {
  claim result == @stack(hex).last()

  @board.top(hex)
}

// Returns the tiles on a hex, from the bottom up.
pub fn Cluster.tiles_at(self, hex: Hex) -> List<Tile> {
  claim result == @stack(hex)

  @board.tiles_at(hex)
}

// Returns every tile with its hex, in order of r and then q, and each stack from the bottom up.
pub fn Cluster.tiles(self) -> List<(Hex, Tile)> {
  claim is_in_order(result), every hex: Hex { stack_in(result, hex) == @stack(hex) }

  @board.tiles()
}

// Says whether lifting the top tile of a hex would split the cluster. It's false for an empty hex.
pub fn Cluster.is_pinned(self, hex: Hex) -> Bool {
  claim if result {
    @stack(hex).size == 1
  } else {
    @stack(hex).size == 0 or can_lift(@terrain(), hex)
  }

  @board.is_pinned(hex)
}

// Visits each occupied hex with its top tile, in order of r and then q.
pub fn Cluster.each_top<E>(self, visit: fn(Hex, Tile) fails E) fails E { @board.each_top(visit) }

// Visits each empty hex that touches the cluster, even in a hole, in order of r and then q.
pub inline fn Cluster.each_on_rim<E>(self, visit: fn(Hex) fails E) fails E {
  @board.each_on_rim(visit)
}

// Replaces the list with all of an owner's moves and carries, in order of the r and then the q that
// they're from. There's one move for each start and end, which is a carry only if it has to be. The
// top tile of `resting` doesn't move, carry or get carried, but still counts as a tile.
pub fn Cluster.generate(self, owner: u16, edit moves: Moves, resting: Hex? = none) {
  claim @allows(moves), lets_rest(moves, resting)
  claim every index in 0..moves.size() {
    if moves.at(index) returns move {
      @stack(moves.carrier(index) else move.from).last()?.owner == owner
    }
  }

  claim every index in 0..moves.size() {
    if moves.carrier(index) is some(carrier) { @has_carrier(carrier) }
  }

  moves.fill(@board, @position_key.stamp(), owner, @pieces, @tally.carrier_count > 0, resting)
}

// Replaces the list with the moves of one hex's top tile, and the carries that it makes. An empty
// hex has none.
pub fn Cluster.generate_from(self, hex: Hex, edit moves: Moves, resting: Hex? = none) {
  claim @allows(moves), lets_rest(moves, resting)
  claim every index in 0..moves.size() {
    if moves.at(index) returns move { (moves.carrier(index) else move.from) == hex }
  }

  claim every index in 0..moves.size() { moves.carrier(index) is none or @has_carrier(hex) }

  tile = @top(hex) else return @generate_as(hex, [], edit moves, resting)
  @generate_as(hex, @pieces.all[tile.piece], edit moves, resting)
}

// Like generate_from, but with these gaits in place of the tile's own, as for a piece that mimics
// its neighbors.
pub fn Cluster.generate_as(self, hex: Hex, gaits: [Gait], edit moves: Moves, resting: Hex? = none) {
  claim @allows(moves), lets_rest(moves, resting)
  claim every index in 0..moves.size() {
    if moves.at(index) returns move { (moves.carrier(index) else move.from) == hex }
  }

  claim every index in 0..moves.size() { moves.carrier(index) is none or gaits.has(:carry) }

  moves.fill_as(@board, @position_key.stamp(), hex, gaits, resting)
}

// Checks a move that came from outside, as from a player. It doesn't ask who owns the tile, and
// accepts only the tile's own moves.
pub fn Cluster.find_move(self, from: Hex, to: Hex) -> Move fails Refusal {
  claim if succeeds {
    result.from == from and result.to == to and has_safe_path(@terrain(), from, to)
  }

  if @height(from) == 0 { fail :no_tile }
  if @is_pinned(from) { fail :pinned }

  var moves = Moves.new()
  @generate_from(from, edit moves)
  moves.at(moves.find(from, to) else fail :out_of_reach)
}

// Like find_move, but accepts exactly the moves that `generate` lists for this owner.
pub fn Cluster.find_move_for(self, owner: u16, from: Hex, to: Hex, resting: Hex? = none) -> Move
    fails Refusal {
  claim if succeeds {
    result.from == from
      and result.to == to
      and from != resting
      and has_safe_path(@terrain(), from, to)
  }

  claim if succeeds {
    @stack(from).last()?.owner == owner or any carrier: Hex {
      carrier != resting
        and @stack(carrier).last()?.owner == owner
        and @has_carrier(carrier)
        and is_carry(@terrain(), from, carrier, to)
    }
  }

  tile = @top(from) else fail :no_tile
  if from == resting { fail :resting }
  if @is_pinned(from) { fail :pinned }

  // Only the tile and its neighbors can move it, so the owner's other moves aren't listed.
  var moves = Moves.new()
  if tile.owner == owner {
    @generate_from(from, edit moves, resting)
    if moves.find(from, to) is some(index) { return moves.at(index) }
  }

  for way in Direction.all {
    near = from.neighbor(way)
    if @top(near) is some(top) and top.owner == owner and @pieces.is_carrier(top.piece) {
      @generate_as(near, [:carry], edit moves, resting)
      if moves.find(from, to) is some(index) { return moves.at(index) }
    }
  }

  fail :out_of_reach
}

// Makes a move that was generated for this position, by this cluster or any other.
pub fn Cluster.play(edit self, move: Move) -> ignorable Played fails Refusal {
  // A covered tile never moves.
  claim if succeeds { is_top_moved(old self, self, move.from, move.to) }
  claim if succeeds { is_safe_move((old self).terrain(), move.from, move.to) }
  claim if succeeds {
    result.from == move.from
      and result.to == move.to
      and result.stamp_after == @position_key.stamp()
      and @tally.last_landing == move.to
  }

  claim if fails { identical(self, old self) }

  @move_top(move.stamp, move.from, move.to)
  Played { from: move.from, to: move.to, stamp_after: @position_key.stamp() }
}

// Takes a move back. Whatever has changed since has to be undone first.
pub fn Cluster.undo(edit self, played: Played) fails Refusal {
  claim if succeeds { is_top_moved(old self, self, played.to, played.from) }
  claim if succeeds { is_safe_move((old self).terrain(), played.to, played.from) }
  claim succeeds
    == (played.stamp_after == (old @position_key).stamp()
      and (old self).can_move(played.to, played.from))
  claim if fails { identical(self, old self) }

  @move_top(played.stamp_after, played.to, played.from)
}

// Adds a tile beside the cluster, or on top of one of its stacks. The first can go anywhere.
pub fn Cluster.place(edit self, hex: Hex, tile: Tile) fails Refusal {
  claim if succeeds { @stack(hex) == (old self).stack(hex) + [tile] }
  claim every other: Hex { other == hex or @stack(other) == (old self).stack(other) }
  claim if fails { identical(self, old self) }

  if tile.piece >= @pieces.all.size { fail :unknown_piece }
  if @tile_count == 0 {
    if not is_near_origin(hex) { fail :too_far }
  } else if not @board.touches(hex) {
    fail :detached
  }

  @add_tiles(proof_only([hex]), [(hex, tile)])
}

// Adds all of a list's tiles, or none. They can come in any order, and those for one hex are
// stacked in the list's order, on top of whatever is there.
pub fn Cluster.place_all(edit self, tiles: [(Hex, Tile)]) fails Refusal {
  claim if succeeds {
    every hex: Hex { @stack(hex) == (old self).stack(hex) + stack_in(tiles, hex) }
  }

  claim if fails or tiles.is_empty() { identical(self, old self) }
  claim (fails :unknown_piece) == any entry in tiles { entry.1.piece >= @pieces.all.size }
  claim if fails {
    not tiles.is_empty() and (fails :unknown_piece or fails :too_far or fails :detached)
  }

  claim if not fails :unknown_piece and not tiles.is_empty() {
    (fails :too_far)
      == (old @tile_count == 0
        and every entry in tiles { max(entry.0.q.abs(), entry.0.r.abs()) > 1 << 62 })
  }

  claim if fails :detached and @tile_count == 0 { is_in_pieces(tiles) }

  if tiles.is_empty() { return }
  if tiles.any(((_, tile)) => tile.piece >= @pieces.all.size) { fail :unknown_piece }

  hexes = tiles.map(((hex, _)) => hex)
  starts: List<Hex> = if @tile_count == 0 {
    [hexes.first_where(is_near_origin) else fail :too_far]
  } else {
    hexes.filter(hex => @board.touches(hex))
  }

  ordered = outward_from(starts, tiles) else {
    proof if @tile_count == 0 { cut_off_list_is_in_pieces(starts, tiles) }
    fail :detached
  }

  // The order isn't empty, since it has the first tile. A user's release needs this step.
  prove stack_in(ordered, tiles[0].0).size > 0
  @add_tiles(proof_only(starts), ordered)
}

// Takes the top tile of a hex off the table, as for a capture or to undo a placement.
pub fn Cluster.remove(edit self, hex: Hex) -> ignorable Tile fails Refusal {
  claim if succeeds { (old self).stack(hex) == @stack(hex) + [result] }
  claim every other: Hex { other == hex or @stack(other) == (old self).stack(other) }
  claim if fails { identical(self, old self) }

  if @top(hex) is none { fail :no_tile }
  if @is_pinned(hex) { fail :pinned }

  @remove_top(hex)
}

fn is_near_origin(hex: Hex) -> Bool {
  -farthest_start <= hex.q <= farthest_start and -farthest_start <= hex.r <= farthest_start
}
