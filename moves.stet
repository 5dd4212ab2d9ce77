// The list of moves that a cluster fills in.
import sorted
import ./board { Board }
import ./carries as carrying { Carry }
import ./gait { Gait }
import ./hex { Hex }
import ./large_moves { LargeMoves }
import ./pieces { Pieces }
import ./proofs/terrain { Terrain }
import ./rules { has_safe_path, is_safe_path }
import ./small_moves { SmallMoves }

// A legal move of the top tile of one hex to the top of another. Only a cluster can make one.
// The stamp ties it to the position in which it's legal, so playing it needs no second search.
pub type Move { pub readonly from: Hex, pub readonly to: Hex, internal readonly stamp: u64 }

Move is Equal

Move is Shown {
  fn text(self) -> Text { "{@from} -> {@to}" }
}

// Where a list keeps a move: among the tiles' own moves, or among the carries.
type Source = own(Size) | carried(Size)

// Make one of these and reuse it, since it stops allocating once it's large enough. It has its own
// copy of the window, so it reads the same whatever happens to the cluster afterwards.
pub type Moves {
  small: SmallMoves,
  large: LargeMoves,
  carries: List<Carry> = [],
  merged: List<Source> = [],  // This is empty if the list is just the tiles' own moves.
  stamp: u64 = 0,
}
  claim @small.size == 0 or @large.size() == 0

// The position that the list was filled for.
internal spec fn Moves.land(self) -> Terrain {
  if @small.size > 0 { @small.land() } else { @large.land() }
}

// Where a move starts.
internal spec fn Moves.from(self, index: Int) -> Hex? {
  if index < @small.size { @small.from(index) } else { @large.ways().get(index)?.first() }
}

// Where a move ends.
internal spec fn Moves.to(self, index: Int) -> Hex? {
  if index < @small.size { @small.to(index) } else { @large.ways().get(index)?.last() }
}

pub fn Moves.new() -> Moves { Moves { small: SmallMoves.new(), large: LargeMoves.new() } }

pub fn Moves.size(self) -> Size {
  if @merged.is_empty() { @own_count() } else { @merged.size }
}

pub fn Moves.at(self, index: Size) -> Move {
  require index < @size()
  claim result.from == @from(index),
    result.to == @to(index),
    has_safe_path(@land(), result.from, result.to)

  (from, to) = @ends(@source(index))
  Move { from, to, stamp: @stamp }
}

// Returns each hex that a move passes through or over, including where it starts and ends.
pub fn Moves.path(self, index: Size) -> List<Hex> {
  require index < @size()
  claim is_safe_path(@land(), result), result.first() == @from(index), result.last() == @to(index)

  match @source(index) {
    :own(own) => if own < @small.size { @small.path(own) } else { @large.path(own) }
    :carried(number) => [@carries[number].from, @carries[number].carrier, @carries[number].to]
  }
}

// Returns the hex whose tile carries a move, or none if the tile moves by itself.
pub fn Moves.carrier(self, index: Size) -> Hex? {
  require index < @size()

  if @source(index) is :carried(number) { @carries[number].carrier } else { none }
}

pub fn Moves.list(self) -> List<Move> {
  claim result.size == @size()
  claim every index, move in result {
    move.from == @from(index)
      and move.to == @to(index)
      and has_safe_path(@land(), move.from, move.to)
  }

  List.filled_by(@size(), index => @at(index))
}

// Returns the index of the move with these ends.
internal fn Moves.find(self, from: Hex, to: Hex) -> Size? {
  claim if result is some(index) {
    index < @size() and @from(index) == from and @to(index) == to
  }

  for index in 0..@size() {
    move = @at(index)
    if move.from == from and move.to == to { return index }
  }

  none
}

// Replaces the list with an owner's moves in the position that has this stamp.
internal inline fn Moves.fill(
  edit self,
  board: Board,
  stamp: u64,
  owner: u16,
  kinds: Pieces,
  resting: Hex?,
) {
  claim @size() == 0 or @land() == board.terrain()
  claim every index in 0..@size() {
    @from(index) is some(from) and from != resting and board.stack(from).last()?.owner == owner
  }

  @clear(stamp)
  match board {
    :small(tiles) => tiles.generate(owner, kinds, resting, edit @small)
    :large(tiles) => tiles.generate(owner, kinds.gaits, resting, edit @large)
  }
}

// Like fill, with the moves of one hex's top tile by these gaits.
internal inline fn Moves.fill_as(edit self, board: Board, stamp: u64, hex: Hex, gaits: [Gait]) {
  claim @size() == 0 or @land() == board.terrain()
  claim every index in 0..@size() { @from(index) == hex }

  @clear(stamp)
  match board {
    :small(tiles) => tiles.generate_as(hex, gaits, edit @small)
    :large(tiles) => tiles.generate_as(hex, gaits, edit @large)
  }
}

// Adds the carries by an owner's carriers to a list that has just been filled.
internal fn Moves.add_carries(edit self, board: Board, owner: u16, kinds: Pieces, resting: Hex?) {
  board.each_top((hex, tile) => {
    if tile.owner == owner and kinds.is_carrier(tile.piece) {
      carrying.find(board, hex, resting, edit @carries)
    }
  })

  @merge_carries()
}

// Like add_carries, with those of one hex's top tile.
internal fn Moves.add_carries_as(edit self, board: Board, hex: Hex, resting: Hex?) {
  carrying.find(board, hex, resting, edit @carries)
  @merge_carries()
}

internal fn Moves.clear(edit self, stamp: u64) {
  claim @small.size == 0, @large.size() == 0

  @stamp = stamp
  @small.clear()
  @large.clear()
  @carries.clear()
  @merged.clear()
}

// Puts the carries among the tiles' own moves, in order of their starts. A start's own moves come
// first, and a carry is left out if an earlier move has the same ends.
fn Moves.merge_carries(edit self) {
  if @carries.is_empty() { return }

  // Unlike std's sorts, this one never allocates.
  sorted.sort_unstable(edit @carries, (one, other) => one.precedes(other))
  var next: Size = 0
  for number in 0..@carries.size {
    Carry { from, to, .. } = @carries[number]
    while next < @own_count() {
      (start, _) = @ends(:own(next))
      if (start.r, start.q) > (from.r, from.q) { break }
      @merged.push(:own(next))
      next += 1
    }

    if not @has_just_merged(from, to) { @merged.push(:carried(number)) }
  }

  for own in next..@own_count() { @merged.push(:own(own)) }
}

// Looks for a move among the last that were merged, which are all of those from its start.
inline fn Moves.has_just_merged(self, from: Hex, to: Hex) -> Bool {
  for source in reverse @merged {
    (start, end) = @ends(source)
    if start != from { break }
    if end == to { return true }
  }

  false
}

inline fn Moves.own_count(self) -> Size { @small.size + @large.size() }

inline fn Moves.source(self, index: Size) -> Source {
  if @merged.is_empty() { :own(index) } else { @merged[index] }
}

inline fn Moves.ends(self, source: Source) -> (Hex, Hex) {
  match source {
    :own(own) => if own < @small.size { @small.ends(own) } else { @large.ends(own) }
    :carried(number) => (@carries[number].from, @carries[number].to)
  }
}
