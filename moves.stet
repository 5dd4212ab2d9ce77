// The list of moves that a cluster fills in.
part proofs/moves

import ./board { Board }
import ./carries as carrying { Carry, has_carrier }
import ./gait { Gait }
import ./hex { Hex }
import ./large_moves { LargeMoves }
import ./piece_table { PieceTable }
import ./proofs/stepping
import ./proofs/terrain { Terrain }
import ./rules { has_safe_path, is_carry, is_safe_path }
import ./small_moves { SmallMoves }

// A legal move of the top tile of one hex to the top of another. Only a cluster can make one.
// The stamp ties it to the position in which it's legal, so playing it needs no second search.
pub type Move { pub readonly from: Hex, pub readonly to: Hex, internal readonly stamp: u64 }

Move is Equal

Move is Shown {
  fn text(self) -> Text { "{@from} -> {@to}" }
}

// A listed move is a carry, or else has this index among the tiles' own moves.
type Source = own(Size) | carried(Carry)

// Make one of these and reuse it, since it stops allocating once it's large enough. It has its own
// copy of the window, so it reads the same whatever happens to the cluster afterwards.
pub type Moves {
  small: SmallMoves,
  large: LargeMoves,
  pending: Heap<Carry> = Heap(),  // A sort would allocate, where this keeps its memory.
  merged: List<Source> = [],      // This is empty if the list is just the tiles' own moves.
  stamp: u64 = 0,

  // For proofs: the position that the list was filled for.
  internal readonly land: ProofOnly<Terrain> = proof_only(Terrain.empty()),
}
  claim @small.size == 0 or @large.size() == 0
  claim @small.size == 0 or @small.land() == @land
  claim @large.size() == 0 or @large.land() == @land
  claim every source in @merged { is_safe(source, @small.size + @large.size(), @land) }

// Where a move starts.
internal spec fn Moves.from(self, index: Int) -> Hex? { @start_of(@source_at(index)) }

// Where a move ends.
internal spec fn Moves.to(self, index: Int) -> Hex? { @end_of(@source_at(index)) }

// Which hex carries a move, if any.
internal spec fn Moves.by_way_of(self, index: Int) -> Hex? {
  if @source_at(index) is :carried(carry) { carry.carrier } else { none }
}

pub fn Moves.new() -> Moves { Moves { small: SmallMoves.new(), large: LargeMoves.new() } }

pub fn Moves.size(self) -> Size {
  if @merged.is_empty() { @own_count() } else { @merged.size }
}

pub fn Moves.at(self, index: Size) -> Move {
  require index < @size()
  claim result.from == @from(index),
    result.to == @to(index),
    has_safe_path(@land, result.from, result.to)

  (from, to) = @ends(@source(index))
  Move { from, to, stamp: @stamp }
}

// Returns each hex that a move passes through or over, including where it starts and ends.
pub fn Moves.path(self, index: Size) -> List<Hex> {
  require index < @size()
  claim is_safe_path(@land, result), result.first() == @from(index), result.last() == @to(index)
  claim if @by_way_of(index) is some(carrier) { result.size == 3 and result[1] == carrier }

  match @source(index) {
    :own(own) => if own < @small.size { @small.path(own) } else { @large.path(own) }
    :carried(Carry { from, carrier, to }) => [from, carrier, to]
  }
}

// Returns the hex whose tile carries a move, or none if the tile moves by itself.
pub fn Moves.carrier(self, index: Size) -> Hex? {
  require index < @size()
  claim result == @by_way_of(index)

  if @source(index) is :carried(carry) { carry.carrier } else { none }
}

pub fn Moves.list(self) -> List<Move> {
  claim result.size == @size()
  claim every index, move in result {
    move.from == @from(index) and move.to == @to(index) and has_safe_path(@land, move.from, move.to)
  }

  List.filled_by(@size(), index => @at(index))
}

// Returns the index of the move with these ends.
internal fn Moves.find(self, from: Hex, to: Hex) -> Size? {
  claim if result is some(index) {
    index < @size() and @from(index) == from and @to(index) == to
  }

  for index in 0..@size() {
    move = @at(index)
    if move.from == from and move.to == to { return index }
  }

  none
}

// Replaces the list with an owner's moves in the position that has this stamp.
internal inline fn Moves.fill(
  edit self,
  board: Board,
  stamp: u64,
  owner: u16,
  pieces: PieceTable,
  has_carriers: Bool,
  resting: Hex?,
) {
  claim @land == board.terrain()
  claim every index in 0..@size() {
    @from(index) is some(from) and from != resting and match @by_way_of(index) {
      some(carrier) => carrier != resting and has_carrier(board, pieces, owner, carrier)
      none => board.stack(from).last()?.owner == owner
    }
  }

  @clear(stamp, proof_only(board.terrain()))
  match board {
    :small(tiles) => tiles.generate(owner, pieces, resting, edit @small)
    :large(tiles) => tiles.generate(owner, pieces.all, resting, edit @large)
  }

  if has_carriers {
    carrying.find_all(board, owner, pieces, resting, edit @pending)
    @merge_carries()
  }
}

// Like fill, with the moves and carries of one hex's top tile by these gaits.
internal inline fn Moves.fill_as(
  edit self,
  board: Board,
  stamp: u64,
  hex: Hex,
  gaits: [Gait],
  resting: Hex?,
) {
  claim @land == board.terrain()
  claim every index in 0..@size() {
    @from(index) is some(from) and from != resting and match @by_way_of(index) {
      some(carrier) => carrier != resting and carrier == hex and gaits.has(:carry)
      none => from == hex
    }
  }

  @clear(stamp, proof_only(board.terrain()))
  if hex == resting { return }
  match board {
    :small(tiles) => tiles.generate_as(hex, gaits, edit @small)
    :large(tiles) => tiles.generate_as(hex, gaits, edit @large)
  }

  if gaits.has(:carry) {
    carrying.find(board, hex, resting, edit @pending)
    @merge_carries()
  }
}

fn Moves.clear(edit self, stamp: u64, land: ProofOnly<Terrain>) {
  claim @small.size == 0, @large.size() == 0, @pending.is_empty(), @merged == [], @land == land

  @land = land
  @stamp = stamp
  @small.clear()
  @large.clear()
  @pending.clear()
  @merged.clear()
}

// Puts the pending carries among the tiles' own moves, in order of their starts. A start's own
// moves come first, and a carry is left out if an earlier move has the same ends.
fn Moves.merge_carries(edit self) {
  spec found = (old @pending).items()
  proved require @merged.is_empty()
  proved require every carry in @pending.items() {
    is_carry(@land, carry.from, carry.carrier, carry.to)
  }

  claim is_drawn_from(@merged, @small.size + @large.size(), found)

  if @pending.is_empty() { return }

  var next: Size = 0
  while @pending.pop(carrying.precedes) is some(carry) {
    invariant is_drawn_from(@merged, @small.size + @large.size(), found)
    invariant every other in @pending.items() { found.has(other) }

    while next < @own_count() {
      (start, _) = @ends(:own(next))
      if carry.from.precedes(start) { break }
      @merged.push(:own(next))
      next += 1
    }

    if not @has_just_merged(carry.from, carry.to) { @merged.push(:carried(carry)) }
  }

  for own in next..@own_count() { @merged.push(:own(own)) }
}

// Looks for a move among the last that were merged, which are all of those from its start.
inline fn Moves.has_just_merged(self, from: Hex, to: Hex) -> Bool {
  for source in reverse @merged {
    (start, end) = @ends(source)
    if start != from { break }
    if end == to { return true }
  }

  false
}

inline fn Moves.own_count(self) -> Size { @small.size + @large.size() }

inline fn Moves.source(self, index: Size) -> Source {
  if @merged.is_empty() { :own(index) } else { @merged[index] }
}

inline fn Moves.ends(self, source: Source) -> (Hex, Hex) {
  proved require is_safe(source, @small.size + @large.size(), @land)
  claim result.0 == @start_of(source),
    result.1 == @end_of(source),
    has_safe_path(@land, result.0, result.1)

  match source {
    :own(own) => if own < @small.size { @small.ends(own) } else { @large.ends(own) }
    :carried(Carry { from, carrier, to }) => {
      proof stepping.carry_is_safe(@land, from, carrier, to)
      (from, to)
    }
  }
}
