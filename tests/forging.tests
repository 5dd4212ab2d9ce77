// `play` and `undo` recognize a position by a hash. That's an exclusive or, so whoever chooses
// enough of the tiles can give it any value, and pass one position off as another.
import boardless { Hex, Moves, Tile }
import random { Rng }
import ./model { Model }
import ./positions { Position, drawn, large_board_owner, rebuilt, roamer }

// Every position here has these five rows, from (0, 0). Choosing their owners sets the key.
const slab: List<Hex> = List.filled_by(70, index => Hex(index % 14, index / 14))

fn slab_with(extras: [Hex], owner: u16) -> Model {
  var tiles = Model {}
  for hex in slab + extras { tiles.put(hex, Tile { ..roamer, owner }) }
  tiles
}

fn position_of(tiles: Model) -> Position {
  var rng = random.new(0)
  Position { cluster: rebuilt(tiles, Hex(0, 0), edit rng), model: tiles }
}

// Some of the slab's tiles, as a bit for each, and how the key changes if they change sides.
data Swap { tiles: i128, change: u64 }

fn swapped(original: Model, tiles: i128) -> Model {
  var result = copy original
  for index, hex in slab {
    edit stack = result.stacks.get(hex) else panic("{hex} is empty")
    stack[0].owner ^= u16((tiles >> index) & 1)
  }

  result
}

// This is a step of Gaussian elimination.
fn Swap.reduced(take self, basis: [Swap]) -> Swap {
  var swap = self
  for other in basis {
    if swap.change ^ other.change < swap.change {
      swap = Swap { tiles: swap.tiles ^ other.tiles, change: swap.change ^ other.change }
    }
  }

  swap
}

// Returns a position with the same shape, and the key of another.
fn forged(original: Model, key: u64) -> Position {
  var basis = List<Swap>()
  for index in 0..slab.size {
    tiles = i128(1) << index
    swap = Swap { tiles, change: original.key() ^ swapped(original, tiles).key() }
    basis.push(swap.reduced(basis))
  }

  solution = Swap { tiles: 0, change: original.key() ^ key }.reduced(basis)
  position = position_of(swapped(original, solution.tiles))
  expect position.cluster.key() == key
  position
}

test "a position with a forged key refuses a move that would split it, or has no tile" {
  owner = each(u16(0), large_board_owner)
  honest = position_of(slab_with([Hex(0, 5), Hex(5, 5)], owner))
  move = honest.cluster.find_move(Hex(0, 5), Hex(5, 6))

  // The tile is pinned, has nothing to land beside, or isn't there.
  extras = each<List<Hex>>([Hex(0, 5), Hex(5, 5), Hex(0, 6)], [Hex(0, 5)], [Hex(5, 5)])
  var twin = forged(slab_with(extras, owner), honest.cluster.key())
  expect twin.cluster.play(move) fails :stale
  twin.expect_same_tiles()
}

test "a position with a forged key refuses an undo that would split it, or has no tile" {
  owner = each(u16(0), large_board_owner)
  var honest = position_of(slab_with([Hex(5, 5), Hex(5, 6)], owner))
  played = honest.play(honest.cluster.find_move(Hex(5, 6), Hex(0, 5)))

  extras = each<List<Hex>>([Hex(0, 5), Hex(5, 5), Hex(0, 6)], [Hex(0, 5)], [Hex(5, 5)])
  var twin = forged(slab_with(extras, owner), honest.cluster.key())
  expect twin.cluster.undo(played) fails :stale
  twin.expect_same_tiles()
}

test "an undo in a position with a forged key leaves that position's own key" {
  owner = each(u16(0), large_board_owner)
  var honest = position_of(slab_with([Hex(5, 5)], owner))
  played = honest.play(honest.cluster.find_move(Hex(5, 5), Hex(0, 5)))

  var twin = forged(slab_with([Hex(0, 5), Hex(0, 5)], owner), honest.cluster.key())
  twin.cluster.undo(played)
  twin.model.put(Hex(5, 5), twin.model.lift(Hex(0, 5)))
  twin.expect_same_tiles()
}

// Choosing where the first tile goes is enough too. The hashes of (0, 0) and this hex are equal.
test "a pair of tiles refuses the move of another pair that's far away" {
  far = Hex(2, 1_095_380_844_767_658_335)
  var rng = random.new(0), pair = Model {}
  for q in 0..2 { pair.put(Hex(q, 0), Tile { piece: 0, owner: 0 }) }
  move = drawn("1 1").find_move(Hex(0, 0), Hex(0, 1))
  var twin = rebuilt(pair, far, edit rng)
  expect twin.play(move) fails :stale
}

// Adds a few tiles along the slab's lower left, or on top of those.
fn random_extras(edit rng: Rng, owner: u16) -> Model {
  var tiles = slab_with([], owner)
  for _ in 0..8 {
    hexes = (tiles.rim() + tiles.hexes()).filter(hex => 0 <= hex.q < 3 and 5 <= hex.r < 8)
    tiles.put(rng.choice(hexes) else panic("there's no room"), Tile { ..roamer, owner })
  }

  tiles
}

// A move that's been made kept the cluster whole throughout, and the key true.
fn Position.expect_safely_moved(edit self, from: Hex, to: Hex) {
  tile = @model.lift(from)
  expect @model.is_connected()
  @model.put(to, tile)
  expect @model.is_connected()
  @expect_same_tiles()
}

test "whatever its hash, a position stays whole and keeps a true key" (seed: u32, is_large: Bool) {
  var rng = random.new(seed), moves = Moves.new()
  owner: u16 = if is_large { large_board_owner } else { 0 }
  var honest = position_of(random_extras(edit rng, owner))
  other = random_extras(edit rng, owner)
  honest.cluster.generate(owner, edit moves)
  move = rng.choice(moves.list().filter(move => move.from.r >= 5 and move.to.r >= 5)) else return

  var twin = forged(other, honest.cluster.key())
  {
    twin.cluster.play(move)
    twin.expect_safely_moved(move.from, move.to)
  } catch :stale {
    twin.expect_same_tiles()
  }

  played = honest.play(move)
  twin = forged(other, honest.cluster.key())
  {
    twin.cluster.undo(played)
    twin.expect_safely_moved(move.to, move.from)
  } catch :stale {
    twin.expect_same_tiles()
  }
}
