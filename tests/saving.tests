// Lists of tiles from generated positions and games.
import boardless { Cluster, Direction, Hex, Moves, Refusal, Tile }
import random { Rng }
import ../demo/hive { Bug, Game }
import ./model
import ./positions {
  Position, carrying_pieces, expect_same_position, large_board_owner, loaded, usual_pieces,
  random_position, random_tile, roamer,
}

// Returns a list in a random order, except that each hex's tiles keep theirs.
fn mixed(tiles: [(Hex, Tile)], edit rng: Rng) -> List<(Hex, Tile)> {
  var hexes = tiles.map(((hex, _)) => hex), stacks = tiles.group_by(((hex, _)) => hex)
  rng.shuffle(edit hexes)
  hexes.map(hex => stacks[hex].remove(0))
}

fn Position.try_place_all(edit self, tiles: [(Hex, Tile)]) -> Refusal? {
  @cluster.place_all(tiles) catch refusal { return refusal }
  @model = @model.with_all(tiles)
  none
}

test "each position in a game of Hive can be saved and loaded, in any order" (seed: u32) {
  var rng = random.new(seed), game = Game.new(has_expansions: true), moves = Moves.new()
  for _ in 0..60 {
    game.act(rng.choice(game.actions(edit moves)) else break)
    for tiles in [game.cluster.tiles(), mixed(game.cluster.tiles(), edit rng)] {
      expect_same_position(loaded(Bug.all.map(hive.piece_for), tiles), game.cluster)
    }
  }
}

test "a position loads on a table that's been cleared, of either kind" (seed: u32) {
  var rng = random.new(seed)
  original = random_position(edit rng, rng.between(1, 80), carrying_pieces)
  var position = Position { cluster: Cluster.new(carrying_pieces) }, moves = Moves.new()
  hex = [original.model.hexes()[0], Hex(5000, -5000)][rng.below(2)]
  position.cluster.place(hex, Tile { piece: 0, owner: [u16(0), large_board_owner][rng.below(2)] })
  position.cluster.remove(hex)

  expect position.try_place_all(mixed(original.cluster.tiles(), edit rng)) is none
  expect_same_position(position.cluster, original.cluster)
  position.expect_same_tiles()

  // Each carrier was counted, so the last to be taken off still carries.
  while rng.choice(position.model.hexes()) is some(next) {
    if position.model.is_pinned(next) { continue }
    expect position.cluster.remove(next) == position.model.lift(next)
    if position.cluster.tile_count < 6 {
      position.expect_same_moves(carrying_pieces, 0, edit moves)
    }
  }
}

// Returns a few random walks that start near a hex. A few of their tiles need a large board, or
// have an unknown piece.
fn random_list(near: Hex, edit rng: Rng) -> List<(Hex, Tile)> {
  var tiles = List<(Hex, Tile)>()
  for _ in 0..rng.below(4) {
    var hex = Hex(near.q + rng.between(-3, 3), near.r + rng.between(-3, 3))
    for _ in 0..rng.between(1, 12) {
      var tile = random_tile(edit rng)
      if rng.chance(0.01) { tile.owner = large_board_owner }
      if rng.chance(0.01) { tile.piece = u16(usual_pieces.size) }
      tiles.push((hex, tile))
      hex = model.neighbors(hex)[rng.below(6)]
    }
  }

  tiles
}

test "a list is placed or refused as the model says, in any order" (seed: u32) {
  var rng = random.new(seed), position = Position { cluster: Cluster.new(carrying_pieces) }
  var moves = Moves.new()
  limit = 1 << 62
  start = Hex(limit * rng.between(-1, 1), limit * rng.between(-1, 1))
  for _ in 0..6 {
    tiles = random_list(rng.choice(position.model.rim()) else start, edit rng)
    expected = position.model.refusal_of(tiles, carrying_pieces.size)
    var other = copy position
    expect position.try_place_all(tiles) == expected
    expect other.try_place_all(mixed(tiles, edit rng)) == expected
    expect_same_position(other.cluster, position.cluster)
    position.expect_same_tiles()
  }

  position.expect_same_moves(carrying_pieces, u16(rng.below(2)), edit moves)
}

test "a refused list leaves none of its tiles, and the last move can still be undone" {
  var cluster = Cluster.new(usual_pieces)
  cluster.place_all([
    (Hex(0, 0), roamer),
    (Hex(1, 0), Tile { ..roamer, owner: each(u16(0), large_board_owner) }),
  ])
  played = cluster.play(cluster.find_move(Hex(0, 0), Hex(2, 0)))
  before = copy cluster

  good = List.filled_by(40, index => (Hex(index + 1, 0), roamer))
  far = Hex(each(Int.min_value(), 42, Int.max_value()), each(Int.min_value(), 0, Int.max_value()))
  expect cluster.place_all(good + [(far, roamer)]) fails :detached
  expect cluster.place_all([(far, roamer)] + good) fails :detached
  expect cluster.place_all([
    (far, roamer),
    (Hex(3, 0), Tile { piece: 11, owner: 0 }),
  ]) fails :unknown_piece
  expect_same_position(cluster, before)
  cluster.undo(played)
}

test "hexes at the ends of the numbers are refused on an empty table" {
  ends = [Int.min_value(), Int.max_value()]
  corners = ends.flat_map(q => ends.map(r => (Hex(q, r), roamer)))
  var position = Position {}
  expect position.try_place_all(corners) == :too_far
  expect position.try_place_all(corners + [(Hex(0, 0), roamer)]) == :detached
  position.expect_same_tiles()
}

test "a line outgrows the window in any direction, whichever end its list starts from" {
  way = each(Direction.all)
  line = List.filled_by(150, index => (Hex(index * way.q, index * way.r), roamer))
  var position = Position {}
  if each(false, true) { position.place(Hex(0, 0), roamer) }
  expect position.try_place_all(line.reversed()) is none
  position.expect_same_tiles()
}

test "a position that has drifted wholly past the limit loads only once it's shifted" {
  limit = 1 << 62
  var drifted = Cluster.new(usual_pieces), other = Cluster.new(usual_pieces)
  drifted.place_all([(Hex(limit, 0), roamer), (Hex(limit + 1, 0), roamer)])
  drifted.play(drifted.find_move(Hex(limit, 0), Hex(limit + 2, 0)))
  expect other.place_all(drifted.tiles()) fails :too_far

  other.place_all(drifted.tiles().map(((hex, tile)) => (Hex(hex.q - limit, hex.r), tile)))
  expect other.key() == drifted.key()
}
