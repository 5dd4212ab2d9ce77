// Random games, which leave the long arms, bays and holes that a random walk seldom does.
import boardless { Cluster, Gait, Hex, Moves, Piece, Step, Tile }
import random { Rng }
import ../demo/hive { Bug, Game }
import ./model { Model }
import ./positions { Position, large_board_owner, listed_in, usual_pieces, random_tile, roamer }

test "a game of Hive has the model's tiles, key, moves and paths at every turn" (seed: u32) {
  pieces = hive.base_bugs.map(hive.piece_for)
  var rng = random.new(seed), game = Game.new(), moves = Moves.new()
  var position = Position { cluster: game.cluster }
  for _ in 0..80 {
    action = rng.choice(game.actions(edit moves)) else break
    match action {
      :place(bug, hex) => position.place(hex, Tile { piece: u16(Int(bug)), owner: game.player() })
      :move(move) => position.play(move)
      :pass => {}
    }

    game.act(action)
    position.expect_same_tiles()
    position.expect_same_moves(pieces, game.player(), edit moves)
  }
}

// Returns a top tile's gaits in Hive with the expansions.
fn gaits_at(tiles: Model, hex: Hex) -> Piece {
  bug = bug_at(tiles, hex) else panic("{hex} is empty")
  if bug != :mosquito { return hive.piece_for(bug) }
  if tiles.height(hex) > 1 { return [:climb] }
  touched = model.neighbors(hex).filter_map(near => bug_at(tiles, near))
  touched.filter(other => other != :mosquito).flat_map(hive.piece_for)
}

fn bug_at(tiles: Model, hex: Hex) -> Bug? { Bug.all[(try tiles.tiles_at(hex).last()).piece] }

test "with the expansions, Hive offers each of the model's moves once" (seed: u32) {
  var rng = random.new(seed), game = Game.new(has_expansions: true), moves = Moves.new()
  var tiles = Model {}, resting: Hex? = none, has_queen = [false, false]
  for _ in 0..60 {
    (player, actions) = (game.player(), game.actions(edit moves))
    if actions.is_empty() { break }

    own = tiles.hexes()
      .filter(hex => has_queen[player] and tiles.tiles_at(hex).last()?.owner == player)
    expected = tiles.list(own.map(hex => (hex, gaits_at(tiles, hex))), resting)
    offered = actions.filter_map(action => if action is :move(move) { move } else { none })
    expect offered.size == expected.size
    expect Set.of(offered.map(move => (move.from, move.to)))
      == Set.of(expected.map(move => move.ends()))

    // Few placements are of ants, grasshoppers or spiders, so that the other bugs meet often.
    favored = actions.filter(action => action is not :place(:ant | :grasshopper | :spider, _))
    action =
      rng.choice(if favored.is_empty() or rng.chance(0.2) { actions } else { favored }) else break
    resting = none
    match action {
      :place(bug, hex) => {
        tiles.put(hex, Tile { piece: u16(Int(bug)), owner: player })
        has_queen[player] |= bug == :queen
      }
      :move(move) => {
        listed = expected.first_where(other => other.ends() == (move.from, move.to))
        expect (game.way_of(move).1 is none) == (listed?.carrier is none)
        tiles.put(move.to, tiles.lift(move.from))
        resting = move.to
      }
      :pass => {}
    }

    // Taking a turn back brings back the tile that was resting.
    game.act(action)
    game.take_back()
    expect game.actions(edit moves) == actions
    game.act(action)
  }
}

test "a sprawling game has the model's tiles, key, moves and paths at every turn" (seed: u32) {
  var rng = random.new(seed), position = Position {}, moves = Moves.new()
  position.place(Hex(0, 0), random_tile(edit rng))
  for _ in 0..rng.below(60) {
    position.place(rng.choice(position.model.rim()) else panic("no rim"), random_tile(edit rng))
  }

  for turn in 0..12 {
    position.expect_same_tiles()
    position.expect_same_moves(usual_pieces, u16(turn % 2), edit moves)
    if rng.choice(moves.list()) is some(move) { position.play(move) }
  }
}

// Grows thin arms within 14 by 14 hexes. Where they come close, they leave junctions and holes.
fn lace(edit rng: Rng, tile_count: Size) -> Position {
  var position = Position {}
  position.place(Hex(7, 7), roamer)
  for _ in 1..tile_count {
    choices = rng.sample(position.model.rim().filter(hex => 0 <= hex.q < 14 and 0 <= hex.r < 14), 3)
    hex = choices.min_by(hex => model.neighbors(hex).count(near => position.model.height(near) > 0))
    position.place(hex else break, Tile { ..roamer, owner: u16(rng.below(2)) })
  }

  position
}

test "slides through junctions and around holes have the model's paths" (seed: u32) {
  var rng = random.new(seed), position = lace(edit rng, rng.between(8, 60)), moves = Moves.new()
  free = position.model.hexes().filter(hex => not position.model.is_pinned(hex))
  for hex in rng.sample(free, 4) {
    for gait in [
      Gait.roam,
      :creep(rng.between(2, 30)),
      :creep(rng.between(250, 260)),
      :route(List.filled(rng.between(1, 9), Step.slide)),
    ] {
      position.cluster.generate_as(hex, [gait], edit moves)
      expect listed_in(moves) == position.model.list([(hex, [gait])])
    }
  }
}

// A small board counts the steps that are left in several ways, as tracks meet and branch.
test "a creeper stops at its limit, wherever on its way that falls" {
  var rng = random.new(each(0..40)), moves = Moves.new()
  for _ in 0..6 {
    position = lace(edit rng, rng.between(12, 40))
    for hex in position.model.hexes() {
      roaming = position.model.list([(hex, [:roam])])
      for limit in 1..(roaming.last()?.path.size else 0) {
        position.cluster.generate_as(hex, [:creep(limit)], edit moves)
        expect listed_in(moves) == roaming.filter(move => move.path.size <= limit + 1)
      }
    }
  }
}

test "only free tiles move, whatever holes there are" (seed: u32) {
  var rng = random.new(seed), position = lace(edit rng, rng.between(8, 80))

  // A climber always has somewhere to go, unless it's pinned.
  var climbers = Cluster.new([[], [:climb]])
  var moves = Moves.new()
  var hexes = position.model.stacks.keys()
  for hex in hexes { climbers.place(hex, Tile { piece: 1, owner: 0 }) }
  climbers.generate(0, edit moves)
  expect Set.of(moves.list().map(move => move.from))
    == Set.of(hexes.filter(hex => not position.model.is_pinned(hex)))
}

// `play` looks for a pin itself, and no proof says that it never finds a false one.
test "every move that's listed can be played and undone" (seed: u32, is_large: Bool) {
  var rng = random.new(seed), position = lace(edit rng, rng.between(2, 60)), moves = Moves.new()
  position.place(Hex(7, 7), Tile { piece: 6, owner: if is_large { large_board_owner } else { 0 } })
  for hex in position.model.hexes() {
    position.cluster.generate_as(hex, [:roam, :hop, :climb], edit moves)
    for move in moves.list() { position.cluster.undo(position.cluster.play(move)) }
    expect position.cluster.key() == position.model.key()
  }

  position.expect_same_tiles()
}

test "a list that's reused has only the last position's moves, on either kind of board" {
  var rng = random.new(1), moves = Moves.new(), small = lace(edit rng, 12), large = copy small
  large.place(Hex(7, 7), Tile { piece: 6, owner: large_board_owner })
  for position in [small, large, small] {
    for owner in [u16(0), large_board_owner, 7, 1] {
      position.expect_same_moves(usual_pieces, owner, edit moves)
    }
  }
}
