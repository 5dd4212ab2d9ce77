// Random games, which leave the long arms, bays and holes that a random walk seldom does.
import boardless { Gait, Hex, Moves, Piece, Tile }
import random
import ../demo/hive { Bug, Game }
import ./positions { Position, paths_of, pieces, random_tile }

fn expect_same_moves(position: Position, kinds: [Piece], owner: u16, edit moves: Moves) {
  expected = position.model.hexes().flat_map(hex => {
    top = position.model.tiles_at(hex).last() else panic("{hex} is empty")
    gaits: List<Gait> = if top.owner == owner { kinds[top.piece] } else { [] }
    if gaits.is_empty() { [] } else { position.model.paths_from(hex, gaits) }
  })

  position.cluster.generate(owner, edit moves)
  expect paths_of(moves) == expected
  expect moves.list().map(move => (move.from, move.to))
    == expected.map(path => (path[0], path[path.size - 1]))
}

test "a game of Hive has the model's tiles, key, moves and paths at every turn" (seed: u32) {
  kinds = Bug.all.map(hive.piece_for)
  var rng = random.new(seed), game = Game.new(), moves = Moves.new()
  var position = Position { cluster: game.cluster }
  for _ in 0..80 {
    action = rng.choice(game.actions(edit moves)) else break
    match action {
      :place(bug, hex) => position.place(hex, Tile { piece: u16(Int(bug)), owner: game.player() })
      :move(move) => position.play(move)
      :pass => {}
    }

    game.act(action)
    position.expect_same_tiles()
    expect_same_moves(position, kinds, game.player(), edit moves)
  }
}

test "a sprawling game has the model's tiles, key, moves and paths at every turn" (seed: u32) {
  var rng = random.new(seed), position = Position {}, moves = Moves.new()
  position.place(Hex(0, 0), random_tile(edit rng))
  for _ in 0..rng.below(60) {
    position.place(rng.choice(position.model.rim()) else panic("no rim"), random_tile(edit rng))
  }

  for turn in 0..12 {
    position.expect_same_tiles()
    expect_same_moves(position, pieces, u16(turn % 2), edit moves)
    if rng.choice(moves.list()) is some(move) { position.play(move) }
  }
}
