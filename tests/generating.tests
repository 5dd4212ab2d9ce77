import boardless { Gait, Hex, Move, Moves, Step, Tile }
import random
import ./model { Listed }
import ./positions { Position, listed_in, usual_pieces, random_position }

test "each tile has the model's moves, by paths that it allows" (seed: u32) {
  var rng = random.new(seed), position = random_position(edit rng, rng.between(1, 24))
  var moves = Moves.new()
  for hex in position.model.hexes() + position.model.rim() {
    position.cluster.generate_from(hex, edit moves)
    gaits = position.model.tiles_at(hex).last().map(tile => usual_pieces[tile.piece]) else []
    position.expect_moves(hex, gaits, moves)
  }
}

type ShortRoute = List<Step> where it.size <= 5

test "any route agrees with the model" (seed: u32, steps: ShortRoute, limit: u8) {
  var rng = random.new(seed), position = random_position(edit rng, rng.between(1, 20))
  var moves = Moves.new()
  gaits: List<Gait> = [:route(steps), :creep(limit)]
  for hex in position.model.hexes() {
    position.cluster.generate_as(hex, gaits, edit moves)
    position.expect_moves(hex, gaits, moves)
  }
}

test "an owner's moves are those of its top tiles, in order" (seed: u32) {
  var rng = random.new(seed), position = random_position(edit rng, rng.between(0, 40))
  var moves = Moves.new()
  for owner in [u16(0), 1, 2] {
    var expected_moves = List<Move>(), expected = List<Listed>()
    for hex in position.model.hexes() {
      if position.model.tiles_at(hex).last()?.owner != owner { continue }
      position.cluster.generate_from(hex, edit moves)
      expected_moves += moves.list()
      expected += listed_in(moves)
    }

    position.cluster.generate(owner, edit moves)
    expect moves.list() == expected_moves
    expect listed_in(moves) == expected
  }
}

// This looks only at the harm, and uses none of the model's rules for gaits.
test "all along every path, the cluster is whole and nothing is squeezed" (seed: u32) {
  var rng = random.new(seed), position = random_position(edit rng, rng.between(2, 16))
  var moves = Moves.new()
  position.cluster.generate(0, edit moves)
  for index, move in moves.list() {
    var table = copy position.model
    for (from, to) in model.steps_of(moves.path(index)) {
      tile = table.lift(from)
      expect table.is_connected()
      if table.height(from) == 0 and table.height(to) == 0 {
        expect model.flanks(from, to).any(hex => table.height(hex) == 0)
        expect model.flanks(from, to).any(hex => table.height(hex) > 0)
      }

      table.put(to, tile)
      expect table.is_connected()
    }

    expect move.from != move.to
  }
}

test "a loop that's wider than the first window has the model's moves" {
  var position = Position {}, moves = Moves.new(), hex = Hex(0, 0)
  for side in 0..6 {
    for _ in 0..20 {
      position.place(hex, Tile { piece: 0, owner: 0 })
      hex = model.neighbors(hex)[side]
    }
  }

  // An arm reaches into the hole, so that tiles are pinned although the cluster has a loop.
  for r in 1..6 { position.place(Hex(10, r), Tile { piece: 0, owner: 0 }) }

  gaits: List<Gait> = [:hop, :climb, :roam]
  for from in [Hex(0, 0), Hex(5, 0), Hex(10, 0), Hex(10, 3), Hex(10, 5), Hex(0, 40)] {
    position.cluster.generate_as(from, gaits, edit moves)
    position.expect_moves(from, gaits, moves)
  }
}
