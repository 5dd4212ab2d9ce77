import boardless { Gait, Hex, Move, Moves, Step }
import random
import ./model
import ./positions { pieces, random_position }

test "each tile has the model's moves, by paths that it allows" (seed: u32) {
  var rng = random.new(seed), position = random_position(edit rng, rng.between(1, 24))
  var moves = Moves.new()
  for hex in position.model.hexes() + position.model.rim() {
    position.cluster.generate_from(hex, edit moves)
    gaits = position.model.tiles_at(hex).last().map(tile => pieces[tile.piece]) else []
    position.expect_moves(hex, gaits, moves)
  }
}

type ShortRoute = List<Step> where it.size <= 5

test "any route agrees with the model" (seed: u32, steps: ShortRoute, limit: u8) {
  var rng = random.new(seed), position = random_position(edit rng, rng.between(1, 20))
  var moves = Moves.new()
  gaits: List<Gait> = [:route(steps), :creep(limit)]
  for hex in position.model.hexes() {
    position.cluster.generate_as(hex, gaits, edit moves)
    position.expect_moves(hex, gaits, moves)
  }
}

test "an owner's moves are those of its top tiles, in order" (seed: u32) {
  var rng = random.new(seed), position = random_position(edit rng, rng.between(0, 40))
  var moves = Moves.new()
  for owner in [u16(0), 1, 2] {
    var expected = List<(Move, List<Hex>)>()
    for hex in position.model.hexes() {
      if position.model.tiles_at(hex).last()?.owner != owner { continue }
      position.cluster.generate_from(hex, edit moves)
      for index, move in moves.list() { expected.push((move, moves.path(index))) }
    }

    position.cluster.generate(owner, edit moves)
    expect List.filled_by(moves.size(), index => (moves.at(index), moves.path(index))) == expected
  }
}

// This looks only at the harm, and uses none of the model's rules for gaits.
test "all along every path, the cluster is whole and nothing is squeezed" (seed: u32) {
  var rng = random.new(seed), position = random_position(edit rng, rng.between(2, 16))
  var moves = Moves.new()
  position.cluster.generate(0, edit moves)
  for index, move in moves.list() {
    var table = copy position.model
    for (from, to) in model.steps_of(moves.path(index)) {
      tile = table.lift(from)
      expect table.is_connected()
      if table.height(from) == 0 and table.height(to) == 0 {
        expect model.flanks(from, to).any(hex => table.height(hex) == 0)
        expect model.flanks(from, to).any(hex => table.height(hex) > 0)
      }

      table.put(to, tile)
      expect table.is_connected()
    }

    expect move.from != move.to
  }
}
