import boardless { Hex, Moves, Tile }
import random
import ./positions { drawn, large_board_owner, listed_in, usual_pieces, random_position }

test "a resting tile has no moves, and every other has the same as ever" (
  seed: u32,
  is_large: Bool,
) {
  var rng = random.new(seed), position = random_position(edit rng, rng.between(1, 14))
  var moves = Moves.new()
  hexes = position.model.hexes()
  if is_large {
    position.place(hexes[0], Tile { piece: 6, owner: large_board_owner })
  }

  for resting in hexes + rng.sample(position.model.rim(), 2) {
    position.expect_same_moves(usual_pieces, 0, edit moves, resting)
    for hex in hexes {
      position.cluster.generate_from(hex, edit moves)
      usual = listed_in(moves)
      position.cluster.generate_from(hex, edit moves, resting)
      expect listed_in(moves) == if hex == resting { [] } else { usual }
    }

    position.cluster.generate_as(resting, [:climb], edit moves, resting)
    expect moves.size() == 0
  }
}

test "a hex that's far outside the window can rest, which changes nothing" {
  far = each(Hex(16, 0), Hex(0, 256), Hex(Int.max_value(), Int.min_value()))
  var moves = Moves.new()
  drawn("1 1").generate(0, edit moves, far)
  expect moves.size() == 4
}

test "the tile under a resting one doesn't take its turn" {
  var moves = Moves.new()
  drawn("2 1").generate(0, edit moves, resting: Hex(0, 0))
  expect moves.list().map(move => move.from) == [Hex(1, 0), Hex(1, 0)]
}
