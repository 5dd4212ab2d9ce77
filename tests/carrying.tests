import boardless { Gait, Hex, Moves, Refusal, Tile }
import random { Rng }
import ./model
import ./positions { Position, carrying_pieces, large_board_owner, listed_in, random_position }

fn position_with_carriers(edit rng: Rng, most_tiles: Size, is_large: Bool) -> Position {
  var position = random_position(edit rng, rng.between(1, most_tiles), carrying_pieces)
  if is_large {
    hex = rng.choice(position.model.rim()) else panic("there's no rim")
    position.place(hex, Tile { piece: 2, owner: large_board_owner })
  }

  position
}

fn random_resting(position: Position, edit rng: Rng) -> Hex? {
  if rng.chance(0.3) {
    none
  } else {
    rng.choice(position.model.hexes() + position.model.rim()[..1])
  }
}

test "each tile has the model's moves and carries" (seed: u32, is_large: Bool) {
  var rng = random.new(seed), position = position_with_carriers(edit rng, 24, is_large)
  var moves = Moves.new()
  resting = random_resting(position, edit rng)
  for hex in position.model.hexes() + rng.sample(position.model.rim(), 2) {
    gaits = position.model.tiles_at(hex).last().map(tile => carrying_pieces[tile.piece]) else []
    position.cluster.generate_from(hex, edit moves, resting)
    expect listed_in(moves) == position.model.list([(hex, gaits)], resting)

    others = carrying_pieces[rng.below(carrying_pieces.size)]
    position.cluster.generate_as(hex, others, edit moves, resting)
    expect listed_in(moves) == position.model.list([(hex, others)], resting)
  }
}

test "a game with carriers agrees with the model, and can be taken back" (
  seed: u32,
  is_large: Bool,
) {
  var rng = random.new(seed), position = position_with_carriers(edit rng, 24, is_large)
  var moves = Moves.new(), resting = random_resting(position, edit rng)
  history = position.play_game(10, (current, turn) => {
    current.expect_same_moves(carrying_pieces, u16(turn % 2), edit moves, resting)
    move = try rng.choice(moves.list())
    resting = move.to
    move
  })

  position.take_back(history)
}

// This looks only at the harm, and uses none of the model's rules for carrying.
test "no side moves a resting tile, splits the cluster or has a move twice" (
  seed: u32,
  is_large: Bool,
) {
  var rng = random.new(seed), position = position_with_carriers(edit rng, 12, is_large)
  var moves = Moves.new(), seen = Set<(Hex, Hex)>()
  resting = rng.choice(position.model.hexes()) else panic("the table is empty")
  position.cluster.generate(0, edit moves, resting)
  for index, move in moves.list() {
    expect seen.add((move.from, move.to)) and move.from != move.to
    expect move.from != resting and moves.carrier(index) != resting
    expect position.cluster.top(moves.carrier(index) else move.from)?.owner == 0

    var after = copy position
    expect after.model.without_top(move.from).is_connected()
    after.play(move)
    expect after.model.is_connected()
    expect after.cluster.key() == after.model.key()
  }
}

test "carries come and go as carriers are removed and placed" (seed: u32) {
  var rng = random.new(seed), position = position_with_carriers(edit rng, 8, false)
  var moves = Moves.new()
  while rng.choice(position.model.hexes().filter(hex => not position.model.is_pinned(hex)))
      is some(hex) {
    expect position.cluster.remove(hex) == position.model.lift(hex)
    if rng.chance(0.4) { position.place(hex, positions.random_tile(edit rng)) }
    for owner in [u16(0), 1] {
      position.expect_same_moves(carrying_pieces, owner, edit moves)
    }
  }
}

test "a carrier has the model's carries, whatever stacks are around it" {
  owner = each(u16(0), large_board_owner)
  var moves = Moves.new()
  for shape in 0..4.pow(6) {
    var position = Position {}
    position.place(Hex(0, 0), Tile { piece: 0, owner })
    for side, hex in model.neighbors(Hex(0, 0)) {
      for _ in 0..(shape >> (2 * side)) & 3 { position.place(hex, Tile { piece: 0, owner }) }
    }

    position.cluster.generate_as(Hex(0, 0), [:carry], edit moves)
    expect listed_in(moves) == position.model.list([(Hex(0, 0), [:carry])])
  }
}

test "a hex that's far from the cluster has no carries" {
  var moves = Moves.new()
  positions.drawn("1 1").generate_as(Hex(Int.max_value(), Int.min_value()), [:carry], edit moves)
  expect moves.size() == 0
}

test "the check that names no side accepts no carry" (seed: u32, is_large: Bool) {
  var rng = random.new(seed), position = position_with_carriers(edit rng, 8, is_large)
  for from in position.model.hexes() {
    top = position.cluster.top(from) else panic("{from} is empty")
    ends =
      position.model.paths_from(from, carrying_pieces[top.piece]).map(path => path[path.size - 1])
    for to in position.model.hexes() + position.model.rim() {
      if ends.has(to) {
        expect position.cluster.find_move(from, to).from == from
      } else if position.model.is_pinned(from) {
        expect position.cluster.find_move(from, to) fails :pinned
      } else {
        expect position.cluster.find_move(from, to) fails :out_of_reach
      }
    }
  }
}

test "a side's check accepts exactly its list, and says why it refuses" (
  seed: u32,
  is_large: Bool,
) {
  var rng = random.new(seed), position = position_with_carriers(edit rng, 8, is_large)
  var moves = Moves.new()
  owner = [u16(0), 1, large_board_owner][rng.below(2 + Int(is_large))]
  resting = random_resting(position, edit rng)
  position.expect_same_moves(carrying_pieces, owner, edit moves, resting)
  listed = moves.list()
  hexes = position.model.hexes() + position.model.rim() + [Hex(Int.max_value(), Int.min_value())]
  for from in hexes {
    reason: Refusal = if position.model.height(from) == 0 {
      :no_tile
    } else if from == resting {
      :resting
    } else if position.model.is_pinned(from) {
      :pinned
    } else {
      :out_of_reach
    }

    for to in hexes {
      expected = listed.first_where(move => move.from == from and move.to == to)
      move = position.cluster.find_move_for(owner, from, to, resting) catch refusal {
        expect expected is none and refusal == reason
        continue
      }

      expect expected == move
    }
  }
}
