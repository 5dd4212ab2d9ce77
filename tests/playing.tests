import boardless { Cluster, Direction, Hex, Move, Moves, Tile }
import random { Rng }
import ./positions {
  Position, drawn, listed_in, usual_pieces, placed_singly, random_position, rebuilt, roamer,
}

fn Position.expect_key_of_rebuilt(self, offset: Hex, edit rng: Rng) {
  expect @cluster.key() == rebuilt(@model, offset, edit rng).key()
}

test "a game agrees with the model, and can be taken back move by move" (seed: u32) {
  var rng = random.new(seed), position = random_position(edit rng, rng.between(2, 20))
  var moves = Moves.new()
  history = position.play_game(25, (current, _) => {
    current.expect_key_of_rebuilt(Hex(70, -9), edit rng)
    from = rng.choice(current.model.hexes()) else panic("the table is empty")
    tile = current.cluster.top(from) else panic("{from} is empty")
    current.cluster.generate_from(from, edit moves)
    current.expect_moves(from, usual_pieces[tile.piece], moves)
    rng.choice(moves.list())
  })

  position.expect_key_of_rebuilt(Hex(70, -9), edit rng)
  position.take_back(history)
}

// The hindmost tile always makes the move that gains the most ground.
test "a cluster that walks across many windows has the model's moves all the way" {
  heading = each(Direction.all)
  var position = Position {}, moves = Moves.new(), rng = random.new(0)
  for q in 0..5 { position.place(Hex(q, 0), roamer) }

  history = position.play_game(100, (current, _) => {
    current.expect_key_of_rebuilt(Hex(0, 0), edit rng)
    for hex in current.model.hexes() {
      current.cluster.generate_from(hex, edit moves)
      current.expect_moves(hex, [:roam], moves)
    }

    current.cluster.generate(0, edit moves)
    moves.list().max_by(move => progress(move.to, heading) - progress(move.from, heading))
  })

  expect history.size == 100
  expect position.model.hexes().all(hex => progress(hex, heading) > 2 * 64)
  position.expect_key_of_rebuilt(Hex(0, 0), edit rng)
  position.take_back(history)
}

// Returns twice the distance from the origin, measured along a direction.
fn progress(hex: Hex, heading: Direction) -> Int {
  2 * hex.q * heading.q + 2 * hex.r * heading.r + hex.q * heading.r + hex.r * heading.q
}

test "find_move accepts exactly the generated moves, and says why it refuses" (seed: u32) {
  var rng = random.new(seed), position = random_position(edit rng, rng.between(1, 8))
  var moves = Moves.new()
  hexes = position.model.hexes() + position.model.rim() + [Hex(Int.max_value(), Int.min_value())]
  for from in hexes {
    position.cluster.generate_from(from, edit moves)
    for to in hexes {
      if moves.list().first_where(move => move.to == to) is some(move) {
        expect position.cluster.find_move(from, to) == move
      } else if position.model.height(from) == 0 {
        expect position.cluster.find_move(from, to) fails :no_tile
      } else if position.model.is_pinned(from) {
        expect position.cluster.find_move(from, to) fails :pinned
      } else {
        expect position.cluster.find_move(from, to) fails :out_of_reach
      }
    }
  }
}

test "a tile that has been covered can't make the move that it had" {
  var cluster = drawn("1 1")
  move = cluster.find_move(Hex(0, 0), Hex(0, 1))
  cluster.place(Hex(0, 0), Tile { piece: 0, owner: 1 })
  key = cluster.key()
  expect cluster.play(move) fails :stale
  expect cluster.key() == key

  var moves = Moves.new()
  cluster.generate(0, edit moves)
  expect moves.size() == 2 and moves.list().all(other => other.from == Hex(1, 0))

  cluster.remove(Hex(0, 0))
  expect cluster.play(move) succeeds
}

test "a move is refused once the same shape has drifted" {
  move = drawn("1 1 1").find_move(Hex(2, 0), Hex(2, -1))
  var drifted = drawn(". 1 1 1")
  expect drifted.key() == drawn("1 1 1").key()
  expect drifted.play(move) fails :stale
}

// These two once shared a stamp, since a tile's term in the key canceled the hash of the anchor.
test "a move is refused by another position in another place" {
  var first = Cluster.new(usual_pieces), second = Cluster.new(usual_pieces)
  first.place(Hex(0, 0), Tile { piece: 0, owner: 0 })
  second.place(Hex(0, 1), Tile { piece: 1, owner: 0 })
  for q in 1..3 {
    first.place(Hex(q, 0), Tile { piece: 1, owner: 1 })
    second.place(Hex(q, 1), Tile { piece: 1, owner: 1 })
  }

  expect first.play(second.find_move(Hex(0, 1), Hex(0, 2))) fails :stale
}

test "moves are undone only once, and last first" {
  var cluster = drawn("1 1")
  first = cluster.play(cluster.find_move(Hex(0, 0), Hex(0, 1)))
  second = cluster.play(cluster.find_move(Hex(0, 1), Hex(1, 1)))
  expect cluster.undo(first) fails :stale
  cluster.undo(second)
  expect cluster.undo(second) fails :stale
  cluster.undo(first)
  expect cluster.height(Hex(0, 0)) == 1
}

test "a list outlasts its tiles, and a cluster with other gaits can play its moves" {
  row = List.filled_by(3, q => (Hex(q, 0), Tile { piece: 0, owner: 0 }))
  var hoppers = placed_singly([[:hop]], row), moves = Moves.new()
  hoppers.generate(0, edit moves)
  for (hex, _) in row { hoppers.remove(hex) }
  expect listed_in(moves).map(move => move.path)
    == [List.filled_by(4, q => Hex(q, 0)), List.filled_by(4, step => Hex(2 - step, 0))]
  expect hoppers.play(moves.at(0)) fails :stale

  var stones = placed_singly([[]], row)
  expect stones.find_move(Hex(0, 0), Hex(3, 0)) fails :out_of_reach
  stones.play(moves.at(0))
  expect stones.tiles().map(((hex, _)) => hex) == [Hex(1, 0), Hex(2, 0), Hex(3, 0)]
}
