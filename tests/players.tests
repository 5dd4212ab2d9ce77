// Games with many players and many different pieces. A small board packs an owner below 7 and a
// piece below 32 into a byte, so these use every such number, and others that share their low bits.
import boardless { Cluster, Hex, Moves, Piece, Tile }
import random
import ./positions { Position, usual_pieces }

// The gaits repeat every 11 pieces, so pieces that differ in one bit move differently.
const pieces: List<Piece> = List.filled_by(300, index => usual_pieces[index % usual_pieces.size])

const owners: List<u16> = [0, 1, 2, 3, 4, 5, 6, 7, 8, 9, 14, 255, 256, 258, 32_768, 65_535]

test "every owner moves every piece, and nobody else does" {
  owner = each(owners)
  var moves = Moves.new()
  for piece in List.filled_by(35, index => u16(index)) + [255, 256, 257] {
    var position = Position { cluster: Cluster.new(pieces) }
    for hex in [Hex(0, 0), Hex(1, 0), Hex(2, 0), Hex(0, 1)] {
      position.place(hex, Tile { piece, owner })
    }

    position.expect_same_tiles()
    position.cluster.generate(owner, edit moves)
    expect (moves.size() == 0) == pieces[piece].is_empty()
    for player in owners { position.expect_same_moves(pieces, player, edit moves) }
  }
}

test "a game of three or more players agrees with the model, and can be taken back" (seed: u32) {
  var rng = random.new(seed), position = Position { cluster: Cluster.new(pieces) }
  var moves = Moves.new()

  // Half of the games fit on a small board.
  is_small = rng.chance(0.5)
  players = rng.sample(if is_small { owners[..7] } else { owners[..] }, rng.between(3, 7))
  for turn in 0..rng.between(players.size, 24) {
    hex = rng.choice(position.model.rim() + position.model.hexes()) else Hex(-3, 5)
    piece = u16(rng.below(if is_small { 32 } else { pieces.size }))
    position.place(hex, Tile { piece, owner: players[turn % players.size] })
  }

  history = position.play_game(2 * players.size, (current, turn) => {
    current.expect_same_moves(pieces, players[turn % players.size], edit moves)
    rng.choice(moves.list())
  })

  position.take_back(history)
}

test "of two players' tiles in a stack, only the upper one's owner can move it" {
  lower = each(owners)
  var moves = Moves.new()
  for upper in owners.filter(owner => owner != lower) {
    var cluster = Cluster.new([[:climb]])
    for owner in [lower, upper] { cluster.place(Hex(0, 0), Tile { piece: 0, owner }) }
    cluster.generate(lower, edit moves)
    expect moves.size() == 0
    cluster.generate(upper, edit moves)
    expect moves.size() == 6

    cluster.play(moves.at(0))
    expect cluster.tiles_at(Hex(0, 0)) == [Tile { piece: 0, owner: lower }]
    expect cluster.tiles_at(Hex(1, 0)) == [Tile { piece: 0, owner: upper }]
  }
}
