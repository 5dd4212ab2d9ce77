// The examples from README.md, with some facts that they don't print. test/readme.sh runs them as
// they're shown.
import boardless { Cluster, Hex, Moves, Piece, Tile }
import json

test "the README's example does what it says" {
  var cluster = Cluster.new([[:roam], [:hop], [:climb]])
  cluster.place(Hex(0, 0), Tile { piece: 0, owner: 0 })
  cluster.place(Hex(1, 0), Tile { piece: 1, owner: 1 })
  cluster.place(Hex(2, 0), Tile { piece: 2, owner: 1 })
  expect cluster.is_pinned(Hex(1, 0))

  var moves = Moves.new()
  cluster.generate(0, edit moves)
  expect moves.size() == 7
  expect "{moves.at(2)} by {moves.path(2)}" == "(0, 0) -> (1, 1) by [(0, 0), (0, 1), (1, 1)]"

  key = cluster.key()
  played = cluster.play(moves.at(2))
  expect cluster.key() != key
  cluster.undo(played)
  expect cluster.key() == key

  _ = cluster.find_move(Hex(1, 0), Hex(3, 0)) catch refusal {
    expect "{refusal}" == "lifting the tile would split the cluster"
    return
  }

  panic("a pinned tile moved")
}

test "the README's carry does what it says" {
  var cluster = Cluster.new([[:carry], []]), moves = Moves.new()
  cluster.place(Hex(0, 0), Tile { piece: 0, owner: 0 })
  cluster.place(Hex(1, 0), Tile { piece: 1, owner: 1 })

  cluster.generate(0, edit moves)
  expect moves.size() == 5
  expect "{moves.path(0)}" == "[(1, 0), (0, 0), (0, -1)]"
  expect moves.carrier(0) == Hex(0, 0)

  move = cluster.find_move_for(0, Hex(1, 0), Hex(-1, 0))
  cluster.play(move)
  cluster.generate(0, edit moves, resting: move.to)
  expect moves.size() == 0
}

test "the README's position is saved and loaded" {
  pieces: List<Piece> = [[:roam], [:climb]]
  var cluster = Cluster.new(pieces)
  cluster.place_all([
    (Hex(0, 0), Tile { piece: 0, owner: 0 }),
    (Hex(2, 0), Tile { piece: 0, owner: 1 }),
    (Hex(1, 0), Tile { piece: 0, owner: 0 }),
    (Hex(2, 0), Tile { piece: 1, owner: 0 }),
  ])

  expect cluster.top(Hex(2, 0)) == Tile { piece: 1, owner: 0 }
  expect cluster.tiles().map(((hex, _)) => hex) == [Hex(0, 0), Hex(1, 0), Hex(2, 0), Hex(2, 0)]
  saved = json.encode(cluster.tiles())
  expect saved.starts_with(`[[{"q":0,"r":0},{"piece":0,"owner":0}],`)

  var loaded = Cluster.new(pieces)
  loaded.place_all(json.decode<List<(Hex, Tile)>>(saved))
  expect loaded.key() == cluster.key()
}
