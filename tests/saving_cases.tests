// Lists of tiles that were worked out by hand.
import boardless { Cluster, Hex, Piece, Tile }
import random
import ./positions { large_board_owner, loaded, placed_singly, roamer, side_list }

const pieces: List<Piece> = [[:carry], [:roam], [:climb]]

const carrier = Tile { piece: 0, owner: 0 }
const climber = Tile { piece: 2, owner: 1 }

fn roamers(hexes: [(Int, Int)]) -> List<(Hex, Tile)> { hexes.map(((q, r)) => (Hex(q, r), roamer)) }

test "tiles are listed in order of r and then q, and each stack from the bottom up" {
  var cluster = placed_singly(pieces, roamers([(0, 0), (0, 1), (1, 1), (2, 0)]))
  expect cluster.tiles() == roamers([(0, 0), (2, 0), (0, 1), (1, 1)])

  cluster.place(Hex(2, 0), climber)
  expect cluster.tiles()
    == roamers([(0, 0), (2, 0)]) + [(Hex(2, 0), climber)] + roamers([(0, 1), (1, 1)])
}

test "an empty table lists no tiles" { expect Cluster.new(pieces).tiles() == [] }

test "a row can be placed with its middle last" {
  cluster = loaded(pieces, roamers([(0, 0), (2, 0), (1, 0)]))
  row = roamers([(0, 0), (1, 0), (2, 0)])
  expect cluster.tile_count == 3
  expect side_list(cluster, 0).size == 14
  expect cluster.key() == placed_singly(pieces, row).key()
  expect cluster.tiles() == row
}

test "a second table has the first one's key and moves, and can play them" {
  first = placed_singly(pieces, roamers([(0, 0), (0, 1), (1, 1), (2, 0)]))
  var second = loaded(pieces, first.tiles())
  expect second.key() == first.key()
  expect side_list(second, 0).size == 18
  expect side_list(second, 0) == side_list(first, 0)

  played = second.play(first.find_move(Hex(0, 0), Hex(3, 0)))
  expect second.tiles() == roamers([(2, 0), (3, 0), (0, 1), (1, 1)])
  second.undo(played)
  expect second.tiles() == first.tiles()
}

test "the tiles for one hex are stacked in the list's order" {
  tiles = roamers([(1, 0), (0, 0)]) + [(Hex(1, 0), climber)]
  cluster = loaded(pieces, tiles)
  expect cluster.top(Hex(1, 0)) == climber
  expect side_list(cluster, 1).size == 6
  expect cluster.tiles() == roamers([(0, 0), (1, 0)]) + [(Hex(1, 0), climber)]

  reversed = loaded(pieces, tiles.reversed())
  expect reversed.tiles_at(Hex(1, 0)) == [climber, roamer]
  expect side_list(reversed, 1).size == 0
  expect reversed.key() != cluster.key()
}

test "a list goes beside and on top of the tiles that are there" {
  var cluster = placed_singly(pieces, [(Hex(0, 0), climber)])
  cluster.place_all(roamers([(3, 0), (2, 0), (0, 0), (1, 0)]))
  expect cluster.tile_count == 5
  expect cluster.tiles() == [(Hex(0, 0), climber)] + roamers([(0, 0), (1, 0), (2, 0), (3, 0)])
}

test "a list's parts needn't touch each other, if each touches the cluster" {
  var cluster = loaded(pieces, roamers([(0, 0)]))
  cluster.place_all(roamers([(2, 0), (-2, 0), (1, 0), (-1, 0)]))
  expect cluster.tiles() == roamers([(-2, 0), (-1, 0), (0, 0), (1, 0), (2, 0)])
}

test "an empty list changes nothing" {
  expect loaded(pieces, []).key() == 0

  var cluster = loaded(pieces, roamers([(0, 0), (2, 0), (1, 0)]))
  played = cluster.play(cluster.find_move(Hex(0, 0), Hex(3, 0)))
  cluster.place_all([])
  cluster.undo(played)
  expect cluster.tiles() == roamers([(0, 0), (1, 0), (2, 0)])
}

test "a carrier from a list carries, wherever it is and whoever owns it" {
  (east, owner) = each((0, u16(0)), (1_000_000, large_board_owner))
  (middle, from) = (Hex(east, 0), Hex(east + 1, 0))
  moves = side_list(loaded(pieces, [(from, climber), (middle, Tile { ..carrier, owner })]), owner)
  expect moves.size == 5
  expect moves.all(move => move.path[0] == from and move.carrier == middle)
}

test "on an empty table, a list is too far only if all of its tiles are" {
  limit = 1 << 62
  expect loaded(pieces, roamers([(limit + 1, 0)])) fails :too_far
  expect loaded(pieces, [(Hex(limit + 1, 0), Tile { piece: 3, owner: 0 })]) fails :unknown_piece
  expect loaded(pieces, roamers([(limit + 1, 0), (limit + 3, 0)])) fails :too_far
  expect loaded(pieces, roamers([(limit + 1, 0), (0, 0)])) fails :detached

  var cluster = loaded(pieces, roamers([(limit + 1, 0), (limit, 0)]))
  cluster.place_all(roamers([(limit + 2, 0)]))
  expect cluster.tiles() == roamers([(limit, 0), (limit + 1, 0), (limit + 2, 0)])
}

test "a shuffled block of 10,000 tiles is the block" {
  block = List.filled_by(10_000, index => (Hex(index % 100, index / 100), roamer))
  var shuffled = copy block, rng = random.new(1)
  rng.shuffle(edit shuffled)
  cluster = loaded(pieces, shuffled)
  expect cluster.key() == placed_singly(pieces, block).key()
  expect cluster.tiles() == block
  expect side_list(cluster, 0).size == 159_186
}
