// Positions with carriers that were worked out by hand.
import boardless { Hex, Moves, Piece, Tile }
import ./model { Listed, in_order }
import ./positions { large_board_owner, listed_in, placed_singly, side_list }

const pieces: List<Piece> = [[:carry], [], [:creep(1)]]

const carrier = Tile { piece: 0, owner: 0 }
const stone = Tile { piece: 1, owner: 1 }
const creeper = Tile { piece: 2, owner: 0 }

const origin = Hex(0, 0)

// Where a carrier on the origin can set down a lone neighbor from (1, 0), in order.
const other_sides: List<Hex> = [Hex(0, -1), Hex(1, -1), Hex(-1, 0), Hex(-1, 1), Hex(0, 1)]

fn carries(from: Hex, by_way_of: Hex, ends: [Hex]) -> List<Listed> {
  in_order(ends).map(to => Listed { path: [from, by_way_of, to], carrier: by_way_of })
}

test "a carrier moves a stone to each of its other sides, wherever they are and whoever owns it" {
  (east, owner) = each((0, u16(0)), (1_000_000, large_board_owner))
  (middle, from, to) = (Hex(east, 0), Hex(east + 1, 0), Hex(east - 1, 0))
  own = Tile { ..carrier, owner }
  var cluster = placed_singly(pieces, [(middle, own), (from, stone)]), moves = Moves.new()
  expected = carries(from, middle, other_sides.map(hex => Hex(east + hex.q, hex.r)))
  expect side_list(cluster, owner) == expected
  expect side_list(cluster, 1) == []

  cluster.generate_from(from, edit moves)
  expect moves.size() == 0
  cluster.generate_from(middle, edit moves)
  expect listed_in(moves) == expected
  expect cluster.find_move(from, to) fails :out_of_reach
  expect cluster.find_move_for(1, from, to) fails :out_of_reach

  move = cluster.find_move_for(owner, from, to)
  expect moves.list().has(move)
  key = cluster.key()
  played = cluster.play(move)
  expect cluster.key() == placed_singly(pieces, [(middle, own), (to, stone)]).key()
  cluster.undo(played)
  expect cluster.key() == key
}

test "a pinned tile can carry, but can't be carried" {
  cluster = placed_singly(pieces, [
    (origin, carrier),
    (Hex(-1, 0), stone),
    (Hex(1, 0), stone),
    (Hex(2, 0), stone),
  ])
  expect cluster.is_pinned(origin)
  expect side_list(cluster, 0)
    == carries(Hex(-1, 0), origin, [Hex(0, -1), Hex(1, -1), Hex(-1, 1), Hex(0, 1)])
  expect cluster.find_move_for(0, Hex(1, 0), Hex(0, 1)) fails :pinned
  expect cluster.find_move_for(0, Hex(1, 0), Hex(0, 1), resting: Hex(1, 0)) fails :resting
}

test "a tile in a stack neither carries nor is carried" {
  tiles = each(
    [(origin, carrier), (Hex(1, 0), stone), (Hex(1, 0), stone)],
    [(origin, carrier), (Hex(1, 0), stone), (origin, stone)],
    [(origin, stone), (Hex(1, 0), stone), (origin, carrier)],
  )

  expect side_list(placed_singly(pieces, tiles), 0) == []
}

test "a carried tile passes between no two stacks, on its way up or down" {
  var cluster = placed_singly(pieces, [(origin, carrier)])
  for hex in [Hex(0, 1), Hex(0, 1), Hex(1, -1), Hex(1, -1), Hex(1, 0)] { cluster.place(hex, stone) }
  expect side_list(cluster, 0) == []

  cluster.place(Hex(-1, 0), cluster.remove(Hex(1, 0)))
  expect side_list(cluster, 0) == carries(Hex(-1, 0), origin, [Hex(0, -1), Hex(-1, 1)])

  cluster.remove(Hex(0, 1))
  ends = [Hex(0, -1), Hex(1, 0), Hex(-1, 1)]
  expect side_list(cluster, 0)
    == carries(Hex(-1, 0), origin, ends) + carries(Hex(0, 1), origin, ends)
}

test "a move is a carry only if the list can't have it otherwise" {
  from = Hex(1, 0)
  cluster = placed_singly(pieces, [(origin, carrier), (from, creeper)])
  slides = [Hex(0, 1), Hex(1, -1)].map(to => Listed { path: [from, to] })
  expect side_list(cluster, 0)
    == slides + carries(from, origin, [Hex(0, -1), Hex(-1, 0), Hex(-1, 1)])

  opposed = placed_singly(pieces, [(origin, carrier), (from, Tile { ..creeper, owner: 1 })])
  expect side_list(opposed, 0) == carries(from, origin, other_sides)

  var moves = Moves.new()
  each(cluster, opposed).generate_as(from, [:carry], edit moves)
  expect listed_in(moves)
    == carries(origin, from, [Hex(1, -1), Hex(2, -1), Hex(2, 0), Hex(0, 1), Hex(1, 1)])
}

test "a move that two carriers can make goes by the first, unless it's resting" {
  (east, below) = (Hex(1, 0), Hex(0, 1))
  cluster = placed_singly(pieces, [(origin, carrier), (east, carrier), (below, stone)])

  // Both carriers reach (1, -1).
  by_origin = [Hex(1, -1), Hex(0, -1), Hex(-1, 0), Hex(-1, 1)]
  by_east = [Hex(1, -1), Hex(2, -1), Hex(2, 0), Hex(1, 1)]
  of_carriers = carries(origin, east, by_east) + carries(east, origin, by_origin)
  all = of_carriers + carries(below, origin, by_origin) + carries(below, east, by_east[1..])
  expect all.size == 15 and side_list(cluster, 0) == all

  expect side_list(cluster, 0, resting: origin) == carries(below, east, by_east)
  expect side_list(cluster, 0, resting: below) == of_carriers
  expect side_list(cluster, 0, resting: Hex(1, -1)) == all
}
