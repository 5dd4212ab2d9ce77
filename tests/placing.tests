import boardless { Cluster, Direction, Hex, Tile }
import random
import ./positions {
  Position, large_board_owner, usual_pieces, placed_singly, random_position, random_tile,
}

const tile = Tile { piece: 0, owner: 0 }

test "a tile can be placed exactly where it touches the cluster" (seed: u32) {
  var rng = random.new(seed), position = random_position(edit rng, rng.between(1, 20))
  start = position.model.hexes()[0]
  for _ in 0..40 {
    hex = Hex(start.q + rng.between(-4, 4), start.r + rng.between(-4, 4))
    if position.model.can_place(hex) {
      position.place(hex, random_tile(edit rng))
    } else {
      expect position.cluster.place(hex, tile) fails :detached
    }
  }

  position.expect_same_tiles()
}

test "a line outgrows the window in any direction, and keeps its coordinates" {
  direction = each(Direction.all)
  var position = Position {}, hex = Hex(5, -5)
  for index in 0..150 {
    position.place(hex, Tile { piece: 1, owner: u16(index) })
    if index % 7 == 0 { position.place(hex, tile) }
    hex = hex.neighbor(direction)
  }

  position.expect_same_tiles()
}

test "no hex away from a lone tile can be used, inside the window or out" {
  var cluster = Cluster.new(usual_pieces)
  cluster.place(Hex(0, 0), Tile { piece: 0, owner: each(u16(0), large_board_owner) })
  coordinates = List.filled_by(41, i => i - 20) + [Int.min_value(), Int.max_value()]
  for q in coordinates {
    for r in coordinates {
      if -1 <= q <= 1 and -1 <= r <= 1 and -1 <= q + r <= 1 { continue }
      expect cluster.top(Hex(q, r)) is none
      expect cluster.place(Hex(q, r), tile) fails :detached
    }
  }
}

test "the first tile can go anywhere within 2^62 of the origin" {
  sign = each(-1, 1)
  limit = sign * (1 << 62)
  var position = Position {}
  position.expect_same_tiles()
  expect position.cluster.place(Hex(limit + sign, 0), tile) fails :too_far
  expect position.cluster.place(Hex(0, limit + sign), tile) fails :too_far
  for index in 0..40 { position.place(Hex(limit + sign * index, limit), tile) }
  position.expect_same_tiles()
}

test "a tile of an unknown piece is refused" {
  var cluster = Cluster.new([[:roam]])
  expect cluster.place(Hex(0, 0), Tile { piece: 1, owner: 0 }) fails :unknown_piece
  expect cluster.tile_count == 0
}

// A large board keeps trying to hand its tiles back to a small one, which runs out partway.
test "tall stacks keep every tile, though they'd fit in a small window" {
  var position = Position {}
  for index in 0..90 {
    position.place(Hex(index % 3, 0), Tile { piece: u16(index % 11), owner: u16(index % 7) })
  }

  for _ in 0..400 {
    position.cluster.place(Hex(0, 1), tile)
    position.cluster.remove(Hex(0, 1))
  }

  position.expect_same_tiles()
}

data Enough { last: Hex }

test "a visit of the rim stops when its visitor fails, and passes the failure on" {
  own = Tile { ..tile, owner: each(u16(0), large_board_owner) }
  pair = placed_singly(usual_pieces, [(Hex(0, 0), own), (Hex(1, 0), own)])
  var seen = List<Hex>()
  expect pair.each_on_rim(hex => {
    seen.push(hex)
    if seen.size == 3 { fail Enough { last: hex } }
  }) fails Enough { last: Hex { q: 2, r: -1 } }

  expect seen == [Hex(0, -1), Hex(1, -1), Hex(2, -1)]
}
