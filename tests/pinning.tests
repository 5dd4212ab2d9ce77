import boardless { Hex, Moves, Tile }
import random
import ./model
import ./positions { Position, large_board_owner, random_position, random_tile }

const tile = Tile { piece: 0, owner: 0 }

test "a tile is pinned exactly if the rest would fall apart" (seed: u32) {
  var rng = random.new(seed), position = random_position(edit rng, rng.between(1, 45))
  for hex in position.model.hexes() + position.model.rim() {
    expect position.cluster.is_pinned(hex) == position.model.is_pinned(hex)
  }
}

test "only free tiles are removed, as holes open and close" (seed: u32) {
  var rng = random.new(seed), position = random_position(edit rng, 30)
  while rng.choice(position.model.hexes()) is some(hex) {
    if rng.chance(0.2) {
      position.place(model.neighbors(hex)[rng.below(6)], random_tile(edit rng))
    } else if position.model.is_pinned(hex) {
      expect position.cluster.remove(hex) fails :pinned
    } else {
      expect position.cluster.remove(hex) == position.model.lift(hex)
    }
  }

  position.expect_same_tiles()
  expect position.cluster.remove(Hex(0, 0)) fails :no_tile
}

test "every cluster that fits in 4 by 3 hexes has the right tiles pinned" {
  for shape in 1..1 << 12 {
    hexes =
      List.filled_by(12, i => i).filter(i => (shape >> i) & 1 == 1).map(i => Hex(i % 4, i / 4))
    var position = Position {}
    for _ in hexes {
      for hex in hexes {
        if position.model.stacks.has(hex) or not position.model.can_place(hex) { continue }
        position.place(hex, tile)
      }
    }

    if position.cluster.tile_count < hexes.size { continue }
    for hex in hexes {
      expect position.cluster.is_pinned(hex) == position.model.is_pinned(hex)
    }
  }
}

// Piece 6 climbs, and so has a move unless it's pinned. Each kind of board finds a side's pins in
// its own way.
test "every cluster around two holes has moves for exactly its free tiles" {
  owner = each(u16(0), large_board_owner)
  holes = each([Hex(0, 0), Hex(1, 0)], [Hex(0, 0), Hex(1, 1)], [Hex(0, 0), Hex(2, 0)])
  walls = Set.of(holes.flat_map(model.neighbors)).keys().filter(hex => not holes.has(hex))
  var moves = Moves.new()
  for shape in 1..1 << walls.size {
    var wanted = model.Model {}
    for index, hex in walls {
      if (shape >> index) & 1 == 1 { wanted.put(hex, Tile { piece: 6, owner }) }
    }

    if wanted.stacks.size < 2 or not wanted.is_connected() { continue }
    var rng = random.new(0)
    positions.rebuilt(wanted, Hex(0, 0), edit rng).generate(owner, edit moves)
    expect Set.of(moves.list().map(move => move.from))
      == Set.of(wanted.hexes().filter(hex => not wanted.is_pinned(hex)))
  }
}

test "a loop pins nothing until it's broken" {
  var position = Position {}
  loop_hexes = model.neighbors(Hex(0, 0))
  for hex in loop_hexes { position.place(hex, tile) }
  expect not loop_hexes.any(hex => position.cluster.is_pinned(hex))

  position.cluster.remove(loop_hexes[0])
  expect loop_hexes.filter(hex => position.cluster.is_pinned(hex)) == loop_hexes[2..5]
}
