import boardless { Cluster, Direction, Hex, Tile }
import random
import ./model
import ./positions { Position, usual_pieces, placed_singly, random_position, random_tile, rebuilt }

test "a key depends on neither drift nor history" (seed: u32, q: i32, r: i32) {
  var rng = random.new(seed), position = random_position(edit rng, 12)
  while rng.choice(position.model.hexes()) is some(hex) {
    expect position.cluster.key() == rebuilt(position.model, Hex(q, r), edit rng).key()
    if rng.chance(0.2) {
      position.place(model.neighbors(hex)[rng.below(6)], random_tile(edit rng))
    } else if not position.model.is_pinned(hex) {
      expect position.cluster.remove(hex) == position.model.lift(hex)
    }
  }

  expect position.cluster.key() == Cluster.new(usual_pieces).key()
}

test "a pair that's leapfrogged across many windows keeps its key" {
  direction = each(Direction.all)
  tile = Tile { piece: 0, owner: 0 }
  var cluster = Cluster.new(usual_pieces), back = Hex(0, 0)
  cluster.place(back, tile)
  cluster.place(back.neighbor(direction), tile)
  key = cluster.key()
  for _ in 0..100 {
    cluster.remove(back)
    back = back.neighbor(direction)
    cluster.place(back.neighbor(direction), tile)
    expect cluster.key() == key
  }
}

test "a pair that's turned is another position, unless it's turned right round" {
  (second, key) = each<(Hex, u64)>(
    (Hex(1, 0), 17_962_455_549_624_721_265),
    (Hex(-1, 0), 17_962_455_549_624_721_265),
    (Hex(0, 1), 1_798_018_555_002_344_225),
    (Hex(-1, 1), 5_628_920_364_248_304_737),
  )

  tile = Tile { piece: 0, owner: 0 }
  expect placed_singly(usual_pieces, [(Hex(0, 0), tile), (second, tile)]).key() == key
}

// Describes a position from its first hex, so that drift doesn't show.
fn shape(position: Position) -> List<(Int, Int, List<Tile>)> {
  hexes = position.model.hexes()
  hexes.map(hex => (hex.q - hexes[0].q, hex.r - hexes[0].r, position.model.tiles_at(hex)))
}

test "small positions share a key only if they're the same" {
  var rng = random.new(1), shapes = Map<u64, List<(Int, Int, List<Tile>)>>()
  for _ in 0..30_000 {
    position = random_position(edit rng, rng.between(1, 5))
    expect shapes.get_or_insert(position.cluster.key(), shape(position)) == shape(position)
  }

  expect shapes.size > 10_000
}
