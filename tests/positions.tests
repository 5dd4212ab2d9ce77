// Builds positions for the tests, in a Cluster and a Model at once.
import boardless { Cluster, Hex, Tile }
import random { Rng }
import ./model { Model }

pub data Position { cluster: Cluster = Cluster.new(), model: Model = Model {} }

pub fn Position.place(edit self, hex: Hex, tile: Tile) {
  @cluster.place(hex, tile)
  @model.put(hex, tile)
}

pub fn random_tile(edit rng: Rng) -> Tile {
  Tile { piece: u16(rng.below(5)), owner: u16(rng.below(2)) }
}

// Grows a cluster by a random walk, which leaves arms, holes and stacks.
pub fn random_position(edit rng: Rng, tile_count: Size) -> Position {
  var position = Position {}, hex = Hex(rng.between(-999, 999), rng.between(-999, 999))
  while position.cluster.tile_count < tile_count {
    if not position.model.stacks.has(hex) or rng.chance(0.4) {
      position.place(hex, random_tile(edit rng))
    }

    hex = model.neighbors(hex)[rng.below(6)]
  }

  position
}

// Builds a model's tiles in a new cluster, shifted by an offset, and starting from a random hex.
pub fn rebuilt(original: Model, offset: Hex, edit rng: Rng) -> Cluster {
  var cluster = Cluster.new(), pending = rng.sample(original.hexes(), 1), seen = Set.of(pending)
  while pending.pop() is some(hex) {
    for tile in original.tiles_at(hex) {
      cluster.place(Hex(hex.q + offset.q, hex.r + offset.r), tile)
    }

    for near in model.neighbors(hex) {
      if original.stacks.has(near) and seen.add(near) { pending.push(near) }
    }
  }

  cluster
}

pub fn Position.expect_same_tiles(self) {
  var hexes = List<Hex>(), rim = List<Hex>()
  @cluster.each_top((hex, tile) => {
    hexes.push(hex)
    expect @model.tiles_at(hex).last() == tile
  })

  @cluster.each_on_rim(hex => rim.push(hex))
  expect hexes == @model.hexes()
  expect rim == @model.rim()
  expect @cluster.tile_count == @model.stacks.values().sum(tiles => tiles.size)
  for hex in hexes + rim {
    tiles = @model.tiles_at(hex)
    expect @cluster.tiles_at(hex) == tiles
    expect @cluster.height(hex) == tiles.size
    expect @cluster.top(hex) == tiles.last()
  }
}
