// Positions that are saved as JSON and as bytes, with no converting.
import boardless { Cluster, Hex, Piece, Tile }
import bytes { Bytes }
import json { Json }
import random
import ./positions { carrying_pieces, expect_same_position, loaded, placed_singly, random_position }

type Listing = List<(Hex, Tile)>

const pieces: List<Piece> = [[:roam], [:climb]]

test "in JSON a hex is an object, though it prints as a pair" {
  var cluster = Cluster.new(pieces)
  cluster.place(Hex(1, -2), Tile { piece: 0, owner: 0 })
  saved = json.encode(cluster.tiles())
  expect saved == `[[{"q":1,"r":-2},{"piece":0,"owner":0}]]`
  expect_same_position(loaded(pieces, json.decode<Listing>(saved)), cluster)
  expect "{Hex(1, -2)}" == "(1, -2)"
}

test "JSON is read whatever the order of its fields, and may have no tiles" {
  expect json.decode<Listing>(`[[{"r":-2,"q":1},{"owner":3,"piece":0}]]`)
    == [(Hex(1, -2), Tile { piece: 0, owner: 3 })]
  expect json.decode<Listing>("[]") == []
}

test "JSON isn't read if it has something that isn't a hex or a tile" {
  saved = each(
    `[[{"q":1},{"piece":0,"owner":3}]]`,
    `[[{"q":1.5,"r":-2},{"piece":0,"owner":3}]]`,
    `[["(1, -2)",{"piece":0,"owner":3}]]`,
    `[[{"q":1,"r":-2},{"piece":0,"owner":65536}]]`,
  )

  expect json.try_decode<Listing>(saved) is none
}

test "the farthest hexes and the last owner are saved exactly" {
  far = 1 << 62
  tiles: Listing = [
    (Hex(far, -far), Tile { piece: 0, owner: 0 }),
    (Hex(far + 1, -far), Tile { piece: 0, owner: 65535 }),
    (Hex(far + 1, -far), Tile { piece: 1, owner: 0 }),
  ]

  cluster = placed_singly(pieces, tiles)
  decoded = each(
    json.try_decode<Listing>(json.encode(cluster.tiles())),
    bytes.try_decode<Listing>(bytes.encode(cluster.tiles())),
  )

  expect decoded == tiles
  expect_same_position(loaded(pieces, decoded else []), cluster)
}

// This has each kind of value that README.md tells a caller to save.
data SavedGame is Json, Bytes { pieces: List<Piece>, tiles: Listing, resting: Hex? }

test "any position, anywhere, loads from a caller's own record in either format" (seed: u32) {
  var rng = random.new(seed), cluster = Cluster.new(carrying_pieces)
  near = random_position(edit rng, rng.between(0, 60), carrying_pieces).cluster.tiles()
  offset = (1 << rng.below(62)) * rng.between(-1, 1)
  cluster.place_all(near.map(((hex, tile)) => (Hex(hex.q + offset, hex.r - offset), tile)))

  tiles = cluster.tiles()
  game = SavedGame { pieces: carrying_pieces, tiles, resting: rng.choice(tiles)?.0 }
  for decoded in [
    json.try_decode<SavedGame>(json.encode(game)),
    bytes.try_decode<SavedGame>(bytes.encode(game)),
  ] {
    saved = decoded else panic("the game wasn't read")
    expect saved == game
    expect_same_position(loaded(saved.pieces, saved.tiles), cluster)
  }
}
