// Lists of tiles that were worked out by hand.
import boardless { Cluster, Hex, Piece, Tile }

const kinds: List<Piece> = [[:roam], [:climb], [:carry]]

const roamer = Tile { piece: 0, owner: 0 }
const climber = Tile { piece: 1, owner: 1 }

fn roamers(hexes: [(Int, Int)]) -> List<(Hex, Tile)> { hexes.map(((q, r)) => (Hex(q, r), roamer)) }

fn placed_singly(tiles: [(Hex, Tile)]) -> Cluster {
  var cluster = Cluster.new(kinds)
  for (hex, tile) in tiles { cluster.place(hex, tile) }
  cluster
}

test "tiles are listed in order of r and then q, and each stack from the bottom up" {
  var cluster = placed_singly(roamers([(0, 0), (0, 1), (1, 1), (2, 0)]))
  expect cluster.tiles() == roamers([(0, 0), (2, 0), (0, 1), (1, 1)])

  cluster.place(Hex(2, 0), climber)
  expect cluster.tiles()
    == roamers([(0, 0), (2, 0)]) + [(Hex(2, 0), climber)] + roamers([(0, 1), (1, 1)])
}

test "an empty table lists no tiles" { expect Cluster.new(kinds).tiles() == [] }
