import boardless { Cluster, Hex, Tile }
import json { Json }

data SavedGame is Json { tiles: List<(Hex, Tile)> }

fn main() {
  var cluster = Cluster.new([[:roam]])
  cluster.place(Hex(1, -2), Tile { piece: 0, owner: 0 })
  Console.print(json.encode(SavedGame { tiles: cluster.tiles() }))
}
