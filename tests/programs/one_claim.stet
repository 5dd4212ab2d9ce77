// Its claim relies on the package's, so its release proves those of `place` again.
import boardless { Cluster, Hex, Tile }

fn put(edit cluster: Cluster, hex: Hex, tile: Tile) {
  claim if succeeds { cluster.top(hex) == tile }

  cluster.place(hex, tile)
}

fn main() {
  var cluster = Cluster.new([[:roam]])
  put(edit cluster, Hex(0, 0), Tile { piece: 0, owner: 0 })
  Console.print("{cluster.key()}")
}
