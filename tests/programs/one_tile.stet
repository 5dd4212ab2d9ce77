import boardless { Cluster, Hex, Tile }

fn main() {
  var cluster = Cluster.new([[:roam]])
  cluster.place(Hex(0, 0), Tile { piece: 0, owner: 0 })
  Console.print("{cluster.key()}")
}
