// Its claims rely on those of each of the package's calls, so its release proves them all again.
import boardless { Cluster, Hex, Moves, Tile }

fn set_up(edit cluster: Cluster, tile: Tile) {
  claim if succeeds { cluster.height(Hex(0, 0)) > 0 }

  cluster.place(Hex(0, 0), tile)
  cluster.place_all([(Hex(1, 0), tile), (Hex(2, 0), tile)])
  cluster.remove(Hex(2, 0))
}

fn look_at(cluster: Cluster, hex: Hex) -> List<Tile> {
  claim cluster.is_whole(), result == cluster.stack(hex)

  var count = 0
  cluster.each_top((_, _) => count += 1)
  cluster.each_on_rim(_ => count += 1)
  Console.print("{cluster.tiles().size} tiles, {count} hexes, pinned: {cluster.is_pinned(hex)}")
  cluster.tiles_at(hex)
}

fn first_path(cluster: Cluster, hex: Hex) -> List<Hex> {
  claim result.first() == hex

  var moves = Moves.new()
  cluster.generate(0, edit moves)
  cluster.generate_from(hex, edit moves)
  cluster.generate_as(hex, [:hop], edit moves)
  if moves.list().is_empty() or moves.carrier(0) is not none { return [hex] }
  if moves.at(0).from == hex { moves.path(0) } else { [hex] }
}

fn try_move(edit cluster: Cluster, from: Hex, to: Hex) {
  claim if succeeds { cluster.height(from) > 0 }

  cluster.undo(cluster.play(cluster.find_move(from, to)))
  cluster.undo(cluster.play(cluster.find_move_for(0, from, to)))
}

fn main() {
  var cluster = Cluster.new([[:roam]])
  set_up(edit cluster, Tile { piece: 0, owner: 0 })
  try_move(edit cluster, Hex(0, 0), Hex(2, 0))
  Console.print("{look_at(cluster, Hex(0, 0))} hops by {first_path(cluster, Hex(0, 0))}")
}
