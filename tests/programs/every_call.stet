// Makes every call in README.md's table.
import boardless { Cluster, Hex, Moves, Tile }

fn main() {
  var cluster = Cluster.new([[:carry], [:hop]]), moves = Moves.new()
  carrier = Tile { piece: 0, owner: 0 }
  cluster.place(Hex(0, 0), carrier)
  cluster.place_all([(Hex(2, 0), carrier), (Hex(1, 0), Tile { piece: 1, owner: 1 })])
  Console.print("pinned: {cluster.is_pinned(Hex(1, 0))}")
  Console.print("removed: {cluster.remove(Hex(2, 0))}")
  Console.print("tiles: {cluster.tiles()}")

  cluster.generate(0, edit moves)
  Console.print("{moves.size()} moves, such as {moves.at(0)} by {moves.path(0)}")
  if moves.carrier(0) is some(hex) { Console.print("carried by {hex}") }
  cluster.generate_from(Hex(1, 0), edit moves)
  Console.print("hopping: {moves.list()}")
  cluster.generate_as(Hex(1, 0), [:creep(1)], edit moves)
  Console.print("creeping: {moves.list()}")
  Console.print("found: {cluster.find_move(Hex(1, 0), Hex(-1, 0))}")

  key = cluster.key()
  played = cluster.play(cluster.find_move_for(0, Hex(1, 0), Hex(0, 1)))
  cluster.each_top((hex, _) => Console.print("occupied: {hex}"))
  cluster.undo(played)
  Console.print("undone: {cluster.key() == key}")

  var rim_size = 0
  cluster.each_on_rim(_ => rim_size += 1)
  Console.print("{cluster.tile_count} tiles, and {rim_size} hexes on the rim")
  if cluster.top(Hex(0, 0)) is some(tile) {
    Console.print("{tile} is on top of {cluster.height(Hex(0, 0))}: {cluster.tiles_at(Hex(0, 0))}")
  }
}
