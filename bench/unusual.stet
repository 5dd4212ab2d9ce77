// Times inputs that miss the quick paths, to show that those don't slow the rest down.
import boardless { Cluster, Direction, Hex, Moves, Piece, Tile }
import random
import ../demo/hive

// A small board can't hold this owner, or the next.
const large_board_owner: u16 = 100

const mixed_pieces: List<Piece> = [
  [:route([:onto, :onto, :down])],
  [:hop, :roam],
  [:climb, :creep(2)],
]

fn time<E>(name: Str, repeats: Int, work: fn() -> Int fails E) fails E {
  start = Clock.monotonic()
  var total = 0
  for _ in 0..repeats { total += work() }
  Console.print("{name}: {(Clock.monotonic() - start).micros() * 1000 / repeats} ns ({total})")
}

// Plays at random, and looks at each position as an engine would.
fn time_game(name: Str, pieces: List<Piece>, tile_count: Int, first_owner: u16) {
  var cluster = Cluster.new(pieces), moves = Moves.new(), rng = random.new(1), owner = first_owner
  var rim: List<Hex> = [Hex(0, 0)]
  for index in 0..tile_count {
    tile = Tile { piece: u16(index % pieces.size), owner: first_owner + u16(index % 2) }
    cluster.place(rim[rng.below(rim.size)], tile)
    rim.clear()
    cluster.each_on_rim(hex => rim.push(hex))
  }

  time(name, 100_000, () => {
    var count = 0
    owner = 2 * first_owner + 1 - owner
    cluster.each_on_rim(hex => {
      count += Int(Direction.all.any(way => cluster.top(hex.neighbor(way))?.owner == owner))
    })

    cluster.generate(owner, edit moves)
    for index in 0..moves.size() { count += moves.at(index).to.q }
    for index in 0..min(moves.size(), 4) { cluster.undo(cluster.play(moves.at(index))) }
    if moves.size() > 0 { cluster.play(moves.at(rng.below(moves.size()))) }
    count
  })
}

fn main() {
  tile = Tile { piece: 0, owner: 0 }
  time("a new game with one move", 100_000, () => {
    var cluster = Cluster.new([[:roam]])
    for q in 0..2 { cluster.place(Hex(q, 0), tile) }
    cluster.find_move(Hex(0, 0), Hex(2, 0)).to.q
  })

  bugs = hive.base_bugs.map(hive.piece_for)
  time_game("a turn with 4 tiles", bugs, 4, 0)
  time_game("a turn with mixed gaits", mixed_pieces, 22, 0)
  time_game("a turn with owners 100 and 101", bugs, 22, large_board_owner)
  time_game("a turn with 40 tiles", bugs, 40, 0)
  time_game("a turn with 100 tiles", bugs, 100, 0)

  var line = Cluster.new([[:roam]]), tower = Cluster.new([[:roam]])
  for q in 0..14 { line.place(Hex(q, 0), tile) }
  time("growing and shrinking a line of 14", 100_000, () => {
    line.place(Hex(14, 0), tile)
    line.remove(Hex(14, 0))
    line.tile_count
  })

  time("adding to a tower", 100_000, () => {
    tower.place(Hex(0, 0), tile)
    tower.tile_count
  })
}
