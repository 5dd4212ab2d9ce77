// Times the package on positions from random games of Hive, and then on much larger clusters.
import boardless { Cluster, Direction, Hex, Move, Moves, Tile }
import random
import extra/timing
import ../demo/hive { Game }

// There are too many positions for the processor to learn their branches.
const position_count = 2000

data Position { cluster: Cluster, player: u16, move: Move }

// Returns positions that have all 22 tiles down and a move to make.
fn late_positions() -> List<Position> {
  var positions = List<Position>(), moves = Moves.new(), rng = random.new(1)
  while positions.size < position_count {
    var game = Game.new()
    for turn in 1..=160 {
      action = rng.choice(game.actions(edit moves)) else break
      if turn % 10 == 0 and game.cluster.tile_count == 22 and action is :move(move) {
        positions.push(Position { cluster: game.cluster, player: game.player(), move })
      }

      game.act(action)
    }
  }

  positions
}

fn time_hive() {
  var positions = late_positions(), moves = Moves.new()
  indexes = timing.inputs(List.filled_by(positions.size, index => index))
  report = timing.run((edit bench) => {
    bench.time("generate a side's moves", indexes, index => {
      positions[index].cluster.generate(positions[index].player, edit moves)
      moves.size()
    })

    bench.time("play and undo", indexes, index => {
      edit position = positions[index]
      position.cluster.undo(position.cluster.play(position.move))
      position.cluster.key()
    })
  })

  total = positions.sum(position => {
    position.cluster.generate(position.player, edit moves)
    moves.size()
  })

  Console.print("Hive with 22 tiles, and {total / positions.size} moves on average")
  Console.print(report.text())
}

fn count_openings(depth: Int) {
  var game = Game.new(), moves = Moves.new()
  start = Clock.monotonic()
  count = game.count_lines(depth, edit moves)
  Console.print("{count} lines of play to depth {depth}, in {Clock.monotonic() - start}")
}

// Every tile roams, which is the most work that a move can be, apart from a long route.
fn time_shape(name: Str, hexes: [Hex]) {
  var cluster = Cluster.new([[:roam]]), moves = Moves.new()
  start = Clock.monotonic()
  for hex in hexes { cluster.place(hex, Tile { piece: 0, owner: 0 }) }
  built = Clock.monotonic()
  cluster.generate(0, edit moves)
  Console.print(
    "{name} of {hexes.size}: built in {built - start}, {moves.size()} moves in {Clock.monotonic() - built}"
  )
}

fn hexagon_outline(side: Size) -> List<Hex> {
  var hexes = List<Hex>(), hex = Hex(0, 0)
  for direction in Direction.all {
    for _ in 0..side {
      hexes.push(hex)
      hex = hex.neighbor(direction)
    }
  }

  hexes
}

fn main() {
  time_hive()
  count_openings(7)
  time_shape("a solid block", List.filled_by(10_000, i => Hex(i % 100, i / 100)))
  time_shape("a loop", hexagon_outline(170))
  time_shape("a diagonal line", List.filled_by(1000, i => Hex(i, -i)))
}
