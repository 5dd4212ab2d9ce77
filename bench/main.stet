// Times the package on positions from random games of Hive, and then on much larger clusters.
import boardless { Cluster, Direction, Hex, Move, Moves, Piece, Tile }
import random
import extra/timing
import ../demo/hive { Action, Game }

// There are too many positions for the processor to learn their branches.
const position_count = 2000

data Position { cluster: Cluster, player: u16, move: Move }

// Returns random games that have all of their tiles down, each with the move that came next.
fn late_games(has_expansions: Bool) -> List<(Game, Move)> {
  tile_count = if has_expansions { 28 } else { 22 }
  var games = List<(Game, Move)>(), moves = Moves.new(), rng = random.new(1)
  while games.size < position_count {
    var game = Game.new(has_expansions)
    for turn in 1..=160 {
      action = rng.choice(game.actions(edit moves)) else break
      if turn % 10 == 0 and game.cluster.tile_count == tile_count and action is :move(move) {
        games.push((game, move))
      }

      game.act(action)
    }
  }

  games
}

fn time_hive() {
  var moves = Moves.new()
  var positions = late_games(has_expansions: false)
    .map(((game, move)) => Position { cluster: game.cluster, player: game.player(), move })
  indexes = timing.inputs(List.filled_by(positions.size, index => index))
  report = timing.run((edit bench) => {
    bench.time("generate a side's moves", indexes, index => {
      positions[index].cluster.generate(positions[index].player, edit moves)
      moves.size()
    })

    bench.time("play and undo", indexes, index => {
      edit position = positions[index]
      position.cluster.undo(position.cluster.play(position.move))
      position.cluster.key()
    })
  })

  total = positions.sum(position => {
    position.cluster.generate(position.player, edit moves)
    moves.size()
  })

  Console.print("Hive with 22 tiles, and {total / positions.size} moves on average")
  Console.print(report.text())
}

// This includes the mosquito's list, and leaving out what's in both.
fn time_expansions() {
  games = late_games(has_expansions: true).map(((game, _)) => game)
  var moves = Moves.new(), actions = List<Action>()
  indexes = timing.inputs(List.filled_by(games.size, index => index))
  report = timing.run((edit bench) => {
    bench.time("list a side's moves", indexes, index => {
      actions.clear()
      games[index].add_moves(edit moves, edit actions)
      actions.size
    })
  })

  total = games.sum(game => game.actions(edit moves).size)
  Console.print("Hive with its expansions and 28 tiles, and {total / games.size} moves on average")
  Console.print(report.text())
}

fn count_openings(depth: Int, has_expansions: Bool) {
  var game = Game.new(has_expansions), moves = Moves.new()
  start = Clock.monotonic()
  count = game.count_lines(depth, edit moves)
  Console.print("{count} lines of play to depth {depth}, in {Clock.monotonic() - start}")
}

// By default every tile roams, which is the most work that a move can be, apart from a long route.
fn time_shape(name: Str, hexes: [Hex], piece: Piece = [:roam]) {
  var cluster = Cluster.new([piece]), moves = Moves.new()
  start = Clock.monotonic()
  for hex in hexes { cluster.place(hex, Tile { piece: 0, owner: 0 }) }
  built = Clock.monotonic()
  cluster.generate(0, edit moves)
  Console.print(
    "{name} of {hexes.size}: built in {built - start}, {moves.size()} moves in {Clock.monotonic() - built}"
  )
}

fn time_loading(name: Str, hexes: [Hex]) {
  var tiles = hexes.map(hex => (hex, Tile { piece: 0, owner: 0 })), rng = random.new(1)
  rng.shuffle(edit tiles)
  var cluster = Cluster.new([[:roam]])
  start = Clock.monotonic()
  cluster.place_all(tiles)
  placed = Clock.monotonic()
  count = cluster.tiles().size
  Console.print(
    "{name} of {count}, shuffled: placed in {placed - start}, listed in {Clock.monotonic() - placed}"
  )
}

fn hexagon_outline(side: Size) -> List<Hex> {
  var hexes = List<Hex>(), hex = Hex(0, 0)
  for direction in Direction.all {
    for _ in 0..side {
      hexes.push(hex)
      hex = hex.neighbor(direction)
    }
  }

  hexes
}

fn main() {
  time_hive()
  count_openings(7, has_expansions: false)
  time_expansions()
  count_openings(6, has_expansions: true)
  time_shape("a solid block", List.filled_by(10_000, i => Hex(i % 100, i / 100)))
  time_shape("a loop", hexagon_outline(170))
  time_shape("a diagonal line", List.filled_by(1000, i => Hex(i, -i)))
  time_shape("two rows of carriers", List.filled_by(10_000, i => Hex(i / 2, i % 2)), [:carry])
  time_shape("a loop that also carries", hexagon_outline(170), [:roam, :carry])
  time_loading("a solid block", List.filled_by(10_000, i => Hex(i % 100, i / 100)))
  time_loading("a row", List.filled_by(100_000, i => Hex(i, 0)))
}
