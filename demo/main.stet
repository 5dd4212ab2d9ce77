// Plays a game of Hive against itself, and shows each move's path. Its argument is a seed.
import boardless { Cluster, Hex, Moves, Tile }
import io
import random { Rng }
import ./hive { Action, Bug, Game }

const players = ["White", "Black"]
const most_turns = 200

fn main() -> u8 {
  seed = seed_from_arguments()
    else return io.report(2, "the only argument is a seed, which is a whole number")
  var game = Game.new(), moves = Moves.new(), seen = Set<u64>(), rng = random.new(seed)
  for turn in 1..=most_turns {
    action = choose(edit game, game.actions(edit moves), seen, edit rng) else break
    Console.print("{turn}. {players[game.player()]} {describe(action, game.cluster, moves)}")
    game.act(action)
    seen.add(game.cluster.key())
    if turn % 10 == 0 and not game.is_over() { Console.print(drawing(game.cluster)) }
  }

  Console.print(drawing(game.cluster))
  Console.print(outcome(game.pressure_on(0) == 6, game.pressure_on(1) == 6))
  0
}

fn seed_from_arguments() -> Int? {
  match Env.args() {
    [] => 1
    [seed] => seed.to_int()
    else => none
  }
}

table outcome(white_is_surrounded: Bool, black_is_surrounded: Bool) -> Str {
  true  | true  => "Both queens are surrounded, so it's a draw."
  true  | false => "Black wins."
  false | true  => "White wins."
  false | false => "Nobody has won, so it's a draw."
}

// Tries each action, and picks at random among those that crowd the other queen most. It avoids
// any position whose key it has seen, even if the cluster has drifted since.
fn choose(edit game: Game, take actions: List<Action>, seen: Set<u64>, edit rng: Rng) -> Action? {
  player = game.player()
  rng.shuffle(edit actions)
  actions.max_by(action => {
    game.act(action)
    score = 2 * game.pressure_on(1 - player) - game.pressure_on(player)
    is_new = not seen.has(game.cluster.key())
    game.take_back()
    (is_new, score)
  })
}

fn describe(action: Action, cluster: Cluster, moves: Moves) -> Text {
  match action {
    :place(bug, hex) => "{bug.name} is placed at {hex}"
    :move(move) => {
      tile = cluster.top(move.from) else panic("a move starts on an empty hex")
      index = moves.list().find(move) else panic("the move wasn't generated")
      "{Bug.all[tile.piece].name} moves {moves.path(index).map(hex => "{hex}").join(" > ")}"
    }
    :pass => "passes"
  }
}

// White's tiles are in capitals, a stack has its height beside it, and the rim is dotted.
fn drawing(cluster: Cluster) -> Text {
  var symbols = List<(Hex, Text)>()
  cluster.each_on_rim(hex => symbols.push((hex, ".")))
  cluster.each_top((hex, tile) => symbols.push((hex, symbol_for(tile, cluster.height(hex)))))
  symbols.sort_by(((hex, _)) => (hex.r, hex.q))

  left = symbols.map(((hex, _)) => column_of(hex)).min() else return ""
  var text = "\n"
  for row in symbols.chunks_by(((hex, _)) => hex.r) {
    var line = ""
    for (hex, symbol) in row { line = line.pad_end(4 + column_of(hex) - left) + symbol }
    text.add("{line}\n")
  }

  text + "\n    key {cluster.key().hex(16)}\n"
}

fn column_of(hex: Hex) -> Int { 4 * hex.q + 2 * hex.r }

fn symbol_for(tile: Tile, height: Size) -> Text {
  capital = Bug.all[tile.piece].letter
  letter: Text = if tile.owner == 0 { capital } else { capital.lower_ascii() }
  if height > 1 { "{letter}{height}" } else { letter }
}
