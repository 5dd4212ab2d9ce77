// Plays a game of Hive against itself, and shows each move's path. Its arguments are a seed, and
// --expansions to add the pillbug, the ladybug and the mosquito.
import boardless { Cluster, Hex, Moves, Tile }
import io
import random { Rng }
import ./hive { Action, Bug, Game }

const players = ["White", "Black"]
const most_turns = 200
const expansions_flag = "--expansions"

fn main() -> u8 {
  arguments = Env.args()
  seed = seed_from(arguments.filter(argument => argument != expansions_flag)) else return io.report(
    2,
    "the only arguments are a seed, which is a whole number, and {expansions_flag}",
  )
  var game = Game.new(has_expansions: arguments.has(expansions_flag))
  var moves = Moves.new(), seen = Set<u64>(), rng = random.new(seed)
  for turn in 1..=most_turns {
    action = choose(edit game, game.actions(edit moves), seen, edit rng) else break
    Console.print("{turn}. {players[game.player()]} {describe(action, game)}")
    game.act(action)
    seen.add(game.cluster.key())
    if turn % 10 == 0 and not game.is_over() { Console.print(drawing(game.cluster)) }
  }

  Console.print(drawing(game.cluster))
  Console.print(outcome(game.pressure_on(0) == 6, game.pressure_on(1) == 6))
  0
}

fn seed_from(arguments: [Setting]) -> Int? {
  match arguments {
    [] => 1
    [seed] => seed.to_int()
    else => none
  }
}

table outcome(white_is_surrounded: Bool, black_is_surrounded: Bool) -> Str {
  true  | true  => "Both queens are surrounded, so it's a draw."
  true  | false => "Black wins."
  false | true  => "White wins."
  false | false => "Nobody has won, so it's a draw."
}

// Tries each action, and picks at random among those that crowd the other queen most. It avoids
// any position whose key it has seen, even if the cluster has drifted since.
fn choose(edit game: Game, take actions: List<Action>, seen: Set<u64>, edit rng: Rng) -> Action? {
  player = game.player()
  rng.shuffle(edit actions)
  actions.max_by(action => {
    game.act(action)
    score = 2 * game.pressure_on(1 - player) - game.pressure_on(player)
    is_new = not seen.has(game.cluster.key())
    game.take_back()
    (is_new, score)
  })
}

fn describe(action: Action, game: Game) -> Text {
  match action {
    :place(bug, hex) => "{bug.name} is placed at {hex}"
    :move(move) => {
      (path, carrier) = game.way_of(move)
      name = name_at(game.cluster, move.from)
      steps = path.map(hex => "{hex}").join(" > ")
      if carrier is some(hex) {
        "{name_at(game.cluster, hex)} carries {name} {steps}"
      } else {
        "{name} moves {steps}"
      }
    }
    :pass => "passes"
  }
}

fn name_at(cluster: Cluster, hex: Hex) -> Str {
  tile = cluster.top(hex) else panic("{hex} is empty")
  Bug.all[tile.piece].name
}

// White's tiles are in capitals, a stack has its height beside it, and the rim is dotted.
fn drawing(cluster: Cluster) -> Text {
  var symbols = List<(Hex, Text)>()
  cluster.each_on_rim(hex => symbols.push((hex, ".")))
  cluster.each_top((hex, tile) => symbols.push((hex, symbol_for(tile, cluster.height(hex)))))
  symbols.sort_by(((hex, _)) => (hex.r, hex.q))

  left = symbols.map(((hex, _)) => column_of(hex)).min() else return ""
  var text = "\n"
  for row in symbols.chunks_by(((hex, _)) => hex.r) {
    var line = ""
    for (hex, symbol) in row { line = line.pad_end(4 + column_of(hex) - left) + symbol }
    text.add("{line}\n")
  }

  text + "\n    key {cluster.key().hex(16)}\n"
}

fn column_of(hex: Hex) -> Int { 4 * hex.q + 2 * hex.r }

fn symbol_for(tile: Tile, height: Size) -> Text {
  capital = Bug.all[tile.piece].letter
  letter: Text = if tile.owner == 0 { capital } else { capital.lower_ascii() }
  if height > 1 { "{letter}{height}" } else { letter }
}
