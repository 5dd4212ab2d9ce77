import system { FakeEnv, FakeLog, FakeStdout }

fn run_with(arguments: List<Text>) -> (u8, Text) {
  var stdout = FakeStdout.new()
  code = with Console = edit stdout, Log = FakeLog.new(), Env = FakeEnv { arguments } { main() }
  (code, stdout.out.utf8_lossy())
}

test "the demo plays until a queen is surrounded" {
  (code, output) = run_with([])
  expect code == 0
  expect output.starts_with("1. White ") and output.contains(" > ") and output.ends_with(" wins.\n")
}

test "with the expansions, the demo says who carries whom" {
  (code, output) = run_with(["7", "--expansions"])
  expect code == 0
  expect output.contains(" pillbug carries ") and output.contains(" mosquito carries ")
  expect output.contains(" mosquito moves ") and output.ends_with(" wins.\n")
}

test "a game is drawn at the last turn, or if both queens are surrounded" {
  (seed, last_turn, ending) = each(
    ("2", 200, "Nobody has won, so it's a draw."),
    ("10", 37, "Both queens are surrounded, so it's a draw."),
  )

  (code, output) = run_with([seed])
  expect code == 0
  expect output.contains("\n{last_turn}. ") and not output.contains("\n{last_turn + 1}. ")
  expect output.ends_with("\n{ending}\n")
}

test "a seed has to be a number" { expect run_with(["ant"]) == (2, "") }

test "there can't be two seeds" { expect run_with(["2", "10"]) == (2, "") }

test "a drawing shows owners, stacks and the rim" {
  var cluster = Game.new().cluster
  cluster.place(Hex(0, 0), Tile { piece: 0, owner: 0 })
  cluster.place(Hex(1, 0), Tile { piece: 4, owner: 0 })
  cluster.place(Hex(1, 0), Tile { piece: 2, owner: 1 })
  expect drawing(cluster).lines()[1..4]
    == ["      .   .   .", "    .   Q   b2  .", "      .   .   ."]
}
