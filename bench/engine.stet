// Times what a game engine asks of the package: a search two turns deep from each of 500 positions
// of Hive, and then random playouts from each. The checksum covers every answer, in order.
import boardless { Cluster, Direction, Hex, Moves, Tile }
import random { Rng }
import ../demo/hive { Bug, base_bugs }

const position_count = 500
const playouts_each = 10
const longest_playout = 200

data Position { cluster: Cluster, in_hand: [[u8; 5]; 2], queens: [Hex?; 2], turn: Int }

// What a player may do. Each bug can go on each opening.
data Options { moves: Moves = Moves.new(), openings: List<Hex> = [], bugs: List<Bug> = [] }

data Tally { positions: Int = 0, moves: Int = 0, checksum: u64 = 0 }

fn Tally.add(edit self, value: u64) { @checksum = @checksum.rotate_left(5) +% value }

fn digest(hex: Hex) -> u64 { u64.wrap(hex.q) +% (u64.wrap(hex.r) <<% 8) }

fn Position.new(cluster: Cluster) -> Position {
  var hand = [u8(0); 5]
  for bug in base_bugs { hand[Int(bug)] = u8(bug.supply) }
  Position { cluster, in_hand: [hand, hand], queens: [none, none], turn: 0 }
}

fn Position.player(self) -> u16 { u16(@turn & 1) }

fn Position.is_over(self) -> Bool {
  @queens.any(queen => {
    queen is some(hex) and Direction.all.all(way => @cluster.height(hex.neighbor(way)) > 0)
  })
}

// This is the work that's done at every position.
fn Position.look(self, edit options: Options, edit tally: Tally) {
  player = @player()
  opponent = 1 - player
  tally.positions += 1
  tally.add(@cluster.key())

  options.openings.clear()
  if @turn == 0 { options.openings.push(Hex(0, 0)) }
  @cluster.each_on_rim(hex => {
    is_contested = Direction.all.any(way => @cluster.top(hex.neighbor(way))?.owner == opponent)
    if not is_contested or @turn == 1 { options.openings.push(hex) }
  })

  tally.add(u64(options.openings.size))
  options.bugs.clear()
  is_queen_due = @turn >= 6 and @queens[player] is none
  for bug in base_bugs {
    if @in_hand[player][Int(bug)] > 0 and (bug == :queen or not is_queen_due) {
      options.bugs.push(bug)
    }
  }

  @cluster.generate(player, edit options.moves)
  tally.moves += options.moves.size()
  var sum: u64 = 0
  for index in 0..options.moves.size() {
    move = options.moves.at(index)
    sum = sum.rotate_left(1) +% (digest(move.from) <<% 16) +% digest(move.to)
  }

  tally.add(sum)
}

// There's a list of options for each turn that's left, and one for the last position.
fn Position.search(edit self, edit stack: [Options], edit tally: Tally) {
  @look(edit stack[0], edit tally)
  if stack.size == 1 { return }

  player = @player()
  @turn += 1
  for index in 0..stack[0].moves.size() {
    played = @cluster.play(stack[0].moves.at(index))

    // allow(may-not-terminate): each call has one list fewer, and the last returns at once.
    @search(edit stack[1..], edit tally)
    @cluster.undo(played)
  }

  for index in 0..stack[0].openings.size {
    hex = stack[0].openings[index]
    for choice in 0..stack[0].bugs.size {
      piece = Int(stack[0].bugs[choice])
      @cluster.place(hex, Tile { piece: u16(piece), owner: player })
      @in_hand[player][piece] -= 1
      @search(edit stack[1..], edit tally)
      @in_hand[player][piece] += 1
      @cluster.remove(hex)
    }
  }

  @turn -= 1
}

// Plays at random until the game ends or reaches this turn.
fn Position.play_on(
  edit self,
  last_turn: Int,
  edit options: Options,
  edit rng: Rng,
  edit tally: Tally,
) {
  loop {
    @look(edit options, edit tally)
    if @turn == last_turn or @is_over() { return }

    player = @player()
    move_count = if @queens[player] is none { 0 } else { options.moves.size() }
    count = move_count + options.openings.size * options.bugs.size
    @turn += 1
    if count == 0 { continue }

    choice = rng.below(count)
    if choice < move_count {
      move = options.moves.at(choice)
      for hex in options.moves.path(choice) { tally.add(digest(hex)) }
      if @cluster.top(move.from)?.piece == u16(Int(Bug.queen)) { @queens[player] = move.to }
      @cluster.play(move)
    } else {
      hex = options.openings[(choice - move_count) / options.bugs.size]
      bug = options.bugs[(choice - move_count) % options.bugs.size]
      @cluster.place(hex, Tile { piece: u16(Int(bug)), owner: player })
      @in_hand[player][Int(bug)] -= 1
      if bug == :queen { @queens[player] = hex }
    }
  }
}

fn starting_positions(edit rng: Rng) -> List<Position> {
  empty = hive.Game.new().cluster
  var positions = List<Position>(), options = Options {}, tally = Tally {}
  positions.reserve_exact(position_count)
  while positions.size < position_count {
    var position = Position(empty)
    position.play_on(rng.between(8, 80), edit options, edit rng, edit tally)
    if not position.is_over() { positions.push(position) }
  }

  positions
}

fn report(name: Str, tally: Tally) {
  Console.print(
    "{name}: {tally.positions} positions, {tally.moves} moves, checksum {tally.checksum.hex(16)}"
  )
}

// The times go to the log, so that the output is the same in every run.
fn main() {
  var rng = random.new(1), stack = List.filled(3, Options {})
  var positions = starting_positions(edit rng)

  var searched = Tally {}
  search_start = Clock.monotonic()
  for edit position in positions { position.search(edit stack, edit searched) }
  Log.line("the search took {Clock.monotonic() - search_start}")
  report("search", searched)

  var played = Tally {}
  playout_start = Clock.monotonic()
  for position in positions {
    for _ in 0..playouts_each {
      var playout = copy position
      playout.play_on(position.turn + longest_playout, edit stack[0], edit rng, edit played)
    }
  }

  Log.line("the playouts took {Clock.monotonic() - playout_start}")
  report("playouts", played)
}
