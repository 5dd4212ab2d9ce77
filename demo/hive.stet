// The rules of Hive, as an example of what a game adds to the package: its pieces, whose turn it
// is, where new tiles may go, and who wins.
import boardless { Cluster, Direction, Hex, Move, Moves, Piece, Played, Tile }

pub table Bug | letter: Str | supply: Int {
  queen       | "Q"         | 1
  spider      | "S"         | 2
  beetle      | "B"         | 2
  grasshopper | "G"         | 3
  ant         | "A"         | 3
}

pub fn piece_for(bug: Bug) -> Piece {
  match bug {
    :queen => [:creep(1)]
    :spider => [:route([:slide, :slide, :slide])]
    :beetle => [:climb]
    :grasshopper => [:hop]
    :ant => [:roam]
  }
}

pub type Action = place(Bug, Hex) | move(Move) | pass

type Done = placed(Bug, Hex) | moved(Played) | passed

// Player 0 is White, and goes first.
pub type Game { pub readonly cluster: Cluster, in_hand: [[Int; 5]; 2], history: List<Done> = [] }

pub fn Game.new() -> Game {
  var hand = [0; 5]
  for bug in Bug.all { hand[Int(bug)] = bug.supply }
  Game { cluster: Cluster.new(Bug.all.map(piece_for)), in_hand: [hand, hand] }
}

pub fn Game.player(self) -> u16 { u16(@history.size % 2) }

// Returns how many of the hexes around a player's queen are occupied. Six loses the game.
pub fn Game.pressure_on(self, player: u16) -> Int {
  queen = Tile { piece: u16(Int(Bug.queen)), owner: player }
  var pressure = 0
  @cluster.each_top((hex, top) => {
    if top == queen or (@cluster.height(hex) > 1 and @cluster.tiles_at(hex).has(queen)) {
      pressure = Direction.all.count(direction => @cluster.height(hex.neighbor(direction)) > 0)
    }
  })

  pressure
}

pub fn Game.is_over(self) -> Bool { @pressure_on(0) == 6 or @pressure_on(1) == 6 }

// Returns what the player may do. The tiles' moves, with their paths, are also left in `moves`.
pub fn Game.actions(self, edit moves: Moves) -> List<Action> {
  var actions = List<Action>()
  if @is_over() { return actions }

  bugs = Bug.all.filter(bug => @may_place(bug))
  if not bugs.is_empty() {
    for hex in @openings() {
      for bug in bugs { actions.push(:place(bug, hex)) }
    }
  }

  if not @holds(:queen) {
    @cluster.generate(@player(), edit moves)
    for index in 0..moves.size() { actions.push(:move(moves.at(index))) }
  }

  if actions.is_empty() { actions.push(:pass) }
  actions
}

pub fn Game.act(edit self, action: Action) {
  player = @player()
  match action {
    :place(bug, hex) => {
      @cluster.place(hex, Tile { piece: u16(Int(bug)), owner: player })
      @in_hand[player][Int(bug)] -= 1
      @history.push(:placed(bug, hex))
    }
    :move(move) => @history.push(:moved(@cluster.play(move)))
    :pass => @history.push(:passed)
  }
}

pub fn Game.take_back(edit self) {
  match @history.pop() else panic("nobody has moved") {
    :placed(bug, hex) => @in_hand[@cluster.remove(hex).owner][Int(bug)] += 1
    :moved(played) => @cluster.undo(played)
    :passed => {}
  }
}

// Counts the ways to play this many turns, which is how Hive programs are compared ("perft").
pub fn Game.count_lines(edit self, depth: Int, edit moves: Moves) -> Int {
  require depth >= 1

  actions = @actions(edit moves)
  if depth == 1 { return actions.size }

  var total = 0
  for action in actions {
    @act(action)

    // allow(may-not-terminate): the depth falls by one in each call, and stops at 1.
    total += @count_lines(depth - 1, edit moves)
    @take_back()
  }

  total
}

fn Game.holds(self, bug: Bug) -> Bool { @in_hand[@player()][Int(bug)] > 0 }

// The queen can't be a player's first tile, and has to be down by the fourth.
fn Game.may_place(self, bug: Bug) -> Bool {
  turn = @history.size / 2 + 1
  @holds(bug) and if bug == :queen { turn > 1 } else { turn < 4 or not @holds(:queen) }
}

// After each player's first tile, a new one mustn't touch the opponent's.
fn Game.openings(self) -> List<Hex> {
  if @history.is_empty() { return [Hex(0, 0)] }

  opponent = 1 - @player()
  var hexes = List<Hex>()
  @cluster.each_on_rim(hex => {
    is_contested = Direction.all.any(way => @cluster.top(hex.neighbor(way))?.owner == opponent)
    if @history.size == 1 or not is_contested { hexes.push(hex) }
  })

  hexes
}
