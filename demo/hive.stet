// The rules of Hive, as an example of what a game adds to the package: its pieces, whose turn it
// is, where new tiles may go, and who wins.
import boardless { Cluster, Direction, Gait, Hex, Move, Moves, Piece, Played, Tile }

pub table Bug | letter: Str | supply: Int {
  queen       | "Q"         | 1
  spider      | "S"         | 2
  beetle      | "B"         | 2
  grasshopper | "G"         | 3
  ant         | "A"         | 3
  pillbug     | "P"         | 1
  ladybug     | "L"         | 1
  mosquito    | "M"         | 1
}

// The other three are the expansions.
pub const base_bugs = [Bug.queen, :spider, :beetle, :grasshopper, :ant]

pub fn piece_for(bug: Bug) -> Piece {
  match bug {
    :queen => [:creep(1)]
    :spider => [:route([:slide, :slide, :slide])]
    :beetle => [:climb]
    :grasshopper => [:hop]
    :ant => [:roam]
    :pillbug => [:creep(1), :carry]
    :ladybug => [:route([:onto, :onto, :down])]
    :mosquito => []  // Its gaits depend on where it is.
  }
}

pub type Action = place(Bug, Hex) | move(Move) | pass

type Done = placed(Bug, Hex) | moved(Played, Hex) | passed

// Player 0 is White, and goes first.
pub type Game {
  pub readonly cluster: Cluster,
  bugs: List<Bug>,
  in_hand: [[Int; 8]; 2],
  history: List<Done> = [],
}

pub fn Game.new(has_expansions: Bool = false) -> Game {
  bugs = Bug.all.filter(bug => has_expansions or base_bugs.has(bug))
  var hand = [0; 8]
  for bug in bugs { hand[Int(bug)] = bug.supply }
  Game { cluster: Cluster.new(bugs.map(piece_for)), bugs, in_hand: [hand, hand] }
}

pub fn Game.player(self) -> u16 { u16(@history.size % 2) }

// Returns how many of the hexes around a player's queen are occupied. Six loses the game.
pub fn Game.pressure_on(self, player: u16) -> Int {
  queen = Tile { piece: u16(Int(Bug.queen)), owner: player }
  var pressure = 0
  @cluster.each_top((hex, top) => {
    if top == queen or (@cluster.height(hex) > 1 and @cluster.tiles_at(hex).has(queen)) {
      pressure = Direction.all.count(direction => @cluster.height(hex.neighbor(direction)) > 0)
    }
  })

  pressure
}

pub fn Game.is_over(self) -> Bool { @pressure_on(0) == 6 or @pressure_on(1) == 6 }

// Returns what the player may do. `moves` is just room to work in.
pub fn Game.actions(self, edit moves: Moves) -> List<Action> {
  var actions = List<Action>()
  if @is_over() { return actions }

  bugs = @bugs.filter(bug => @may_place(bug))
  if not bugs.is_empty() {
    for hex in @openings() {
      for bug in bugs { actions.push(:place(bug, hex)) }
    }
  }

  if not @holds(:queen) { @add_moves(edit moves, edit actions) }
  if actions.is_empty() { actions.push(:pass) }
  actions
}

// Adds each of the player's moves and carries once.
pub fn Game.add_moves(self, edit moves: Moves, edit actions: List<Action>) {
  @cluster.generate(@player(), edit moves, @resting())
  for index in 0..moves.size() { actions.push(:move(moves.at(index))) }

  // The mosquito's list is a second one. Its carries may be in the first, and so may its own moves,
  // if the pillbug can carry it.
  mosquito = @find_mosquito() else return
  is_carried = actions.any(action => action is :move(move) and move.from == mosquito)
  @cluster.generate_as(mosquito, @mimicked_gaits(mosquito), edit moves, @resting())
  for index in 0..moves.size() {
    action = Action.move(moves.at(index))
    may_repeat = is_carried or moves.carrier(index) is not none
    if not (may_repeat and actions.has(action)) { actions.push(action) }
  }
}

// Returns the path of one of the player's moves, and its carrier if it needs one.
pub fn Game.way_of(self, move: Move) -> (List<Hex>, Hex?) {
  var lists: List<Moves> = [Moves.new(), Moves.new()]
  @cluster.generate(@player(), edit lists[0], @resting())
  if @find_mosquito() is some(hex) {
    @cluster.generate_as(hex, @mimicked_gaits(hex), edit lists[1], @resting())
  }

  ways = lists.filter_map(
    moves => moves.list().find(move).map(index => (moves.path(index), moves.carrier(index)))
  )
  ways.min_by(((_, carrier)) => carrier is not none) else panic("the move isn't the player's")
}

pub fn Game.act(edit self, action: Action) {
  player = @player()
  match action {
    :place(bug, hex) => {
      @cluster.place(hex, Tile { piece: u16(Int(bug)), owner: player })
      @in_hand[player][Int(bug)] -= 1
      @history.push(:placed(bug, hex))
    }
    :move(move) => @history.push(:moved(@cluster.play(move), move.to))
    :pass => @history.push(:passed)
  }
}

pub fn Game.take_back(edit self) {
  match @history.pop() else panic("nobody has moved") {
    :placed(bug, hex) => @in_hand[@cluster.remove(hex).owner][Int(bug)] += 1
    :moved(played, _) => @cluster.undo(played)
    :passed => {}
  }
}

// Counts the ways to play this many turns, which is how Hive programs are compared ("perft").
pub fn Game.count_lines(edit self, depth: Int, edit moves: Moves) -> Int {
  require depth >= 1

  actions = @actions(edit moves)
  if depth == 1 { return actions.size }

  var total = 0
  for action in actions {
    @act(action)

    // allow(may-not-terminate): the depth falls by one in each call, and stops at 1.
    total += @count_lines(depth - 1, edit moves)
    @take_back()
  }

  total
}

// The tile that was moved or carried in the last turn sits this one out.
fn Game.resting(self) -> Hex? {
  if @history.last() is some(:moved(_, hex)) { hex } else { none }
}

// Returns where the player's mosquito is, if it's on top.
fn Game.find_mosquito(self) -> Hex? {
  if not @bugs.has(:mosquito) or @holds(:mosquito) { return none }

  mosquito = Tile { piece: u16(Int(Bug.mosquito)), owner: @player() }
  var found: Hex? = none
  @cluster.each_top((hex, top) => if top == mosquito { found = hex })
  found
}

// A mosquito has no gaits of its own, so it gains none from another.
fn Game.mimicked_gaits(self, hex: Hex) -> List<Gait> {
  if @cluster.height(hex) > 1 { return [:climb] }

  var gaits = List<Gait>()
  for way in Direction.all {
    top = @cluster.top(hex.neighbor(way)) else continue
    for gait in take piece_for(Bug.all[top.piece]) { gaits.push_unique(gait) }
  }

  gaits
}

fn Game.holds(self, bug: Bug) -> Bool { @in_hand[@player()][Int(bug)] > 0 }

// The queen can't be a player's first tile, and has to be down by the fourth.
fn Game.may_place(self, bug: Bug) -> Bool {
  turn = @history.size / 2 + 1
  @holds(bug) and if bug == :queen { turn > 1 } else { turn < 4 or not @holds(:queen) }
}

// After each player's first tile, a new one mustn't touch the opponent's.
fn Game.openings(self) -> List<Hex> {
  if @history.is_empty() { return [Hex(0, 0)] }

  opponent = 1 - @player()
  var hexes = List<Hex>()
  @cluster.each_on_rim(hex => {
    is_contested = Direction.all.any(way => @cluster.top(hex.neighbor(way))?.owner == opponent)
    if @history.size == 1 or not is_contested { hexes.push(hex) }
  })

  hexes
}
