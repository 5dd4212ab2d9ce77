// Builds positions for the tests, in a Cluster and a Model at once.
import boardless { Cluster, Gait, Hex, Move, Moves, Piece, Played, Tile }
import random { Rng }
import ./model { Listed, Model }

// Most of the tests' tiles use these. The last one can't move.
pub const usual_pieces: List<Piece> = [
  [:creep(1)],
  [:roam],
  [:creep(3)],
  [:creep(2), :roam],
  [:hop],
  [:hop, :roam],
  [:climb],
  [:route([:slide, :slide, :slide])],
  [:route([:onto, :onto, :down])],
  [:creep(1), :hop, :route([:onto, :down, :slide]), :climb, :roam],
  [],
]

// These can stand in for the pieces above, and most of them carry.
pub const carrying_pieces: List<Piece> = [
  [:carry],
  [:roam],
  [:creep(1), :carry],
  [:carry, :roam],
  [:hop, :carry],
  [:carry, :carry],
  [:climb, :carry],
  [:route([:slide, :slide, :slide])],
  [:route([:onto, :down]), :carry],
  [:creep(2), :carry, :hop, :climb],
  [],
]

// Piece 1 roams in both lists.
pub const roamer = Tile { piece: 1, owner: 0 }

// A small board can't hold this owner, so one of its tiles puts a cluster on the large board.
pub const large_board_owner: u16 = 100

pub data Position { cluster: Cluster = Cluster.new(usual_pieces), model: Model = Model {} }

pub fn Position.place(edit self, hex: Hex, tile: Tile) {
  @cluster.place(hex, tile)
  @model.put(hex, tile)
}

pub fn Position.play(edit self, move: Move) -> ignorable Played {
  @model.put(move.to, @model.lift(move.from))
  @cluster.play(move)
}

// A move that has been played, and the tiles as they were before it.
pub data Turn { played: Played, before: Model }

// Plays the move that's chosen for each turn, if there is one, and checks each position on the way.
pub fn Position.play_game(
  edit self,
  turn_count: Size,
  choose: fn(Position, Size) -> Move?,
) -> List<Turn> {
  var history = List<Turn>()
  @expect_same_tiles()
  for turn in 0..turn_count {
    move = choose(self, turn) else continue
    before = copy @model
    history.push(Turn { played: @play(move), before })
    expect @model.is_connected()
    @expect_same_tiles()
  }

  history
}

// Undoes a game, and checks that each of its positions comes back.
pub fn Position.take_back(edit self, history: [Turn]) {
  for turn in reverse history {
    @cluster.undo(turn.played)
    @model = turn.before
    @expect_same_tiles()
  }
}

pub fn random_tile(edit rng: Rng) -> Tile {
  Tile { piece: u16(rng.below(usual_pieces.size)), owner: u16(rng.below(2)) }
}

// Grows a cluster by a random walk, which leaves arms, holes and stacks.
pub fn random_position(
  edit rng: Rng,
  tile_count: Size,
  pieces: List<Piece> = usual_pieces,
) -> Position {
  var position = Position { cluster: Cluster.new(pieces) }
  var hex = Hex(rng.between(-999, 999), rng.between(-999, 999))
  while position.cluster.tile_count < tile_count {
    if not position.model.stacks.has(hex) or rng.chance(0.4) {
      position.place(hex, random_tile(edit rng))
    }

    hex = model.neighbors(hex)[rng.below(6)]
  }

  position
}

// Builds a cluster by one call of `place` for each tile.
pub fn placed_singly(pieces: List<Piece>, tiles: [(Hex, Tile)]) -> Cluster {
  var cluster = Cluster.new(pieces)
  for (hex, tile) in tiles { cluster.place(hex, tile) }
  cluster
}

// Builds a cluster by one call of `place_all`.
pub fn loaded(pieces: List<Piece>, tiles: [(Hex, Tile)]) -> Cluster {
  var cluster = Cluster.new(pieces)
  cluster.place_all(tiles)
  cluster
}

// Builds a model's tiles in a new cluster, shifted by an offset, and starting from a random hex.
pub fn rebuilt(original: Model, offset: Hex, edit rng: Rng) -> Cluster {
  var cluster = Cluster.new(usual_pieces)
  var pending = rng.sample(original.hexes(), 1)
  var seen = Set.of(pending)
  while pending.pop() is some(hex) {
    for tile in original.tiles_at(hex) {
      cluster.place(Hex(hex.q + offset.q, hex.r + offset.r), tile)
    }

    for near in model.neighbors(hex) {
      if original.stacks.has(near) and seen.add(near) { pending.push(near) }
    }
  }

  cluster
}

pub fn Position.expect_same_tiles(self) {
  var hexes = List<Hex>(), rim = List<Hex>()
  @cluster.each_top((hex, tile) => {
    hexes.push(hex)
    expect @model.tiles_at(hex).last() == tile
  })

  @cluster.each_on_rim(hex => rim.push(hex))
  expect hexes == @model.hexes()
  expect rim == @model.rim()
  expect @cluster.tiles() == @model.tiles()
  expect @cluster.key() == @model.key()
  expect @cluster.tile_count == @model.stacks.values().sum(tiles => tiles.size)
  for hex in hexes + rim {
    tiles = @model.tiles_at(hex)
    expect @cluster.tiles_at(hex) == tiles
    expect @cluster.height(hex) == tiles.size
    expect @cluster.top(hex) == tiles.last()
  }
}

// Returns all that a caller can read from a list.
pub fn listed_in(moves: Moves) -> List<Listed> {
  List.filled_by(moves.size(), index => {
    listed = Listed { path: moves.path(index), carrier: moves.carrier(index) }
    expect (moves.at(index).from, moves.at(index).to) == listed.ends()
    listed
  })
}

// Returns an owner's moves and carries.
pub fn side_list(cluster: Cluster, owner: u16, resting: Hex? = none) -> List<Listed> {
  var moves = Moves.new()
  cluster.generate(owner, edit moves, resting)
  listed_in(moves)
}

// Moves are equal only if they're for the same position in the same place.
pub fn expect_same_list(moves: Moves, expected: Moves) {
  expect moves.list() == expected.list()
  expect listed_in(moves) == listed_in(expected)
}

pub fn expect_same_position(cluster: Cluster, original: Cluster) {
  expect cluster.tiles() == original.tiles()
  expect cluster.key() == original.key()
  var moves = Moves.new(), expected = Moves.new()
  for owner in [u16(0), 1, large_board_owner, 65_535] {
    cluster.generate(owner, edit moves)
    original.generate(owner, edit expected)
    expect_same_list(moves, expected)
  }
}

// Compares all of an owner's moves with the model's, and leaves them in the list.
pub fn Position.expect_same_moves(
  self,
  pieces: [Piece],
  owner: u16,
  edit moves: Moves,
  resting: Hex? = none,
) {
  expected = @model.side_list(pieces, owner, resting)
  @cluster.generate(owner, edit moves, resting)
  expect listed_in(moves) == expected
  expect moves.list().map(move => (move.from, move.to)) == expected.map(move => move.ends())
}

// Compares one hex's moves with the model's. A path has to suit the first gait that gets there.
pub fn Position.expect_moves(self, from: Hex, gaits: [Gait], moves: Moves) {
  expect listed_in(moves) == @model.list([(from, gaits)])
  if @model.height(from) == 0 or @model.is_pinned(from) {
    expect moves.size() == 0
    return
  }

  rest = @model.without_top(from)
  var gait_to = Map<Hex, Gait>()
  for gait in gaits {
    for hex in model.destinations(rest, from, gait) { _ = gait_to.get_or_insert(hex, gait) }
  }

  expect model.in_order(moves.list().map(move => move.to)) == model.in_order(gait_to.keys())
  for index, move in moves.list() {
    path = moves.path(index)
    expect move.from == from and path.first() == from and path.last() == move.to
    expect gait_to.get(move.to) is some(gait) and model.allows_path(rest, gait, path)
  }
}

// Reads a drawing, in which a digit is a stack's height and a period is an empty hex. Each row is
// half a hex to the right of the one above, and the first symbol is at (0, 0).
pub fn drawn(drawing: Str) -> Cluster {
  var wanted = Model {}
  for r, line in drawing.lines() {
    for q, symbol in line.words().list() {
      height = if symbol == "." { 0 } else { symbol.to_int() else panic("{symbol} isn't a height") }
      for _ in 0..height { wanted.put(Hex(q, r), Tile { piece: 0, owner: 0 }) }
    }
  }

  var rng = random.new(0)
  rebuilt(wanted, Hex(0, 0), edit rng)
}

// Returns where a tile can go with one gait, in order.
pub fn reach(cluster: Cluster, from: Hex, gait: Gait) -> List<Hex> {
  var moves = Moves.new()
  cluster.generate_as(from, [gait], edit moves)
  model.in_order(moves.list().map(move => move.to))
}
