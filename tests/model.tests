// The rules in their plainest form, with no window and no bits. This takes only types from the
// package, and calls none of its code.
import boardless { Gait, Hex, Piece, Refusal, Step, Tile }

pub data Model { stacks: Map<Hex, List<Tile>> = Map() }

const offsets = [(1, 0), (0, 1), (-1, 1), (-1, 0), (0, -1), (1, -1)]

pub fn neighbors(hex: Hex) -> List<Hex> {
  offsets.map(((q, r)) => Hex { q: hex.q + q, r: hex.r + r })
}

pub fn in_order(hexes: [Hex]) -> List<Hex> { hexes.sorted_by(hex => (hex.r, hex.q)) }

pub fn Model.hexes(self) -> List<Hex> { in_order(@stacks.keys()) }

pub fn Model.tiles_at(self, hex: Hex) -> List<Tile> { @stacks.get(hex) else [] }

pub fn Model.tiles(self) -> List<(Hex, Tile)> {
  @hexes().flat_map(hex => @tiles_at(hex).map(tile => (hex, tile)))
}

pub fn Model.rim(self) -> List<Hex> {
  in_order(Set.of(@stacks.keys().flat_map(neighbors).filter(hex => not @stacks.has(hex))).keys())
}

pub fn Model.put(edit self, hex: Hex, tile: Tile) { @stacks.get_or_insert(hex, []).push(tile) }

pub fn Model.can_place(self, hex: Hex) -> Bool {
  @stacks.is_empty() or @stacks.has(hex) or neighbors(hex).any(near => @stacks.has(near))
}

pub fn Model.with_all(self, tiles: [(Hex, Tile)]) -> Model {
  var after = copy self
  for (hex, tile) in tiles { after.put(hex, tile) }
  after
}

// Returns why a list can't be placed, in a game with this many pieces.
pub fn Model.refusal_of(self, tiles: [(Hex, Tile)], piece_count: Size) -> Refusal? {
  if tiles.is_empty() { return none }
  if tiles.any(((_, tile)) => tile.piece >= piece_count) { return :unknown_piece }
  if @stacks.is_empty() and tiles.all(((hex, _)) => max(hex.q.abs(), hex.r.abs()) > 2.pow(62)) {
    return :too_far
  }

  if @with_all(tiles).is_connected() { none } else { :detached }
}

pub fn Model.lift(edit self, hex: Hex) -> Tile {
  var tiles = @stacks.swap_remove(hex) else panic("{hex} is empty")
  top = tiles.pop() else panic("{hex} has an empty stack")
  if not tiles.is_empty() { @stacks[hex] = tiles }
  top
}

pub fn Model.without_top(self, hex: Hex) -> Model {
  var rest = copy self
  _ = rest.lift(hex)
  rest
}

pub fn Model.is_connected(self) -> Bool {
  var pending = copy @stacks.keys().first_items(1), reached = Set.of(pending)
  while pending.pop() is some(hex) {
    for near in neighbors(hex) {
      if @stacks.has(near) and reached.add(near) { pending.push(near) }
    }
  }

  reached.size == @stacks.size
}

pub fn Model.is_pinned(self, hex: Hex) -> Bool {
  @stacks.has(hex) and not @without_top(hex).is_connected()
}

pub fn Model.height(self, hex: Hex) -> Int { @tiles_at(hex).size }

// Returns the two hexes that touch both ends of a step.
pub fn flanks(from: Hex, to: Hex) -> List<Hex> {
  neighbors(from).filter(hex => neighbors(to).has(hex))
}

// In the functions from here on, `rest` is the position without the tile that's moving.
fn can_slide(rest: Model, from: Hex, to: Hex) -> Bool {
  neighbors(from).has(to)
    and rest.height(from) == 0
    and rest.height(to) == 0
    and flanks(from, to).count(hex => rest.height(hex) > 0) == 1
}

// Returns the fewest slides that it takes to get to each hex.
fn slide_counts(rest: Model, from: Hex) -> Map<Hex, Int> {
  var counts = Map.of_pairs([(from, 0)]), pending = Deque<(Hex, Int)>()
  pending.push_back((from, 0))
  while pending.pop_front() is some((hex, count)) {
    for near in neighbors(hex) {
      if counts.has(near) or not can_slide(rest, hex, near) { continue }
      counts[near] = count + 1
      pending.push_back((near, count + 1))
    }
  }

  counts
}

fn hops(rest: Model, from: Hex) -> List<List<Hex>> {
  if rest.height(from) > 0 { return [] }
  lines = List.filled_by(6, side => {
    var line: List<Hex> = [from, neighbors(from)[side]]
    while rest.height(line[line.size - 1]) > 0 { line.push(neighbors(line[line.size - 1])[side]) }
    line
  })

  lines.filter(line => line.size > 2)
}

fn can_step(rest: Model, from: Hex, to: Hex, step: Step) -> Bool {
  // The tile travels just above the taller of the two stacks.
  travel_height = max(rest.height(from), rest.height(to)) + 1
  if flanks(from, to).all(hex => rest.height(hex) >= travel_height) { return false }
  match step {
    :slide => can_slide(rest, from, to)
    :onto => rest.height(to) > 0
    :down => rest.height(from) > 0 and rest.height(to) == 0
  }
}

// Returns every way to carry on from a path by these steps.
fn routes(rest: Model, path: List<Hex>, steps: [Step]) -> List<List<Hex>> {
  step = steps.first() else return [path]
  from = path[path.size - 1]
  neighbors(from)
    .filter(to => not path.has(to) and can_step(rest, from, to, step))
    .flat_map(to => routes(rest, path + [to], steps[1..]))
}

fn climbs(rest: Model, from: Hex) -> List<List<Hex>> {
  Step.all.flat_map(step => routes(rest, [from], [step]))
}

pub fn destinations(rest: Model, from: Hex, gait: Gait) -> List<Hex> {
  match gait {
    :creep(limit) => slide_counts(rest, from)
      .filter_map((hex, count) => if 1 <= count <= limit { hex } else { none })
    :roam => slide_counts(rest, from).keys().filter(hex => hex != from)
    :hop => hops(rest, from).map(path => path[path.size - 1])
    :climb => climbs(rest, from).map(path => path[1])
    :route(steps) =>
      routes(rest, [from], steps).map(path => path[steps.size]).filter(hex => hex != from)
    :carry => []
  }
}

pub fn steps_of(path: [Hex]) -> List<(Hex, Hex)> {
  List.filled_by(path.size - 1, index => (path[index], path[index + 1]))
}

// Says whether a gait may take this path to one of its destinations.
pub fn allows_path(rest: Model, gait: Gait, path: [Hex]) -> Bool {
  match gait {
    :creep(_) | :roam => steps_of(path).all(((from, to)) => can_slide(rest, from, to))
      and slide_counts(rest, path[0]).get(path[path.size - 1]) == path.size - 1
    :hop => hops(rest, path[0]).any(line => line == path)
    :climb => climbs(rest, path[0]).any(way => way == path)
    :route(steps) => routes(rest, [path[0]], steps).any(way => way == path)
    :carry => false
  }
}

// Returns a shortest path to each hex within this many slides, in the order that a breadth-first
// search finds them.
fn creeps(rest: Model, from: Hex, limit: Int) -> List<List<Hex>> {
  var paths: List<List<Hex>> = [[from]], reached = Set.of([from]), next = 0
  while next < paths.size and paths[next].size <= limit {
    path = copy paths[next]
    for near in neighbors(path[path.size - 1]) {
      if can_slide(rest, path[path.size - 1], near) and reached.add(near) {
        paths.push(path + [near])
      }
    }

    next += 1
  }

  copy paths[1..]
}

// Returns the path of each of a tile's moves, in the order that the package has always listed them.
pub fn Model.paths_from(self, from: Hex, gaits: [Gait]) -> List<List<Hex>> {
  if @height(from) == 0 or @is_pinned(from) { return [] }

  rest = @without_top(from)
  paths = gaits.flat_map(gait => match gait {
    :creep(limit) => creeps(rest, from, limit)
    :roam => creeps(rest, from, Int.max_value())
    :hop => hops(rest, from)
    :climb => climbs(rest, from).sorted_by(path => neighbors(from).find(path[1]) else 0)
    :route(steps) => routes(rest, [from], steps)
    :carry => []
  })

  var reached = Set.of([from])
  paths.filter(path => reached.add(path[path.size - 1]))
}

// A move as a list gives it.
pub data Listed { path: List<Hex>, carrier: Hex? = none }

pub fn Listed.ends(self) -> (Hex, Hex) { (@path[0], @path[@path.size - 1]) }

fn Model.carries_by(self, carrier: Hex, resting: Hex?) -> List<Listed> {
  var carries = List<Listed>()
  if @height(carrier) != 1 { return carries }
  for from in neighbors(carrier) {
    if @height(from) != 1 or from == resting or @is_pinned(from) { continue }
    rest = @without_top(from)
    for to in in_order(neighbors(carrier)) {
      if to != from
          and can_step(rest, from, carrier, :onto)
          and can_step(rest, carrier, to, :down) {
        carries.push(Listed { path: [from, carrier, to], carrier })
      }
    }
  }

  carries
}

// Returns the list for some top tiles, each with its gaits. They're in order of r and then q.
pub fn Model.list(self, movers: [(Hex, Piece)], resting: Hex? = none) -> List<Listed> {
  var own = List<Listed>(), carried = List<Listed>()
  for (hex, gaits) in movers {
    if hex == resting or gaits.is_empty() { continue }
    own += @paths_from(hex, gaits).map(path => Listed { path })
    if gaits.has(:carry) { carried += @carries_by(hex, resting) }
  }

  var seen = Set<(Hex, Hex)>()
  (own + carried)
    .filter(move => seen.add(move.ends()))
    .sorted_by(move => (move.path[0].r, move.path[0].q))
}

pub fn Model.side_list(self, pieces: [Piece], owner: u16, resting: Hex?) -> List<Listed> {
  var movers = List<(Hex, Piece)>()
  for hex in @hexes() {
    top = @tiles_at(hex).last() else panic("{hex} is empty")
    if top.owner == owner { movers.push((hex, pieces[top.piece])) }
  }

  @list(movers, resting)
}

// Returns the key that the package has always given a position. Callers may have saved these.
pub fn Model.key(self) -> u64 {
  hexes = @hexes()
  var key: u64 = 0
  for hex in hexes {
    place = u64.wrap(hex.q - hexes[0].q + ((hex.r - hexes[0].r) << 32))
    for level, tile in @tiles_at(hex) {
      key ^= split_mix(split_mix(place) ^ u64((level << 32) + (Int(tile.owner) << 16) + tile.piece))
    }
  }

  key
}

fn split_mix(input: u64) -> u64 {
  first = input +% 0x9e37_79b9_7f4a_7c15
  second = (first ^ (first >> 30)) *% 0xbf58_476d_1ce4_e5b9
  third = (second ^ (second >> 27)) *% 0x94d0_49bb_1331_11eb
  third ^ (third >> 31)
}
