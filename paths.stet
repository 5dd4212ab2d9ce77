// The paths that searches have found. Those of one gait form a tree, so a creeping move costs one
// node however long its path is.
import ./hex { Hex }
import ./line { line_between }
import ./proofs/terrain { Terrain }
import ./ring { Ring, Side, all_sides }
import ./rules { is_safe_path }
import ./window { Cell }

// A root is its own previous node. The exits are all of the sides but the one that the path came in
// by.
pub data Node { cell: Cell, previous: u32, exits: Ring }

// A node that a depth-first search will come back to, and the sides that it has yet to try there.
pub data Fork { cell: Cell, node: u32, untried: Ring }

// A move, as the cell where it starts and the node where it ends. A hop has no nodes for the cells
// that it passes over, since those are on the line between its ends.
pub data Arrival { start: Cell, node: u32, is_hop: Bool }

pub type Paths {
  pub readonly nodes: List<Node> = [],
  pub readonly arrivals: List<Arrival> = [],

  // A depth-first search's stack, which has a fork for each node before the one that it's at.
  pub forks: List<Fork> = [],

  // Each search has a new number, and writes it in the cells that it reaches. So nothing has to be
  // wiped between searches, even if the window has moved.
  marks: List<Int> = [],
  search: Int = 0,

  // The tile that's moving, and the first of its searches.
  pub readonly start: Cell = 0,
  first_search: Int = 0,

  // For proofs: the position, the hexes on the way to each node, and those of each move.
  pub readonly land: ProofOnly<Terrain> = proof_only(Terrain.empty()),
  pub readonly trails: ProofOnly<List<List<Hex>>> = proof_only([]),
  pub readonly ways: ProofOnly<List<List<Hex>>> = proof_only([]),
  pub readonly earlier_ways: ProofOnly<List<List<Hex>>> = proof_only([]),  // those of other tiles
}
  claim @trails.size == @nodes.size, @ways.size == @arrivals.size
  claim every index, node in @nodes {
    node.previous <= index
      and @land.has_cell(node.cell)
      and @trails[index]
        == (if node.previous == index { [] } else { @trails[node.previous] })
          + [@land.hex_of(node.cell)]
  }
  claim every index, arrival in @arrivals {
    arrival.node < @nodes.size
      and @ways[index] == way_along(@trails[arrival.node], arrival.is_hop)
      and @ways[index].last() == @land.hex_of(@nodes[arrival.node].cell)
      and @land.has_cell(arrival.start)
      and @ways[index].first() == @land.hex_of(arrival.start)
  }
  // No move needs a node that's after the last move's.
  claim every arrival in @arrivals { arrival.node <= @arrivals[@arrivals.size - 1].node }
  claim @earlier_ways.is_prefix_of(@ways)
  claim every index in @earlier_ways.size..@ways.size { @arrivals[index].start == @start }
  // Every move has a safe path.
  claim every way in @ways { is_safe_path(@land, way) }

// The hexes of a move, given those of its nodes.
pub spec fn way_along(trail: [Hex], is_hop: Bool) -> [Hex] {
  if is_hop and trail.size > 0 { line_between(trail[0], trail[trail.size - 1]) } else { trail }
}

pub fn Paths.new() -> Paths { Paths {} }

// Empties the list, ready for this position.
pub fn Paths.clear(edit self, land: ProofOnly<Terrain>) {
  claim @arrivals.size == 0, @land == land

  @nodes.clear()
  @arrivals.clear()
  @land = land
  @trails = proof_only([])
  @ways = proof_only([])
  @earlier_ways = proof_only([])
}

pub fn Paths.make_room(edit self, cell_count: Size) { @marks.grow_to(cell_count, 0) }

pub fn Paths.begin_tile(edit self, start: Cell) {
  claim @start == start, @earlier_ways == @ways

  @earlier_ways = @ways
  @start = start
  @first_search = @search + 1
}

// Starts a tree for one of the tile's gaits, and returns its root.
internal fn Paths.begin_search(edit self) -> Size {
  proved require @land.has_cell(@start)
  claim result == @nodes.size - 1, @nodes[result].cell == @start, @nodes[result].previous == result
  claim @trails[result] == [@land.hex_of(@start)]

  @truncate(@needed_count())
  root = @nodes.size
  @search += 1
  @marks[@start] = @search
  @nodes.push(Node { cell: @start, previous: u32(root), exits: all_sides })
  @trails = proof_only(@trails + [[@land.hex_of(@start)]])
  root
}

// Adds a step towards the given side to a path, and returns its new end.
internal inline fn Paths.extend(edit self, previous: Size, side: Side, cell: Cell) -> Size {
  proved require previous < @nodes.size, @land.has_cell(cell)
  claim result == old @nodes.size, @nodes[result].cell == cell, (old @nodes).is_prefix_of(@nodes)
  claim @nodes.size == result + 1, @nodes[result].previous == previous
  claim @trails == old @trails + [(old @trails)[previous] + [@land.hex_of(cell)]]

  @nodes.push(Node { cell, previous: u32(previous), exits: ring.all_but_opposite(side) })
  @trails = proof_only(@trails + [@trails[previous] + [@land.hex_of(cell)]])
  @nodes.size - 1
}

// Takes back the room of the nodes after this one, apart from those that a move may need.
pub inline fn Paths.drop_dead_ends_after(edit self, node: Size) {
  claim @nodes.size >= min(node + 1, old @nodes.size)
  claim @nodes.is_prefix_of(old @nodes), @trails.is_prefix_of(old @trails)

  @truncate(max(node + 1, @needed_count()))
}

// Returns how many nodes have to be kept for the moves that have been found.
inline fn Paths.needed_count(self) -> Size {
  if @arrivals.last() is some(last) { Int(last.node) + 1 } else { 0 }
}

inline fn Paths.truncate(edit self, count: Size) {
  proved require count >= @needed_count()
  claim @nodes.size == min(count, old @nodes.size)
  claim @nodes.is_prefix_of(old @nodes), @trails.is_prefix_of(old @trails)

  @nodes.truncate(count)
  @trails = proof_only(@trails[..@nodes.size])
}

// Says whether the current search starts at this cell, or has arrived at it.
pub inline fn Paths.has_reached(self, cell: Cell) -> Bool { @marks[cell] == @search }

// Records a move that ends at the newest node, unless the tile already has a way to get there.
internal inline fn Paths.arrive(edit self, node: Size, is_hop: Bool = false) {
  proved require node == @nodes.size - 1, @land.has_cell(@start)
  proved require is_safe_path(@land, way_along(@trails[node], is_hop))
  proved require @trails[node].first() == @land.hex_of(@start)

  cell = @nodes[node].cell
  if @marks[cell] < @first_search {
    @arrivals.push(Arrival { start: @start, node: u32(node), is_hop })
    @ways = proof_only(@ways + [way_along(@trails[node], is_hop)])
  }

  @marks[cell] = @search
}

// Says whether a depth-first search has come by way of this cell.
pub inline fn Paths.has_passed(self, cell: Cell) -> Bool { @forks.any(fork => fork.cell == cell) }

// Returns the cells where a move starts and ends.
pub inline fn Paths.ends(self, index: Size) -> (Cell, Cell) {
  claim index < @ways.size, @land.has_cell(result.0), @land.has_cell(result.1)
  claim @ways[index].first() == @land.hex_of(result.0),
    @ways[index].last() == @land.hex_of(result.1)

  arrival = @arrivals[index]
  (arrival.start, @nodes[arrival.node].cell)
}

// Returns the hexes of a move's path.
internal inline fn Paths.path(self, index: Size, hex_of: fn(Cell) -> Hex) -> List<Hex> {
  proved require every cell: Cell {
    if @land.has_cell(cell) { hex_of(cell) == @land.hex_of(cell) }
  }

  claim index < @ways.size, result == @ways[index]

  arrival = @arrivals[index]
  var hexes = List<Hex>(), node: Size = arrival.node
  if arrival.is_hop {
    return line.between(hex_of(arrival.start), hex_of(@nodes[node].cell))
  }

  loop {
    invariant node < @nodes.size and @trails[node] + hexes.reversed() == @ways[index]

    hexes.push(hex_of(@nodes[node].cell))
    if @nodes[node].previous == node { break }
    node = @nodes[node].previous
  }

  hexes.reverse()
  hexes
}
