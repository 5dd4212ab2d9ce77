// The paths that searches have found. Those of one gait form a tree, so a move costs one node
// however long its path is.
import ./ring { Ring }
import ./window { Cell }

// A root is its own previous node. The exits are all sides but the one that the path came in by.
pub data Node { cell: Cell, previous: u32, exits: Ring }

// A move, as the cell where it starts and the node where it ends.
pub data Arrival { start: Cell, node: Size }

pub type Paths {
  pub readonly nodes: List<Node> = [],
  pub readonly arrivals: List<Arrival> = [],

  // Each search has a new number, and writes it in the cells that it reaches. So nothing has to be
  // wiped between searches, even if the window has moved.
  marks: List<Int> = [],
  search: Int = 0,

  // The tile that's moving, and the first of its searches.
  pub readonly start: Cell = 0,
  first_search: Int = 0,
}

pub fn Paths.new() -> Paths { Paths {} }

pub fn Paths.clear(edit self) {
  @nodes.clear()
  @arrivals.clear()
}

pub fn Paths.make_room(edit self, cell_count: Size) { @marks.grow_to(cell_count, 0) }

pub fn Paths.begin_tile(edit self, start: Cell) {
  @start = start
  @first_search = @search + 1
}

// Starts a tree for one of the tile's gaits, and returns its root.
pub fn Paths.begin_search(edit self) -> Size {
  root = @nodes.size
  @search += 1
  @marks[@start] = @search
  @nodes.push(Node { cell: @start, previous: u32(root), exits: 63 })
  root
}

// Adds a step towards the given side to a path, and returns its new end.
pub inline fn Paths.extend(edit self, previous: Size, side: ring.Side, cell: Cell) -> Size {
  @nodes.push(Node { cell, previous: u32(previous), exits: ring.all_but_opposite(side) })
  @nodes.size - 1
}

// Says whether the current search starts at this cell, or has arrived at it.
pub inline fn Paths.has_reached(self, cell: Cell) -> Bool { @marks[cell] == @search }

// Records a move that ends at this node, unless the tile already has a way to get there.
pub inline fn Paths.arrive(edit self, node: Size) {
  cell = @nodes[node].cell
  if @marks[cell] < @first_search { @arrivals.push(Arrival { start: @start, node }) }
  @marks[cell] = @search
}

pub inline fn Paths.passes_through(self, end: Size, cell: Cell) -> Bool {
  var is_found = false
  @walk_back(end, passed => is_found |= passed == cell)
  is_found
}

// Visits the cells of the path that ends at this node, from last to first.
pub inline fn Paths.walk_back(self, end: Size, visit: fn(Cell)) {
  var node = end
  loop {
    visit(@nodes[node].cell)
    if @nodes[node].previous == node { return }
    node = @nodes[node].previous
  }
}
