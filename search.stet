// Finds where one tile can go. In this file, `rest` is the occupied cells once the tile has been
// lifted, so that it neither blocks its own path nor counts as something to slide along.
// `board` still has the tile.
import ./gait { Gait, Step }
import ./grid { Grid, Heights, shows }
import ./hex { Hex }
import ./line
import ./paths { Fork, Paths }
import ./proofs/stepping { is_blocked, is_line, is_ring_without, may_step, may_step_to }
import ./proofs/terrain { Terrain }
import ./ring { Ring, Side, all_sides, sides_of }
import ./rules { can_lift, is_walk }
import ./window { Cell }

// Says whether the tile that the paths start from may be lifted, and has been.
pub spec fn is_ready(rest: any Grid, paths: Paths) -> Bool {
  shows(rest, paths.land, paths.start)
    and paths.land.has(paths.start)
    and paths.land.has_cell(paths.start)
    and can_lift(paths.land, paths.land.hex_of(paths.start))
}

// Says whether each node of the current search is the end of a walk by the tile.
spec fn has_walks(paths: Paths, root: Int) -> Bool {
  0 <= root < paths.trails.size and every index in root..paths.trails.size {
    spec trail = paths.trails[index]
    is_walk(paths.land, trail)
      and trail[0] == paths.land.hex_of(paths.start)
      and (index == root or trail.size >= 2)
  }
}

// Says whether a depth-first search that has got to this node can go back to any of its forks, and
// take any of the sides that it left there.
spec fn is_under_way(paths: Paths, root: Int, node: Int) -> Bool {
  has_walks(paths, root)
    and root <= node < paths.nodes.size
    and (every fork in paths.forks {
      root <= fork.node <= node
        and fork.cell == paths.nodes[fork.node].cell
        and has_safe_sides(paths.land, paths.start, fork)
    })
    and every later in 0..paths.forks.size {
      every earlier in 0..later { paths.forks[earlier].node <= paths.forks[later].node }
    }
}

spec fn has_safe_sides(land: Terrain, start: Int, fork: Fork) -> Bool {
  opaque

  may_step_to(land, start, fork.cell, fork.untried)
}

internal fn follow(gait: Gait, rest: any Grid, board: any Heights, edit paths: Paths) {
  proved require is_ready(rest, paths)
  proved require board.terrain() == paths.land

  is_on_table = not rest.has(paths.start)
  match gait {
    :creep(limit) => if is_on_table { creep(limit, rest, edit paths) }
    :roam => if is_on_table { creep(Int.max_value(), rest, edit paths) }
    :hop => if is_on_table { hop(rest, edit paths) }
    :climb => climb(rest, board, edit paths)
    :route(steps) => route(steps, rest, board, edit paths)
    :carry => {}  // That moves other tiles, and carries.stet finds how.
  }
}

// The search is breadth first, with the tree's newest nodes as its queue, so each path is a
// shortest one.
fn creep(limit: Int, rest: any Grid, edit paths: Paths) {
  proved require is_ready(rest, paths)

  offsets = rest.offsets()
  root = paths.begin_search()
  var next = root, distance = 0
  while distance < limit and next < paths.nodes.size {
    invariant next >= root and has_walks(paths, root)

    end = paths.nodes.size
    for index in next..end {
      invariant has_walks(paths, root) and end <= paths.nodes.size

      node = paths.nodes[index]
      slides = slides_from(node.cell, paths.start, rest, paths.land)
      for side in sides_of(slides & node.exits) {
        invariant has_walks(paths, root) and end <= paths.nodes.size and paths.nodes[index] == node

        cell = node.cell + offsets[side]
        if not paths.has_reached(cell) {
          paths.arrive(walk_on(root, index, side, cell, edit paths))
        }
      }
    }

    next = end
    distance += 1
  }
}

fn hop(rest: any Grid, edit paths: Paths) {
  proved require is_ready(rest, paths)
  proved require paths.land.height(paths.start) == 1

  offsets = rest.offsets()
  root = paths.begin_search()
  spec land = paths.land
  spec origin = land.hex_of(paths.start)
  for side in sides_of(ring_at(paths.start, paths.start, rest, paths.land)) {
    invariant paths.trails.get(root) == [origin]

    var cell = paths.start
    spec var path: [Hex] = [origin]
    loop {
      invariant land.has(cell) and is_line(land, side, path) and path[0] == origin
      invariant path.last() == land.hex_of(cell)
      invariant cell == paths.start or path.size >= 2

      proof stepping.line_goes_on(land, side, path, cell)
      cell += offsets[side]
      spec path = path + [land.hex_of(cell)]
      if not rest.has(cell) { break }
    }

    proof stepping.line_is_hop(land, side, path)
    proof line.is_between_its_ends(path, side)
    paths.arrive(paths.extend(root, side, cell), is_hop: true)
  }
}

fn climb(rest: any Grid, board: any Heights, edit paths: Paths) {
  proved require is_ready(rest, paths)
  proved require board.terrain() == paths.land

  offsets = rest.offsets()
  root = paths.begin_search()
  start = paths.start
  occupied = ring_at(start, start, rest, paths.land)
  sides = if rest.has(start) { all_sides } else { occupied | ring.slides(occupied) }
  open = without_blocked(sides, start, start, rest, board)
  prove may_step_to(paths.land, start, start, open) by {
    stepping.slides_are_steps(paths.land, start, start, occupied)
  }

  for side in sides_of(open) {
    invariant has_walks(paths, root) and paths.nodes[root].cell == start

    paths.arrive(walk_on(root, root, side, start + offsets[side], edit paths))
  }
}

// Unlike creep, this tries every path to a cell, since each rules out different later steps. It
// goes depth first, so that a path that gives no new move is forgotten before the next is tried.
// It keeps its own stack, since a route can have more steps than a recursion has room for.
fn route(steps: [Step], rest: any Grid, board: any Heights, edit paths: Paths) {
  proved require is_ready(rest, paths)
  proved require board.terrain() == paths.land

  if steps.is_empty() { return }

  root = paths.begin_search()
  paths.forks.clear()
  var node = root
  loop {
    invariant is_under_way(paths, root, node)

    taken = paths.forks.size
    here = paths.nodes[node]
    sides = step_sides(steps[taken], here.cell, paths.start, rest, board) & here.exits
    if taken == steps.size - 1 {
      take_last_steps(root, node, sides, rest, edit paths)
    } else {
      paths.forks.push(Fork { cell: here.cell, node: u32(node), untried: sides })
    }

    node = take_untried_step(root, proof_only(node), rest, edit paths) else return
  }
}

// Ends a route by each of these sides that leads to a new cell.
inline fn take_last_steps(root: Size, node: Size, sides: Ring, rest: any Grid, edit paths: Paths) {
  proved require is_under_way(paths, root, node), is_ready(rest, paths)
  proved require may_step_to(paths.land, paths.start, paths.nodes[node].cell, sides)
  claim is_under_way(paths, root, node)

  offsets = rest.offsets()
  from = paths.nodes[node].cell
  for side in sides_of(sides) {
    invariant is_under_way(paths, root, node) and paths.nodes[node].cell == from

    cell = from + offsets[side]
    if not paths.has_reached(cell) and not paths.has_passed(cell) {
      paths.arrive(branch_off(root, node, side, cell, edit paths))
    }
  }
}

// Backs up to the latest fork that has a way on, and takes that. Returns the path's new end, or
// none once every way has been tried.
inline fn take_untried_step(
  root: Size,
  latest: ProofOnly<Size>,
  rest: any Grid,
  edit paths: Paths,
) -> Size? {
  proved require is_under_way(paths, root, latest), is_ready(rest, paths)
  claim if result is some(end) { is_under_way(paths, root, end) }

  offsets = rest.offsets()
  while edit paths.forks.last() is some(fork) {
    invariant is_under_way(paths, root, latest)

    if fork.untried == 0 {
      _ = paths.forks.pop()
      continue
    }

    side = fork.untried.trailing_zeros()
    fork.untried &= fork.untried - 1
    (node, cell) = (fork.node, fork.cell + offsets[side])
    if not paths.has_passed(cell) { return branch_off(root, node, side, cell, edit paths) }
  }

  none
}

// Like walk_on, for a depth-first search. It forgets the node's earlier branches unless they gave a
// move.
inline fn branch_off(root: Size, node: Size, side: Side, cell: Cell, edit paths: Paths) -> Size {
  spec from = (old paths).nodes[node].cell
  proved require is_under_way(paths, root, node), paths.land.has(paths.start)
  proved require may_step(paths.land, paths.start, from, side),
    cell == paths.land.beside(from, side)
  claim is_under_way(paths, root, node), node < result == paths.nodes.size - 1
  claim paths.nodes[node].cell == from

  paths.drop_dead_ends_after(node)
  walk_on(root, node, side, cell, edit paths)
}

// Adds a step to one of the walks that began at this root, and returns its new end.
inline fn walk_on(root: Size, previous: Size, side: Side, cell: Cell, edit paths: Paths) -> Size {
  proved require has_walks(paths, root),
    root <= previous < paths.nodes.size,
    paths.land.has(paths.start)
  proved require may_step(paths.land, paths.start, paths.nodes[previous].cell, side)
  proved require cell == paths.land.beside(paths.nodes[previous].cell, side)
  claim has_walks(paths, root),
    root < result < paths.nodes.size,
    (old paths).nodes.is_prefix_of(paths.nodes)
  claim result == (old paths).nodes.size == paths.nodes.size - 1,
    paths.nodes[result].previous == previous

  proof stepping.step_is_safe(paths.land, paths.start, paths.nodes[previous].cell, side)
  paths.extend(previous, side, cell)
}

inline fn ring_at(cell: Cell, start: Cell, rest: any Grid, land: ProofOnly<Terrain>) -> Ring {
  proved require shows(rest, land, start)
  claim is_ring_without(land, start, cell, result)

  rest.ring(cell)
}

inline fn slides_from(cell: Cell, start: Cell, rest: any Grid, land: ProofOnly<Terrain>) -> Ring {
  proved require shows(rest, land, start)
  claim may_step_to(land, start, cell, result)

  occupied = ring_at(cell, start, rest, land)
  ring.slides(occupied)
}

// Returns the sides to which a tile that set out from `start` can take this step from a cell.
inline fn step_sides(
  step: Step,
  cell: Cell,
  start: Cell,
  rest: any Grid,
  board: any Heights,
) -> Ring {
  spec land = board.terrain()
  proved require shows(rest, land, start), land.has(start)

  claim may_step_to(land, start, cell, result)

  occupied = ring_at(cell, start, rest, proof_only(land))
  is_on_table = not rest.has(cell)
  match step {
    :slide => if is_on_table { slides_from(cell, start, rest, proof_only(land)) } else { 0 }
    :onto => without_blocked(occupied, cell, start, rest, board)
    :down => if is_on_table {
      0
    } else {
      without_blocked(occupied ^ all_sides, cell, start, rest, board)
    }
  }
}

// Leaves out the steps that would squeeze between two stacks. Only a side with a tile on both
// flanks can be one, so most steps need no heights.
inline fn without_blocked(
  sides: Ring,
  cell: Cell,
  start: Cell,
  rest: any Grid,
  board: any Heights,
) -> Ring {
  spec land = board.terrain()
  proved require shows(rest, land, start), land.has(start)

  claim every side in 0..6 {
    has_bit(result, side) == (has_bit(sides, side) and not is_blocked(land, start, cell, side))
  }

  offsets = rest.offsets()
  gates = ring.gates(ring_at(cell, start, rest, proof_only(land)))

  var open = sides
  for side in sides_of(sides & gates) {
    invariant every other in 0..6 {
      has_bit(open, other)
        == (has_bit(sides, other)
          and (has_bit(_rest.left, other) or not is_blocked(land, start, cell, other)))
    }

    from = height_without(start, board, cell)
    to = height_without(start, board, cell + offsets[side])
    left = height_without(start, board, cell + offsets[ring.turned(side, 5)])
    right = height_without(start, board, cell + offsets[ring.turned(side, 1)])
    prove (min(left, right) > max(from, to)) == is_blocked(land, start, cell, side)
    if min(left, right) > max(from, to) { open ^= u32(1) << side }
  }

  open
}

// Returns a cell's height once the top tile of `start` has been lifted.
inline fn height_without(start: Cell, board: any Heights, cell: Cell) -> Int {
  board.height_of(cell) - Int(cell == start)
}
