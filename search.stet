// Finds where one tile can go. In this file, `rest` is the occupied cells once the tile has been
// lifted, so that it neither blocks its own path nor counts as something to slide along.
// `height` gives a cell's height with the tile still there.
import ./gait { Gait, Step }
import ./grid { Grid }
import ./paths { Paths }
import ./ring { Ring }
import ./window { Cell }

pub fn follow(gait: Gait, rest: any Grid, height: fn(Cell) -> Int, edit paths: Paths) {
  is_on_table = not rest.has(paths.start)
  match gait {
    :creep(limit) => if is_on_table { creep(limit, rest, edit paths) }
    :roam => if is_on_table { creep(Int.max_value(), rest, edit paths) }
    :hop => if is_on_table { hop(rest, edit paths) }
    :climb => climb(rest, height, edit paths)
    :route(steps) => route(steps, rest, height, edit paths)
  }
}

// The search is breadth first, with the tree's newest nodes as its queue, so each path is a
// shortest one.
fn creep(limit: Int, rest: any Grid, edit paths: Paths) {
  offsets = rest.offsets()
  var next = paths.begin_search(), distance = 0
  while distance < limit and next < paths.nodes.size {
    end = paths.nodes.size
    for index in next..end {
      node = paths.nodes[index]
      ring.each_side(ring.slides(rest.ring(node.cell)) & node.exits, side => {
        cell = node.cell + offsets[side]
        if not paths.has_reached(cell) { paths.arrive(paths.extend(index, side, cell)) }
      })
    }

    next = end
    distance += 1
  }
}

fn hop(rest: any Grid, edit paths: Paths) {
  offsets = rest.offsets()
  root = paths.begin_search()
  ring.each_side(rest.ring(paths.start), side => {
    var node = root, cell = paths.start
    loop {
      cell += offsets[side]
      node = paths.extend(node, side, cell)
      if not rest.has(cell) { break }
    }

    paths.arrive(node)
  })
}

fn climb(rest: any Grid, height: fn(Cell) -> Int, edit paths: Paths) {
  offsets = rest.offsets()
  root = paths.begin_search()
  start = paths.start
  occupied = rest.ring(start)
  sides = if rest.has(start) { 63 } else { occupied | ring.slides(occupied) }
  ring.each_side(without_blocked(sides, start, start, rest, height), side => {
    paths.arrive(paths.extend(root, side, start + offsets[side]))
  })
}

// Unlike creep, this keeps every path to a cell, since each rules out different later steps.
fn route(steps: [Step], rest: any Grid, height: fn(Cell) -> Int, edit paths: Paths) {
  if steps.is_empty() { return }

  offsets = rest.offsets()
  var next = paths.begin_search()
  for step in steps {
    end = paths.nodes.size
    for index in next..end {
      node = paths.nodes[index]
      ring.each_side(step_sides(step, node.cell, paths.start, rest, height) & node.exits, side => {
        cell = node.cell + offsets[side]
        if not paths.passes_through(index, cell) { _ = paths.extend(index, side, cell) }
      })
    }

    next = end
  }

  for index in next..paths.nodes.size { paths.arrive(index) }
}

// Returns the sides to which a tile that set out from `start` can take this step from a cell.
inline fn step_sides(
  step: Step,
  cell: Cell,
  start: Cell,
  rest: any Grid,
  height: fn(Cell) -> Int,
) -> Ring {
  occupied = rest.ring(cell)
  is_on_table = not rest.has(cell)
  match step {
    :slide => if is_on_table { ring.slides(occupied) } else { 0 }
    :onto => without_blocked(occupied, cell, start, rest, height)
    :down => if is_on_table { 0 } else { without_blocked(occupied ^ 63, cell, start, rest, height) }
  }
}

// Leaves out the steps that would squeeze between two stacks. Only a side with a tile on both
// flanks can be one, so most steps need no heights.
inline fn without_blocked(
  sides: Ring,
  cell: Cell,
  start: Cell,
  rest: any Grid,
  height: fn(Cell) -> Int,
) -> Ring {
  offsets = rest.offsets()
  var open = sides
  ring.each_side(sides & ring.gates(rest.ring(cell)), side => {
    from = height_without(start, height, cell)
    to = height_without(start, height, cell + offsets[side])
    left = height_without(start, height, cell + offsets[ring.turned(side, 5)])
    right = height_without(start, height, cell + offsets[ring.turned(side, 1)])
    if min(left, right) > max(from, to) { open ^= u32(1) << side }
  })

  open
}

// Returns a cell's height once the top tile of `start` has been lifted.
inline fn height_without(start: Cell, height: fn(Cell) -> Int, cell: Cell) -> Int {
  height(cell) - Int(cell == start)
}
