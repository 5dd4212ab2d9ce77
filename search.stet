// Finds where one tile can go. In this file, `rest` is the occupied cells once the tile has been
// lifted, so that it neither blocks its own path nor counts as something to slide along.
import ./bitboard { Bitboard }
import ./gait { Gait }
import ./paths { Paths }
import ./ring

pub fn follow(gait: Gait, rest: Bitboard, edit paths: Paths) {
  is_on_table = not rest.has(paths.start)
  match gait {
    :creep(limit) => if is_on_table { creep(limit, rest, edit paths) }
    :roam => if is_on_table { creep(Int.max_value(), rest, edit paths) }
    :hop => if is_on_table { hop(rest, edit paths) }
  }
}

// The search is breadth first, with the tree's newest nodes as its queue, so each path is a
// shortest one.
fn creep(limit: Int, rest: Bitboard, edit paths: Paths) {
  offsets = rest.window.offsets()
  var next = paths.begin_search(), distance = 0
  while distance < limit and next < paths.nodes.size {
    end = paths.nodes.size
    for index in next..end {
      node = paths.nodes[index]
      ring.each_side(ring.slides(rest.ring(node.cell)) & node.exits, side => {
        cell = node.cell + offsets[side]
        if not paths.has_reached(cell) { paths.arrive(paths.extend(index, side, cell)) }
      })
    }

    next = end
    distance += 1
  }
}

fn hop(rest: Bitboard, edit paths: Paths) {
  offsets = rest.window.offsets()
  root = paths.begin_search()
  ring.each_side(rest.ring(paths.start), side => {
    var node = root, cell = paths.start
    loop {
      cell += offsets[side]
      node = paths.extend(node, side, cell)
      if not rest.has(cell) { break }
    }

    paths.arrive(node)
  })
}
