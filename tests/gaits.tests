// Positions that were worked out by hand.
import boardless { Cluster, Gait, Hex, Moves, Step, Tile }
import ./model
import ./positions { drawn, listed_in, placed_singly, reach }

test "a lone tile has nothing to slide along" { expect reach(drawn("1"), Hex(0, 0), :roam) == [] }

test "a creeper goes as far as its limit" {
  line = drawn("1 1 1")
  expect reach(line, Hex(0, 0), :creep(0)) == []
  expect reach(line, Hex(0, 0), :creep(1)) == [Hex(1, -1), Hex(0, 1)]
  expect reach(line, Hex(0, 0), :creep(2)) == [Hex(1, -1), Hex(2, -1), Hex(0, 1), Hex(1, 1)]
  expect reach(line, Hex(0, 0), :roam).size == 7
  expect reach(line, Hex(1, 0), :roam) == []
}

test "a gap that's one hex wide can't be entered or left" {
  outside = drawn("""
    . 1 1 .
     1 . . 1
      1 1 1 .
    """)
  expect reach(outside, Hex(3, 1), :roam).has(Hex(3, 0))
  expect not reach(outside, Hex(3, 1), :roam).has(Hex(1, 1))

  inside = drawn("""
    . 1 1
     1 1 .
      1 1 .
    """)
  expect not inside.is_pinned(Hex(1, 1))
  expect reach(inside, Hex(1, 1), :roam) == []
}

test "a slide can't let go of one tile to reach another" {
  bay = drawn("""
    . 1 1 1
     1 . . 1
      1 . 1 .
    """)

  // (1, 2) touches the cluster at (2, 2), but nothing flanks the step to it.
  expect reach(bay, Hex(0, 2), :creep(1)) == [Hex(1, 1), Hex(-1, 2)]
}

test "a tile on a stack can't slide" { expect reach(drawn("2 1"), Hex(0, 0), :roam) == [] }

test "a hopper lands on the first empty hex, however high the line is" {
  lines = drawn("""
    1 3 1 . 1
     1 . 1 1
    """)
  expect reach(lines, Hex(0, 0), :hop) == [Hex(3, 0), Hex(0, 2)]
  expect reach(lines, Hex(1, 0), :hop) == []
  expect reach(drawn("1"), Hex(0, 0), :hop) == []
}

test "a long hop's path has every hex that it passes over" {
  var rows = Cluster.new([[:hop]]), moves = Moves.new()
  for index in 0..10_000 {
    rows.place(Hex(index % 5000, index / 5000), Tile { piece: 0, owner: 0 })
  }

  rows.generate_from(Hex(0, 0), edit moves)
  expect listed_in(moves).map(move => move.path)
    == [List.filled_by(5001, q => Hex(q, 0)), List.filled_by(3, r => Hex(0, r))]
}

test "a climber on the table slides or climbs, and on a stack goes any way" {
  expect reach(drawn("1 4"), Hex(0, 0), :climb) == [Hex(1, -1), Hex(1, 0), Hex(0, 1)]
  expect reach(drawn("2"), Hex(0, 0), :climb).size == 6
}

test "a climber is stopped only by two stacks that are taller than both ends of its step" {
  from = each(0..3)
  to = each(0..3)
  left = each(1..4)
  right = each(1..4)

  // The climber is on top at (0, 1), and the rest join up around the east.
  gate = drawn(". {left} 1\n{from + 1} {to} 1\n{right} 1 .")
  is_blocked = left > from and left > to and right > from and right > to
  expect reach(gate, Hex(0, 1), :climb).has(Hex(1, 1)) == not is_blocked
}

test "a route takes all of its steps, and never doubles back" {
  line = drawn("1 1 1")
  expect reach(line, Hex(0, 0), :route([:slide, :slide, :slide])) == [Hex(3, -1), Hex(2, 1)]
  expect reach(line, Hex(0, 0), :route([:onto, :onto, :down])).size == 5
  expect reach(line, Hex(0, 0), :route([:onto, :onto, :onto])) == []
  expect reach(line, Hex(0, 0), :route([])) == []
}

test "a route can't end where it began" {
  pair = drawn("1 1")
  expect reach(pair, Hex(0, 0), :route(List.filled(5, Step.slide))) == [Hex(1, -1), Hex(0, 1)]
  expect reach(pair, Hex(0, 0), :route(List.filled(6, Step.slide))) == []
}

fn paths_by(cluster: Cluster, from: Hex, gaits: [Gait]) -> List<List<Hex>> {
  var moves = Moves.new()
  cluster.generate_as(from, gaits, edit moves)
  listed_in(moves).map(move => move.path)
}

test "a hex that two gaits reach has the first one's path, and its place in the order" {
  line = drawn("1 1 1")
  hopping_first = paths_by(line, Hex(0, 0), [:hop, :roam])
  roaming_first = paths_by(line, Hex(0, 0), [:roam, :hop])
  expect hopping_first.size == 7 and roaming_first.size == 7
  expect Set.of(hopping_first.filter_map(path => path.last()))
    == Set.of(roaming_first.filter_map(path => path.last()))
  expect hopping_first[0] == [Hex(0, 0), Hex(1, 0), Hex(2, 0), Hex(3, 0)]
  expect roaming_first[6] == [Hex(0, 0), Hex(0, 1), Hex(1, 1), Hex(2, 1), Hex(3, 0)]
}

test "a route lists each end once, by the first path that it finds" {
  paths = paths_by(drawn("1 1 1\n. 1"), Hex(0, 0), [:route([:onto, :onto, :down])])
  expect paths.filter_map(path => path.last())
    == [Hex(3, 0), Hex(2, 1), Hex(2, -1), Hex(3, -1), Hex(1, 2), Hex(0, 2), Hex(0, 1)]
  expect paths[1] == [Hex(0, 0), Hex(1, 0), Hex(2, 0), Hex(2, 1)]
}

test "a tile can be placed in a hole, and can hop or climb out but not slide" {
  (hole, tile) = (Hex(0, 0), Tile { piece: 0, owner: 0 })
  walls = model.neighbors(hole)
  var cluster = placed_singly([[]], walls.map(hex => (hex, tile))), rim = List<Hex>()
  cluster.each_on_rim(hex => rim.push(hex))
  expect rim.size == 13 and rim[6] == hole

  cluster.place(hole, tile)
  expect not cluster.is_pinned(hole)
  expect paths_by(cluster, hole, [:roam]) == []
  expect paths_by(cluster, hole, [:hop]).filter_map(path => path.last())
    == [Hex(2, 0), Hex(0, 2), Hex(-2, 2), Hex(-2, 0), Hex(0, -2), Hex(2, -2)]
  expect paths_by(cluster, hole, [:climb]) == walls.map(hex => [hole, hex].list())
}
