import random
import ./tests/positions {
  Position, expect_same_list, large_board_owner, usual_pieces, random_position, roamer,
}
import ./large_board { LargeBoard }
import ./small_window { SmallWindow }
import ./window { Window }

// Moves the tiles to a large board, and then changes that.
fn Cluster.enlarge(edit self, change: fn(edit LargeBoard)) {
  (low, high) = @bounds()
  @board = @board.as_large(low, high)
  if edit @board is :large(board) { change(edit board) } else { panic("the board is small") }
}

fn Cluster.bounds(self) -> (Hex, Hex) {
  var qs = List<Int>(), rs = List<Int>()
  @each_top((hex, _) => {
    qs.push(hex.q)
    rs.push(hex.r)
  })

  (Hex(qs.min() else 0, rs.min() else 0), Hex(qs.max() else 0, rs.max() else 0))
}

fn Cluster.hole_count(self) -> Int {
  match @board {
    :small(board) => board.hole_count
    :large(board) => board.hole_count
  }
}

// The window is put where the cluster is right against each margin in turn, and is made wider too.
test "moving the window changes no hex, move, path or key" (seed: u32) {
  var rng = random.new(seed), position = random_position(edit rng, rng.between(1, 24))
  var moves = Moves.new()
  position.cluster.generate(0, edit moves)
  expected = copy moves
  key = position.cluster.key()

  (low, high) = position.cluster.bounds()
  for window in [
    window_at(Hex(low.q - 2, low.r - 2)),
    window_at(Hex(high.q - 29, low.r - 2)),
    window_at(Hex(low.q - 2, high.r - 29)),
    window_at(Hex(high.q - 29, high.r - 29)),
    Window.around(Hex(low.q - 70, low.r), high),
  ] {
    position.cluster.enlarge((edit board) => board.move_window(window))
    position.cluster.generate(0, edit moves)
    position.expect_same_tiles()
    expect_same_list(moves, expected)
    expect position.cluster.key() == key

    // A list that was filled earlier still reads the same, and its moves can still be played.
    position.cluster.enlarge((edit board) => board.move_window(Window.around(low, high)))
    expect_same_list(moves, expected)
    if rng.choice(moves.list()) is some(move) { position.cluster.undo(position.cluster.play(move)) }
  }
}

// Returns a window of 32 by 32 cells.
fn window_at(corner: Hex) -> Window {
  center = Hex(corner.q + 15, corner.r + 15)
  window = Window.around(center, center)
  expect window.corner == corner and window.area() == 32 * 32
  window
}

test "the count of holes follows each change" {
  var cluster = positions.drawn(". 1 1 1\n1 . 1 . 1\n1 1 1 1 .")
  if each(false, true) {
    cluster.enlarge((edit _) => {})
  }

  expect cluster.hole_count() == 1
  cluster.place(Hex(4, 0), Tile { piece: 0, owner: 0 })
  expect cluster.hole_count() == 2
  cluster.place(Hex(1, 1), Tile { piece: 0, owner: 0 })
  expect cluster.hole_count() == 1
  cluster.remove(Hex(2, 1))
  expect cluster.hole_count() == 1
  cluster.remove(Hex(2, 0))
  expect cluster.hole_count() == 0
}

test "a cluster in any corner of a small window has a large board's answers" (seed: u32) {
  var rng = random.new(seed), position = random_position(edit rng, rng.between(1, 18))
  var large = copy position.cluster, moves = Moves.new()
  large.enlarge((edit _) => {})
  large.generate(0, edit moves)
  expected = copy moves

  (low, high) = large.bounds()
  for q in [low.q, high.q - 13] {
    for r in [low.r, high.r - 13] {
      window = SmallWindow.around(Hex(q, r), Hex(q + 13, r + 13)) else panic("14 hexes fit")
      position.cluster.board = large.board.as_small(window) else continue
      position.cluster.generate(0, edit moves)
      expect_same_list(moves, expected)
      position.expect_same_tiles()

      // Some of these moves land on the window's edge.
      for move in rng.sample(moves.list(), 4) {
        var after = copy position
        after.play(move)
        after.expect_same_tiles()
      }
    }
  }
}

test "a cluster leaves its small board when it has to, and comes back when it can" {
  plain = Tile { piece: 31, owner: 6 }
  (hexes, extra) = each(
    (List.filled_by(15, i => Hex(i, 0)), plain),
    (List.filled_by(15, i => Hex(0, -i)), plain),
    (List.filled(18, Hex(0, 0)), plain),
    (List.filled(2, Hex(0, 0)), Tile { piece: 32, owner: 0 }),
    (List.filled(2, Hex(0, 0)), Tile { piece: 0, owner: 7 }),
  )

  var position = Position { cluster: Cluster.new(List.filled(33, Piece())) }
  last = hexes[hexes.size - 1]
  for hex in hexes[..hexes.size - 1] { position.place(hex, plain) }
  expect position.cluster.board is :small(_)
  position.expect_same_tiles()

  position.place(last, extra)
  expect position.cluster.board is :large(_)
  position.expect_same_tiles()

  expect position.cluster.remove(last) == position.model.lift(last)
  for _ in 0..40 {
    position.cluster.place(hexes[0], position.cluster.remove(hexes[0]))
  }

  expect position.cluster.board is :small(_)
  position.expect_same_tiles()
}

// A stamp is all that `play` and `undo` know a position by.
test "no two short rows near the origin share a stamp, whatever their tiles" {
  var stamps = Set<u64>()
  for place in 0..7 * 7 {
    first = Hex(place % 7 - 3, place / 7 - 3)
    for size in 1..=4 {
      for choice in 0..4.pow(size) {
        var cluster = Cluster.new(usual_pieces)
        for index in 0..size {
          piece = u16((choice >> (2 * index)) & 3)
          cluster.place(Hex(first.q + index, first.r), Tile { piece, owner: 0 })
        }

        expect stamps.add(cluster.position_key.stamp())
      }
    }
  }
}

// Listing moves, playing one and copying a cluster all take time in proportion to this.
fn Cluster.window_area(self) -> Size {
  match @board {
    :small(_) => small_window.area
    :large(board) => board.occupied.window.area()
  }
}

test "what's left of a long line doesn't keep the line's window" {
  var cluster = Cluster.new(usual_pieces)
  for index in 0..300 { cluster.place(Hex(index, -index), roamer) }

  for index in reverse 20..300 { cluster.remove(Hex(index, -index)) }
  expect cluster.window_area() <= 128 * 128
}

// A line's far tiles are each taken off, or else roam to its near end.
test "however a cluster has shrunk, its window soon fits it" (seed: u32) {
  var rng = random.new(seed), position = Position {}, moves = Moves.new()
  way = hex.Direction.all[rng.below(6)]
  line = List.filled_by(rng.between(20, 250), index => Hex(index * way.q, index * way.r))
  for spot in line {
    position.place(spot, Tile { ..roamer, owner: large_board_owner })
  }

  removal_rate = [0.0, 0.5, 1.0][rng.below(3)]
  for tip in reverse line[rng.between(2, 20)..] {
    position.cluster.generate_from(tip, edit moves)
    move = moves.list().min_by(move => move.to.q.abs() + move.to.r.abs()) else continue
    if rng.chance(removal_rate) {
      expect position.cluster.remove(tip) == position.model.lift(tip)
    } else {
      position.play(move)
    }
  }

  // The game goes on for a turn for each tile, and the cluster keeps its shape.
  for _ in 0..=position.cluster.tile_count {
    position.cluster.place(line[0], Tile { piece: 0, owner: 0 })
    position.cluster.remove(line[0])
  }

  (low, high) = position.cluster.bounds()
  expect position.cluster.window_area() <= 2 * Window.around(low, high).area()
  position.expect_same_tiles()
}

// The tile lands on (0, 1), where a new tile or the loss of one then pins it.
test "a tile that's been pinned since it landed can't go back, even with the right stamp" {
  var cluster = positions.drawn("1 1")
  tile = Tile { piece: 0, owner: 0 }
  if each(false, true) {
    cluster.play(cluster.find_move(Hex(0, 0), Hex(0, 1)))
    cluster.place(Hex(0, 2), tile)
  } else {
    for hex in [Hex(1, 1), Hex(0, 2)] { cluster.place(hex, tile) }
    cluster.play(cluster.find_move(Hex(0, 0), Hex(0, 1)))
    cluster.remove(Hex(1, 1))
  }

  forged = Played { from: Hex(0, 0), to: Hex(0, 1), stamp_after: cluster.position_key.stamp() }
  expect cluster.undo(forged) fails :stale
}

test "a tile that a list has pinned since it landed can't go back, even with the right stamp" {
  var cluster = positions.drawn("1 1")
  cluster.play(cluster.find_move(Hex(0, 0), Hex(0, 1)))
  cluster.place_all([(Hex(0, 2), Tile { piece: 0, owner: 0 })])
  forged = Played { from: Hex(0, 0), to: Hex(0, 1), stamp_after: cluster.position_key.stamp() }
  expect cluster.undo(forged) fails :stale
}
