import random
import ./tests/positions { pieces, random_position }
import ./window { Window }

fn moves_with_paths(moves: Moves) -> List<(Move, List<Hex>)> {
  List.filled_by(moves.size(), index => (moves.at(index), moves.path(index)))
}

// The window is put where the cluster is right against each margin in turn, and is made wider too.
test "moving the window changes no hex, move, path or key" (seed: u32) {
  var rng = random.new(seed), position = random_position(edit rng, rng.between(1, 24))
  var moves = Moves.new()
  position.cluster.generate(0, edit moves)
  expected = moves_with_paths(moves)
  key = position.cluster.key()

  hexes = position.model.hexes()
  low = Hex(hexes.map(hex => hex.q).min() else 0, hexes[0].r)
  high = Hex(hexes.map(hex => hex.q).max() else 0, hexes[hexes.size - 1].r)
  for window in [
    window_at(Hex(low.q - 2, low.r - 2)),
    window_at(Hex(high.q - 29, low.r - 2)),
    window_at(Hex(low.q - 2, high.r - 29)),
    window_at(Hex(high.q - 29, high.r - 29)),
    Window.around(Hex(low.q - 70, low.r), high),
  ] {
    position.cluster.board.move_window(window)
    position.cluster.generate(0, edit moves)
    position.expect_same_tiles()
    expect moves_with_paths(moves) == expected
    expect position.cluster.key() == key

    // A list that was filled earlier still reads the same, and its moves can still be played.
    position.cluster.board.recenter()
    expect moves_with_paths(moves) == expected
    if rng.choice(moves.list()) is some(move) { position.cluster.undo(position.cluster.play(move)) }
  }
}

// Returns a window of 32 by 32 cells.
fn window_at(corner: Hex) -> Window {
  center = Hex(corner.q + 15, corner.r + 15)
  window = Window.around(center, center)
  expect window.corner == corner and window.area() == 32 * 32
  window
}

test "the count of holes follows each change" {
  var cluster = positions.drawn(". 1 1 1\n1 . 1 . 1\n1 1 1 1 .")
  expect cluster.board.hole_count == 1
  cluster.place(Hex(4, 0), Tile { piece: 0, owner: 0 })
  expect cluster.board.hole_count == 2
  cluster.place(Hex(1, 1), Tile { piece: 0, owner: 0 })
  expect cluster.board.hole_count == 1
  cluster.remove(Hex(2, 1))
  expect cluster.board.hole_count == 1
  cluster.remove(Hex(2, 0))
  expect cluster.board.hole_count == 0
}
