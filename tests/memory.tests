// What a list of moves takes from the heap. test/memory.sh measures whole programs.
import boardless { Cluster, Gait, Hex, Moves, Piece, Step, Tile }
import random { Rng }
import sim
import ./positions { large_board_owner }

const mover = large_board_owner

fn random_gait(edit rng: Rng) -> Gait {
  match rng.below(8) {
    0 => :creep(rng.below(4))
    1 => :roam
    2 => :hop
    3 => :climb
    4 => :carry
    5 => :route(List.filled(rng.between(1, 3), Step.onto) + [:down])
    else => :route(List.filled_by(rng.below(5), _ => Step.all[rng.below(3)]))
  }
}

// Returns a block that's thick or thin. The mover has all of its tiles but a border of any depth.
fn random_block(piece: Piece, edit rng: Rng) -> Cluster {
  var cluster = Cluster.new([piece])
  height = rng.between(2, 30)
  width = 900 / height
  border = rng.below(4)
  for r in 0..height {
    for q in 0..width {
      is_inside = border <= q < width - border and border <= r < height - border
      cluster.place(Hex(q, r), Tile { piece: 0, owner: if is_inside { mover } else { mover + 1 } })
    }
  }

  cluster
}

// Returns the most that README.md allows for each of a piece's moves.
fn bytes_per_move(piece: Piece) -> Int {
  32 + piece.sum(gait => match gait {
    :route(steps) => 16 * steps.size
    :carry => 56 + 2 * 48  // Two carriers may be able to make one move.
    else => 16
  })
}

test "beyond its window, a list's memory follows its number of moves" (seed: u32) {
  var rng = random.new(seed), moves = Moves.new()
  piece = List.filled_by(rng.between(1, 2), _ => random_gait(edit rng))
  cluster = random_block(piece, edit rng)

  // An owner with no tiles makes room for just the window.
  cluster.generate(0, edit moves)
  allocated = sim.bytes_allocated(() => cluster.generate(mover, edit moves))

  // A list that grows by doubling asks for up to four times what it holds. One more move's worth is
  // for the search that's under way.
  expect allocated <= 4 * (moves.size() + 1) * bytes_per_move(piece)
}
