// Places a block of tiles one at a time, row by row, and lists their moves once. It prints how many
// there are, and then the whole program's peak memory in bytes.
import boardless { Cluster, Gait, Hex, Moves, Tile }
import unix { Process }

data Usage {}

fn gait_named(name: Str) -> Gait {
  match name {
    "hop" => :hop
    "step" => :creep(1)
    "ladybug" => :route([:onto, :onto, :down])
    else => fail Usage {}
  }
}

fn main() {
  [gait, width, height] = Env.args() else fail Usage {}
  var cluster = Cluster.new([[gait_named(gait)]]), moves = Moves.new()
  for r in 0..(height.to_int() else fail Usage {}) {
    for q in 0..(width.to_int() else fail Usage {}) {
      cluster.place(Hex(q, r), Tile { piece: 0, owner: 0 })
    }
  }

  cluster.generate(0, edit moves)
  :ok(_, _, peak) = Process.resource_usage() else panic("the peak memory isn't known")
  Console.print("{moves.size()} {peak}")
}
