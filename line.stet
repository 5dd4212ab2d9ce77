// Straight paths, which a list of moves stores by their ends alone.
import ./hex { Hex }
import ./proofs/terrain { is_toward }

// Returns the hexes on the straight line between two, with both of its ends.
pub fn between(from: Hex, to: Hex) -> List<Hex> {
  claim result == line_between(from, to)

  var hexes: List<Hex> = [from], hex = from
  while hex != to {
    invariant hex == on_line(from, to, hexes.size - 1)

    hex = Hex(hex.q + (to.q - hex.q).sign(), hex.r + (to.r - hex.r).sign())
    hexes.push(hex)
  }

  hexes
}

pub spec fn line_between(from: Hex, to: Hex) -> [Hex] {
  opaque

  claim result.size == length(from, to) + 1
  claim every index, hex in result { hex == on_line(from, to, index) }

  range_list(0, length(from, to) + 1).map(index => on_line(from, to, index))
}

spec fn on_line(from: Hex, to: Hex, steps: Int) -> Hex {
  most = max(steps, 0)
  Hex {
    q: min(max(to.q, from.q - most), from.q + most),
    r: min(max(to.r, from.r - most), from.r + most),
  }
}

spec fn length(from: Hex, to: Hex) -> Int {
  max(max(to.q - from.q, from.q - to.q), max(to.r - from.r, from.r - to.r))
}

pub proof fn goes_forward(path: [Hex], side: Int, end: Int) {
  require 0 <= side < 6, 0 <= end < path.size
  require every i in 1..path.size { is_toward(path[i - 1], side, path[i]) }
  claim path[end].q - path[0].q == match side {
    0 | 5 => end
    2 | 3 => -end
    else => 0
  }

  claim path[end].r - path[0].r == match side {
    1 | 2 => end
    4 | 5 => -end
    else => 0
  }

  if end > 0 { goes_forward(path, side, end - 1) }
}

// So a straight path can be found again from its ends.
pub proof fn is_between_its_ends(path: [Hex], side: Int) {
  require 0 <= side < 6, path.size >= 1
  require every i in 1..path.size { is_toward(path[i - 1], side, path[i]) }

  spec line = line_between(path[0], path[path.size - 1])
  claim path == line

  goes_forward(path, side, path.size - 1)
  prove every i in 0..path.size { path[i] == line[i] }
}
