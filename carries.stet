// Finds the moves in which one tile carries another. This works in the caller's coordinates, and so
// on either kind of board.
import ./board { Board }
import ./hex { Direction, Hex }
import ./ring { Ring, sides_of }
import ./rules { is_carry }

pub data Carry { from: Hex, carrier: Hex, to: Hex }

// Says whether one carry is listed before another.
pub inline fn Carry.precedes(self, other: Carry) -> Bool { @rank() < other.rank() }

inline fn Carry.rank(self) -> (Int, Int, Int, Int, Int, Int) {
  (@from.r, @from.q, @carrier.r, @carrier.q, @to.r, @to.q)
}

// Adds each carry that the top tile of a hex could make, whatever its gaits are.
pub fn find(board: Board, carrier: Hex, resting: Hex?, edit found: List<Carry>) {
  claim (old found).is_prefix_of(found)
  claim every index in (old found).size..found.size {
    spec carry = found[index]
    carry.carrier == carrier
      and carry.from != resting
      and carrier != resting
      and is_carry(board.terrain(), carry.from, carrier, carry.to)
  }

  if carrier == resting or board.height(carrier) != 1 { return }

  // Only two stacks of two or more can block a step to or from the top of a tile.
  (occupied, tall) = neighbors_of(board, carrier)
  open = ring.gates(tall) ^ 63
  landings = open & ~occupied
  if landings == 0 { return }

  for up in sides_of(open & occupied & ~tall) {
    from = carrier.neighbor(Direction.all[up])
    if from == resting or board.is_pinned(from) { continue }
    for down in sides_of(landings) {
      found.push(Carry { from, carrier, to: carrier.neighbor(Direction.all[down]) })
    }
  }
}

// Returns the sides of a hex that have a tile, and those that have more than one.
inline fn neighbors_of(board: Board, hex: Hex) -> (Ring, Ring) {
  var occupied: Ring = 0, tall: Ring = 0
  for side in 0..6 {
    height = board.height(hex.neighbor(Direction.all[side]))
    occupied |= u32(height > 0) << side
    tall |= u32(height > 1) << side
  }

  (occupied, tall)
}
