// Finds the moves in which one tile carries another. This works in the caller's coordinates, and so
// on either kind of board.
part proofs/carries

import ./board { Board }
import ./hex { Direction, Hex }
import ./piece_table { PieceTable }
import ./proofs/terrain { Terrain, is_toward }
import ./ring { Ring, Side, all_sides, sides_of }
import ./rules { is_carry, is_safe_step }

pub data Carry { from: Hex, carrier: Hex, to: Hex }

// Carries are listed in order of their starts, and then of their carriers and their ends.
pub fn precedes(one: Carry, other: Carry) -> Bool {
  if one.from != other.from { return one.from.precedes(other.from) }
  if one.carrier != other.carrier { return one.carrier.precedes(other.carrier) }
  one.to.precedes(other.to)
}

// Says whether a hex's top tile is this owner's, and has the gait.
pub spec fn has_carrier(board: Board, pieces: PieceTable, owner: u16, hex: Hex) -> Bool {
  board.stack(hex).last() is some(tile)
    and tile.owner == owner
    and pieces.all.get(tile.piece) is some(gaits)
    and gaits.has(:carry)
}

// Says whether a carry is safe, and leaves the resting tile alone.
spec fn Carry.is_allowed(self, board: Board, resting: Hex?) -> Bool {
  @from != resting and @carrier != resting and is_carry(board.terrain(), @from, @carrier, @to)
}

// Says whether a heap has only gained carries by this carrier, which are allowed.
spec fn has_gained(
  before: [Carry],
  after: [Carry],
  board: Board,
  carrier: Hex,
  resting: Hex?,
) -> Bool {
  every carry in after {
    before.has(carry) or (carry.carrier == carrier and carry.is_allowed(board, resting))
  }
}

// Adds the carries by each of an owner's carriers to an empty heap.
internal fn find_all(
  board: Board,
  owner: u16,
  pieces: PieceTable,
  resting: Hex?,
  edit found: Heap<Carry>,
) {
  proved require found.is_empty()
  claim every carry in found.items() {
    carry.is_allowed(board, resting) and has_carrier(board, pieces, owner, carry.carrier)
  }

  board.each_top((hex, tile) => {
    invariant every carry in found.items() {
      carry.is_allowed(board, resting) and has_carrier(board, pieces, owner, carry.carrier)
    }

    if tile.owner == owner and pieces.is_carrier(tile.piece) {
      find(board, hex, resting, edit found)
    }
  })
}

// Adds each carry that the top tile of a hex could make, whatever its gaits are.
pub fn find(board: Board, carrier: Hex, resting: Hex?, edit found: Heap<Carry>) {
  claim has_gained((old found).items(), found.items(), board, carrier, resting)

  if carrier == resting or board.height(carrier) != 1 { return }

  (occupied, tall) = neighbors_of(board, carrier)
  open = ring.gates(tall) ^ all_sides
  landings = open & ~occupied
  if landings == 0 { return }

  for up in sides_of(open & occupied & ~tall) {
    invariant has_gained((old found).items(), found.items(), board, carrier, resting)

    from = carrier.neighbor(Direction.all[up])
    if from == resting or board.is_pinned(from) { continue }
    for down in sides_of(landings) {
      to = carrier.neighbor(Direction.all[down])
      prove has_bit(occupied, up) and not has_bit(tall, up) and not has_bit(ring.gates(tall), up)
      prove not has_bit(occupied, down) and not has_bit(ring.gates(tall), down)
      proof open_side_is_safe(board.terrain(), from, carrier, tall, up, from)
      proof open_side_is_safe(board.terrain(), from, carrier, tall, down, to)
      found.push(Carry { from, carrier, to }, precedes)
    }
  }
}

// Returns the sides of a hex that have a tile, and those that have more than one.
inline fn neighbors_of(board: Board, hex: Hex) -> (Ring, Ring) {
  spec land = board.terrain()
  claim has_taller(land, hex, 0, result.0, 6), has_taller(land, hex, 1, result.1, 6)

  var occupied: Ring = 0, tall: Ring = 0
  for side in 0..6 {
    invariant has_taller(land, hex, 0, occupied, side) and has_taller(land, hex, 1, tall, side)
    invariant every later in side..6 { not has_bit(occupied, later) and not has_bit(tall, later) }

    near = hex.neighbor(Direction.all[side])
    height = board.height(near)
    occupied |= u32(height > 0) << side
    tall |= u32(height > 1) << side
  }

  (occupied, tall)
}
