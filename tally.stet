// What a cluster notes as it changes, so as not to work it out from the board.
part proofs/tally

import ./hex { Hex }
import ./piece_table { PieceTable }
import ./tile { Tile }
import ./tile_list { stack_in }

pub type Tally {
  pub readonly carrier_count: Size = 0,  // Without any, listing moves needn't look for them.

  // Where a tile landed, if the last change was a move. The others were whole without that tile,
  // so there's no need to look for a pin before it moves again.
  pub readonly last_landing: Hex? = none,

  // For proofs: each tile's hex, in any order. A cluster claims that this agrees with both its
  // stacks and its `tile_count`. That shows that the count is right, and so that no tile is lost
  // when a count of 0 lets it start a new board.
  pub readonly tile_hexes: ProofOnly<List<Hex>> = proof_only([]),
}

pub fn Tally.new() -> Tally { Tally {} }

pub inline fn Tally.add(edit self, tiles: [(Hex, Tile)], pieces: PieceTable) {
  @carrier_count += tiles.count(((_, tile)) => pieces.is_carrier(tile.piece))
  @last_landing = none
  @tile_hexes = proof_only(@tile_hexes + hexes_of(tiles))
}

pub inline fn Tally.remove(edit self, hex: Hex, tile: Tile, pieces: PieceTable) {
  @carrier_count -= Int(pieces.is_carrier(tile.piece))
  @last_landing = none
  @tile_hexes = proof_only(without_one(@tile_hexes, hex))
}

pub inline fn Tally.move(edit self, from: Hex, to: Hex) {
  @last_landing = to
  @tile_hexes = proof_only(without_one(@tile_hexes, from) + [to])
}
