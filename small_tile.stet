// A tile on a small board is packed into a byte, with its owner above its piece.
import ./piece_table
import ./tile { Tile }

pub const piece_count = piece_table.styled_count

// The owner after the last means no tile.
pub const owner_count = 7
pub const no_tile: u8 = 255

// Returns none if the tile doesn't fit.
pub inline fn pack(tile: Tile) -> u8? {
  claim (result is not none) == (tile.piece < 32 and tile.owner < 7)
  claim if result is some(packed) { packed != no_tile and unpack(packed) == tile }

  if tile.piece >= piece_count or tile.owner >= owner_count { return none }
  u8(tile.owner * piece_count + tile.piece)
}

pub inline fn unpack(packed: u8) -> Tile {
  Tile { piece: packed % piece_count, owner: packed / piece_count }
}
