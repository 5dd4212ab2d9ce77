// A hash of a position that ignores drift.
//
// It's the exclusive or of a term for each tile, as in Zobrist hashing, so a move changes just two
// terms. A term depends on where the tile is relative to the anchor, which is the cluster's first
// hex and so drifts with it. The window plays no part.
import ./hex { Hex }
import ./tile { Tile }

pub type PositionKey { pub readonly anchor: Hex, pub readonly value: u64 }

// Returns the key of no tiles.
pub fn PositionKey.new(anchor: Hex) -> PositionKey { PositionKey { anchor, value: 0 } }

// Adds a tile to the key, or takes it out again.
pub fn PositionKey.toggle(edit self, hex: Hex, level: u32, tile: Tile) {
  @value ^= term(@anchor, hex, level, tile)
}

// Returns a hash that, unlike the key, also tells where the cluster is.
pub fn PositionKey.stamp(self) -> u64 {
  @value ^ mix(mix(u64.wrap(@anchor.q)) ^ u64.wrap(@anchor.r))
}

fn term(anchor: Hex, hex: Hex, level: u32, tile: Tile) -> u64 {
  // No window is 2^31 cells across, so each half of the word has room for its distance.
  place = u64.wrap(hex.q - anchor.q) +% (u64.wrap(hex.r - anchor.r) <<% 32)
  contents = (u64(level) << 32) | (u64(tile.owner) << 16) | u64(tile.piece)
  mix(mix(place) ^ contents)
}

// This is SplitMix64's step. Each bit of the input affects every bit of the result.
fn mix(input: u64) -> u64 {
  var bits = input +% 0x9e37_79b9_7f4a_7c15
  bits = (bits ^ (bits >> 30)) *% 0xbf58_476d_1ce4_e5b9
  bits = (bits ^ (bits >> 27)) *% 0x94d0_49bb_1331_11eb
  bits ^ (bits >> 31)
}

// A tile adds the same to the key if it and the anchor have drifted together.
pub proof fn drift_is_ignored(
  anchor: Hex,
  hex: Hex,
  new_anchor: Hex,
  new_hex: Hex,
  level: u32,
  tile: Tile,
) {
  require new_hex.q - hex.q == new_anchor.q - anchor.q
  require new_hex.r - hex.r == new_anchor.r - anchor.r

  claim term(new_anchor, new_hex, level, tile) == term(anchor, hex, level, tile)
}
