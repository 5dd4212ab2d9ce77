// A hash of a position that ignores drift.
//
// It's the exclusive or of a term for each tile, as in Zobrist hashing, so a move changes just two
// terms. A term depends on where the tile is relative to the anchor, which is the cluster's first
// hex and so drifts with it. The window plays no part.
import ./hex { Hex }
import ./small_window { SmallCell, SmallWindow, area, width }
import ./tile { Level, Tile }

const anchor_salt: u64 = 0x6a09_e667_f3bc_c908

pub type PositionKey { pub readonly anchor: Hex, pub readonly value: u64, anchor_hash: u64 }

// Returns the key of no tiles.
pub inline fn PositionKey.new(anchor: Hex) -> PositionKey {
  PositionKey { anchor, value: 0, anchor_hash: hash_of(anchor) }
}

// Without the salt this has the form of a term, with q as its place and r as its contents, and so a
// tile could cancel it in a stamp.
inline fn hash_of(anchor: Hex) -> u64 {
  mix(mix(u64.wrap(anchor.q) ^ anchor_salt) ^ u64.wrap(anchor.r))
}

// Adds a tile to the key, or takes it out again.
pub inline fn PositionKey.toggle(edit self, hex: Hex, level: Level, tile: Tile) {
  @value ^= term(@anchor, hex, level, tile)
}

// Like toggle, for a tile in a cell of a small window, in which the anchor comes no later.
pub inline fn PositionKey.toggle_cell(
  edit self,
  anchor: SmallCell,
  cell: SmallCell,
  level: Level,
  tile: Tile,
) {
  // The table gives the same term as `toggle` adds for the cell's hex, wherever the window is.
  claim every window: SmallWindow {
    @value == old @value ^ term(window.hex_of(anchor), window.hex_of(cell), level, tile)
  }

  claim @anchor == old @anchor

  proof table_has_each_place(anchor, cell)
  @value ^= mix(near.places[spread(cell) - spread(anchor)] ^ contents(level, tile))
}

// Returns a hash that, unlike the key, also tells where the cluster is.
pub inline fn PositionKey.stamp(self) -> u64 { @value ^ @anchor_hash }

inline fn term(anchor: Hex, hex: Hex, level: Level, tile: Tile) -> u64 {
  mix(place(hex.q - anchor.q, hex.r - anchor.r) ^ contents(level, tile))
}

// No window is 2^31 cells across, so each half of the word has room for its distance.
inline fn place(columns: Int, rows: Int) -> u64 {
  mix(u64.wrap(columns) +% (u64.wrap(rows) <<% 32))
}

inline fn contents(level: Level, tile: Tile) -> u64 {
  (u64(level) << 32) | (u64(tile.owner) << 16) | u64(tile.piece)
}

// Numbers a cell as if its window were twice as wide, so that a difference tells east from west.
inline fn spread(cell: SmallCell) -> Int { cell + (cell & ~(width - 1)) }

type PlaceTable { places: [u64; 2 * area] }
  claim every index in 0..2 * area { @places[index] == place_numbered(index) }

const near = place_table()

fn place_table() -> PlaceTable {
  var table = [u64(0); 2 * area]
  for index in 0..2 * area { table[index] = place_numbered(index) }
  PlaceTable { places: table }
}

fn place_numbered(index: Size) -> u64 {
  rows = (index + width) / (2 * width)
  place(index - 2 * width * rows, rows)
}

// This is SplitMix64's step. Each bit of the input affects every bit of the result.
inline fn mix(input: u64) -> u64 {
  var bits = input +% 0x9e37_79b9_7f4a_7c15
  bits = (bits ^ (bits >> 30)) *% 0xbf58_476d_1ce4_e5b9
  bits = (bits ^ (bits >> 27)) *% 0x94d0_49bb_1331_11eb
  bits ^ (bits >> 31)
}

// A tile adds the same to the key if it and the anchor have drifted together.
pub proof fn drift_is_ignored(
  anchor: Hex,
  hex: Hex,
  new_anchor: Hex,
  new_hex: Hex,
  level: Level,
  tile: Tile,
) {
  require new_hex.q - hex.q == new_anchor.q - anchor.q
  require new_hex.r - hex.r == new_anchor.r - anchor.r

  claim term(new_anchor, new_hex, level, tile) == term(anchor, hex, level, tile)
}

proof fn table_has_each_place(anchor: SmallCell, cell: SmallCell) {
  claim if spread(anchor) <= spread(cell) {
    near.places[spread(cell) - spread(anchor)]
      == place(cell % width - anchor % width, cell / width - anchor / width)
  }

  prove spread(cell) == cell % width + 2 * width * (cell / width) by bits
  prove spread(anchor) == anchor % width + 2 * width * (anchor / width) by bits

  index = spread(cell) - spread(anchor)
  if index >= 0 {
    prove (index + width) / (2 * width) == cell / width - anchor / width
    prove near.places[index] == place_numbered(index)
  }
}
