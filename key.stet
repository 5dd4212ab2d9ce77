// A hash of a position that ignores drift.
//
// It's the exclusive or of a term for each tile, as in Zobrist hashing, so a move changes just two
// terms. A term depends on where the tile is relative to the anchor, which is the cluster's first
// hex and so drifts with it. The window plays no part.
part proofs/key

import ./hex { Hex }
import ./small_window { SmallCell, SmallWindow, area, width }
import ./tile { Level, Tile }

const anchor_salt: u64 = 0x6a09_e667_f3bc_c908

// A tile, and where it is.
pub data Placed { hex: Hex, level: Level, tile: Tile }

pub type PositionKey {
  pub readonly anchor: Hex,
  pub readonly value: u64,
  anchor_hash: u64,
  pub readonly tiles: ProofOnly<SpecSet<Placed>> = proof_only(SpecSet<Placed>()),
}
  claim @value == total(@anchor, @tiles)

// Returns the key of no tiles.
pub inline fn PositionKey.new(anchor: Hex) -> PositionKey {
  claim result.anchor == anchor, result.value == 0
  claim every placed: Placed { not result.tiles.has(placed) }

  PositionKey { anchor, value: 0, anchor_hash: hash_of(anchor) }
}

// Without the salt this has the form of a term, with q as its place and r as its contents, and so a
// tile could cancel it in a stamp.
inline fn hash_of(anchor: Hex) -> u64 {
  mix(mix(u64.wrap(anchor.q) ^ anchor_salt) ^ u64.wrap(anchor.r))
}

// Adds a tile to the key, or takes it out again.
pub inline fn PositionKey.toggle(edit self, hex: Hex, level: Level, tile: Tile) {
  claim is_toggled(old self, self, Placed { hex, level, tile })

  @value ^= term(@anchor, hex, level, tile)
  @tiles = proof_only(toggled(@anchor, @tiles, Placed { hex, level, tile }))
}

// Like toggle, for a tile in a cell of a small window, in which the anchor comes no later.
internal inline fn PositionKey.toggle_cell(
  edit self,
  window: ProofOnly<SmallWindow>,
  anchor: SmallCell,
  cell: SmallCell,
  level: Level,
  tile: Tile,
) {
  spec placed = Placed { hex: window.hex_of(cell), level, tile }
  proved require window.hex_of(anchor) == @anchor
  claim is_toggled(old self, self, placed)

  proof table_has_each_place(anchor, cell)
  cell_term = mix(near.places[spread(cell) - spread(anchor)] ^ contents(level, tile))

  // The table gives the same term as `toggle` adds, wherever the window is.
  prove cell_term == term(@anchor, window.hex_of(cell), level, tile)
  @value ^= cell_term
  @tiles = proof_only(toggled(@anchor, @tiles, Placed { hex: window.hex_of(cell), level, tile }))
}

pub spec fn is_toggled(before: PositionKey, after: PositionKey, placed: Placed) -> Bool {
  after.anchor == before.anchor and every other: Placed {
    after.tiles.has(other) == (before.tiles.has(other) != (other == placed))
  }
}

// Returns a hash that, unlike the key, also tells where the cluster is.
pub inline fn PositionKey.stamp(self) -> u64 { @value ^ @anchor_hash }

inline fn term(anchor: Hex, hex: Hex, level: Level, tile: Tile) -> u64 {
  mix(place(hex.q -% anchor.q, hex.r -% anchor.r) ^ contents(level, tile))
}

// No window is 2^31 cells across, so each half of the word has room for its distance.
inline fn place(columns: Int, rows: Int) -> u64 {
  mix(u64.wrap(columns) +% (u64.wrap(rows) <<% 32))
}

inline fn contents(level: Level, tile: Tile) -> u64 {
  (u64(level) << 32) | (u64(tile.owner) << 16) | u64(tile.piece)
}

// Numbers a cell as if its window were twice as wide, so that a difference tells east from west.
inline fn spread(cell: SmallCell) -> Int { cell + (cell & ~(width - 1)) }

type PlaceTable { places: [u64; 2 * area] }
  claim every index in 0..2 * area { @places[index] == place_numbered(index) }

const near = place_table()

fn place_table() -> PlaceTable {
  var table = [u64(0); 2 * area]
  for index in 0..2 * area { table[index] = place_numbered(index) }
  PlaceTable { places: table }
}

fn place_numbered(index: Size) -> u64 {
  rows = (index + width) / (2 * width)
  place(index - 2 * width * rows, rows)
}

// This is SplitMix64's step. Each bit of the input affects every bit of the result.
inline fn mix(input: u64) -> u64 {
  var bits = input +% 0x9e37_79b9_7f4a_7c15
  bits = (bits ^ (bits >> 30)) *% 0xbf58_476d_1ce4_e5b9
  bits = (bits ^ (bits >> 27)) *% 0x94d0_49bb_1331_11eb
  bits ^ (bits >> 31)
}
