// The ways that a tile can slide on a small board.
//
// Sliding is nearly always along a track with no branches, since an empty cell has two slides, one
// each way along the rim, or none. The exception is a junction, which lies between two opposite
// tiles and has four. So one byte for each cell says where a tile goes next.
import ./ring
import ./small_grid { SmallGrid }
import ./small_window { InnerCell, SmallCell, area, offsets }

// A cell's bend is the sum of the offsets of its two slides, plus this, which makes it positive.
const bias = 32

// A junction's bend is this plus its slides.
const junction_flag: u8 = 128

const bend_by_ring: [u8; 64] = bend_table()

fn bend_table() -> [u8; 64] {
  var bends = [u8(0); 64]
  for occupied in 0..64 {
    slides = ring.slides(u32(occupied))
    var sum = bias
    ring.each_side(slides, side => sum += offsets[side])
    bends[occupied] = if slides.count_ones() > 2 { junction_flag + u8(slides) } else { u8(sum) }
  }

  bends
}

// An occupied cell's bend means nothing, but no slide leads there.
pub type Tracks { bends: [u8; area] = [0; area] }

pub fn Tracks.new() -> Tracks { Tracks {} }

pub inline fn Tracks.lay(edit self, grid: SmallGrid) {
  for cell in 0..area { @bends[cell] = bend_by_ring[grid.bytes[cell] & 63] }
}

// Calls `follow` with the tracks as they are once a cell of the grid is empty.
pub inline fn Tracks.without<T: Owned>(
  edit self,
  grid: SmallGrid,
  cell: InnerCell,
  follow: fn(Tracks) -> T,
) -> T {
  above = @bends.load_le16(cell + offsets[4])
  beside = @bends.load_le32(cell + offsets[3])
  below = @bends.load_le16(cell + offsets[2])
  for side in 0..6 {
    near = cell + offsets[side]
    @bends[near] = bend_by_ring[u32(grid.bytes[near]) & ring.all_but_opposite(side)]
  }

  answer = follow(self)
  @bends.store_le16(cell + offsets[4], above)
  @bends.store_le32(cell + offsets[3], beside)
  @bends.store_le16(cell + offsets[2], below)
  answer
}

pub inline fn Tracks.is_junction(self, cell: SmallCell) -> Bool { @bends[cell] >= junction_flag }

pub inline fn Tracks.either_is_junction(self, one: SmallCell, other: SmallCell) -> Bool {
  @bends[one] | @bends[other] >= junction_flag
}

// Returns where a tile slides next from a cell that isn't a junction. One of the cell's two slides
// leads back to the previous cell, so the other is what's left of their sum.
pub inline fn Tracks.next(self, previous: SmallCell, cell: SmallCell) -> SmallCell {
  (2 * cell - previous - bias) + @bends[cell]
}

// Visits the cells that a tile can slide on to, in order. From a junction, one is the previous
// cell.
pub inline fn Tracks.each_next(self, previous: SmallCell, cell: SmallCell, visit: fn(SmallCell)) {
  if not @is_junction(cell) { return visit(@next(previous, cell)) }

  var slides = u32(@bends[cell] - junction_flag)
  for _ in 0..4 {
    visit(cell + offsets[slides.trailing_zeros()])
    slides &= slides - 1
  }
}
