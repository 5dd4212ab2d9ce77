// The ways that a tile can slide on a small board.
//
// Sliding is nearly always along a track with no branches, since an empty cell has two slides, one
// each way along the rim, or none. The exception is a junction, which lies between two opposite
// tiles and has four. So one byte for each cell says where a tile goes next.
part proofs/tracks

import ./grid { Grid, shows }
import ./proofs/stepping
import ./proofs/terrain { Terrain, no_cell }
import ./ring { Ring, all_sides }
import ./rules
import ./small_grid { SmallGrid }
import ./small_window { InnerCell, SmallCell, area, offsets, width }

// A cell's bend is the sum of the offsets of its two slides, plus this, which makes it positive.
const bias = 32

// A junction's bend is this plus its slides.
const junction_flag: u8 = 128

const bend_by_ring: [u8; 64] = bend_table()

fn bend_table() -> [u8; 64] {
  var bends = [u8(0); 64]
  for occupied in 0..64 {
    slides = ring.slides(u32(occupied))
    var sum = bias
    ring.each_side(slides, side => sum += offsets[side])
    bends[occupied] = if slides.count_ones() > 2 { junction_flag + u8(slides) } else { u8(sum) }
  }

  bends
}

// An occupied cell's bend means nothing, but no slide leads there.
pub type Tracks {
  bends: [u8; area] = [bias; area],

  // For proofs: the position, and the cell whose tile is in the air.
  pub readonly land: ProofOnly<Terrain> = proof_only(Terrain.empty()),
  pub readonly lifted: ProofOnly<Int> = proof_only(no_cell),
}
  claim every cell in 0..area { @bends[cell] == bend_by_ring[ring_of(@land, @lifted, cell)] }

// The bends around a cell, as they were before its tile was lifted.
pub type Saved { above: u16, beside: u32, below: u16 }

pub fn Tracks.new() -> Tracks { Tracks {} }

internal inline fn Tracks.lay(edit self, grid: SmallGrid, land: ProofOnly<Terrain>) {
  proved require shows(grid, land, no_cell)
  claim @land == land, @lifted == no_cell

  for cell in 0..area {
    proof grid_has_ring(grid, land, cell)
    @bends[cell] = bend_by_ring[grid.bytes[cell] & all_sides]
  }

  @land = land
  @lifted = proof_only(no_cell)
}

// Makes the tracks as they are once a cell of the grid is empty.
internal inline fn Tracks.lift(edit self, grid: SmallGrid, cell: InnerCell) -> ignorable Saved {
  proved require shows(grid, @land, no_cell), @lifted == no_cell, @land.height(cell) == 1
  claim @land == old @land, @lifted == cell, is_saved(result, @land, cell)

  saved = Saved {
    above: @bends.load_le16(cell + offsets[4]),
    beside: @bends.load_le32(cell + offsets[3]),
    below: @bends.load_le16(cell + offsets[2]),
  }

  for side in 0..6 {
    invariant every other in 0..area {
      spec is_done = any done in 0..side { other == cell + offsets[done] }
      @bends[other] == bend_by_ring[ring_of(@land, if is_done { cell } else { no_cell }, other)]
    }

    near = cell + offsets[side]
    proof ring_loses_lifted(grid, @land, cell, side)
    @bends[near] = bend_by_ring[u32(grid.bytes[near]) & ring.all_but_opposite(side)]
  }

  proof other_rings_are_kept(@land, cell)
  @lifted = proof_only(cell)
  saved
}

// Undoes `lift`.
internal inline fn Tracks.put_back(edit self, cell: InnerCell, saved: Saved) {
  proved require @lifted == cell, is_saved(saved, @land, cell)
  claim @land == old @land, @lifted == no_cell

  @bends.store_le16(cell + offsets[4], saved.above)
  @bends.store_le32(cell + offsets[3], saved.beside)
  @bends.store_le16(cell + offsets[2], saved.below)
  proof other_rings_are_kept(@land, cell)
  @lifted = proof_only(no_cell)
}

pub inline fn Tracks.is_junction(self, cell: SmallCell) -> Bool { @bends[cell] >= junction_flag }

pub inline fn Tracks.either_is_junction(self, one: SmallCell, other: SmallCell) -> Bool {
  claim result == (@is_junction(one) or @is_junction(other))

  @bends[one] | @bends[other] >= junction_flag
}

// Returns where a tile slides next from a cell that isn't a junction. One of the cell's two slides
// leads back to the previous cell, so the other is what's left of their sum.
pub inline fn Tracks.next(self, previous: SmallCell, cell: SmallCell) -> SmallCell {
  claim result == onward(@land, @lifted, previous, cell)
  claim if is_slide(@land, @lifted, previous, cell) and not @is_junction(cell) {
    is_slide(@land, @lifted, cell, result) and result != previous
  }

  proof track_goes_on(@land, @lifted, previous, cell)
  (2 * cell - previous - bias) + @bends[cell]
}

// Returns the four sides to which a tile can slide from a junction.
pub inline fn Tracks.ways_out(self, junction: SmallCell) -> Ring {
  claim result == ring.slides(ring_of(@land, @lifted, junction)), result.count_ones() == 4

  proof table_is_right(ring_of(@land, @lifted, junction))
  u32(@bends[junction] - junction_flag)
}

// Says whether the tile from `lifted` can slide from one cell to the next: both are empty, and just
// one of the two that flank them isn't.
pub spec fn is_slide(land: Terrain, lifted: Int, from: Int, to: Int) -> Bool {
  opaque

  any side in 0..6 {
    to == from + offsets[side] and slides_toward(land, lifted, from, side)
  }
}

spec fn slides_toward(land: Terrain, lifted: Int, from: Int, side: Int) -> Bool {
  require 0 <= side < 6

  land.height_without(lifted, from) == 0
    and land.height_without(lifted, from + offsets[side]) == 0
    and (land.height_without(lifted, from + offsets[(side + 5) % 6]) > 0)
      != (land.height_without(lifted, from + offsets[(side + 1) % 6]) > 0)
}
