// The occupied cells of a small window. Each cell has a byte that also holds its ring, so looking
// at all six neighbors takes one read.
import ./grid { Grid }
import ./ring { Ring }
import ./small_window { InnerCell, SmallCell, area, offsets }
import ./window { Cell }

const occupied_flag: u8 = 64
const stacked_flag: u8 = 128

pub type SmallGrid { pub readonly bytes: [u8; area] = [0; area] }

pub fn SmallGrid.new() -> SmallGrid { SmallGrid {} }

pub SmallGrid is Grid {
  fn has(self, cell: Cell) -> Bool { @bytes[cell] & occupied_flag != 0 }
  fn ring(self, cell: Cell) -> Ring { u32(@bytes[cell] & 63) }
  fn offsets(self) -> [Int; 6] { offsets }
}

// Says whether a cell has more than one tile.
pub inline fn SmallGrid.is_stacked(self, cell: SmallCell) -> Bool { @bytes[cell] >= stacked_flag }

// Says whether a cell is occupied or on the rim.
pub inline fn SmallGrid.touches(self, cell: SmallCell) -> Bool { @bytes[cell] != 0 }

// Says whether some step from a cell has a stack of two or more on both flanks.
pub inline fn SmallGrid.has_tall_gate(self, cell: InnerCell) -> Bool {
  var tall: u32 = 0
  for side in 0..6 { tall |= u32(@is_stacked(cell + offsets[side])) << side }
  ring.gates(tall) != 0
}

// Adds a cell to the set, or takes it out again.
pub inline fn SmallGrid.toggle(edit self, cell: InnerCell) {
  @bytes[cell] ^= occupied_flag
  for side in 0..6 {
    @bytes[cell + offsets[side]] ^= u8(1) << ring.turned(side, 3)
  }
}

pub inline fn SmallGrid.toggle_stacked(edit self, cell: SmallCell) { @bytes[cell] ^= stacked_flag }
