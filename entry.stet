// A move on a small board, packed into a word so that one addition takes it a step further.
//
// From the lowest, its bytes are the cell where it ends, that cell's column and row, the column and
// row where it starts, its Trail, and two bytes of detail for that.
import ./hex
import ./ring { Side }
import ./small_window { SmallCell, area, offsets, width }

pub type Entry = u64

pub const size = 8
pub const end_column_byte = 1
pub const end_row_byte = 2
pub const start_column_byte = 3
pub const start_row_byte = 4

// How to find a move's path again.
pub type Trail =
  // It's a straight line.
  | straight
  // It's an earlier move's path and one more step. The detail is how many moves earlier.
  | follows
  // It slides with no choice after the first step. The detail is twice the steps, plus 1 if it
  // sets out by the second of its two slides.
  | coasts
  // A general search has it. The detail is the number of its arrival there.
  | searched

// A move is the bits of where it leaves, of where it arrives, and of its trail.
pub inline fn leaving(cell: SmallCell) -> u64 { u64(arriving[cell] >> 8) << 24 }

pub const arriving = arrivals()

fn arrivals() -> [u32; area] {
  var table = [u32(0); area]
  for cell in 0..area {
    table[cell] = u32(cell + cell % width * 0x100 + cell / width * 0x1_0000)
  }

  table
}

pub inline fn standing_at(cell: SmallCell) -> Entry { leaving(cell) | arriving[cell] }

// Returns what to add to a move, with wrapping, to extend it to one side.
pub fn step(side: Side) -> u64 {
  way = hex.Direction.all[side]
  u64.wrap(offsets[side] + way.q * 0x100 + way.r * 0x1_0000)
}

pub const steps: [u64; 6] = [step(0), step(1), step(2), step(3), step(4), step(5)]

pub inline fn trail(kind: Trail, detail: u16) -> u64 {
  (u64(Int(kind)) << 40) | (u64(detail) << 48)
}

pub inline fn end_of(move: Entry) -> SmallCell { Int(move & 255) }

pub inline fn start_of(move: Entry) -> SmallCell {
  Int((move >> 32) & 15) * width + Int((move >> 24) & 15)
}

pub inline fn trail_of(move: Entry) -> Trail { Trail.all[Int((move >> 40) & 3)] }

pub inline fn detail_of(move: Entry) -> Size { Int(move >> 48) }
