// A move on a small board, packed into a word so that one addition takes it a step further.
//
// From the lowest, its bytes are the cell where it ends, that cell's column and row, the column and
// row where it starts, its Trail, and two bytes of detail for that.
import ./hex { Hex }
import ./ring { Side }
import ./small_window { SmallCell, SmallWindow, area, is_inner, offsets, width }

pub type Entry = u64

pub const size = 8
const end_column_byte = 1
const end_row_byte = 2
const start_column_byte = 3
const start_row_byte = 4

// How to find a move's path again.
pub type Trail =
  // It's a straight line.
  | straight
  // It's an earlier move's path and one more step. The detail is how many moves earlier.
  | follows
  // It slides with no choice after the first step. The detail is twice the steps, plus 1 if it
  // sets out by the second of its two slides.
  | coasts
  // A general search has it. The detail is the number of its arrival there.
  | searched

// Says whether a move's columns and rows are those of the cells where it starts and ends.
pub spec fn is_packed(move: Entry) -> Bool {
  (move >> 8) & 255 == end_of(move) % width
    and (move >> 16) & 255 == end_of(move) / width
    and (move >> 24) & 255 < width
    and (move >> 32) & 255 < width
}

pub spec fn is_entry(move: Entry, start: Int, end: Int, kind: Trail, detail: Int) -> Bool {
  is_packed(move)
    and start_of(move) == start
    and end_of(move) == end
    and trail_of(move) == kind
    and detail_of(move) == detail
}

// A move is the bits of where it leaves, of where it arrives, and of its trail.
pub inline fn of(
  start: SmallCell,
  end: SmallCell,
  kind: Trail = :straight,
  detail: u16 = 0,
) -> Entry {
  claim is_entry(result, start, end, kind, detail)

  proof table_has_cell(start)
  proof table_has_cell(end)
  joined(arriving[start], arriving[end], u8(Int(kind)), detail)
}

inline fn joined(start: u32, end: u32, kind: u8, detail: u16) -> Entry {
  proved require start < 1 << 24, end < 1 << 24
  claim result & 0xff_ffff == end, (result >> 24) & 0xffff == start >> 8
  claim (result >> 40) & 255 == kind, result >> 48 == detail

  (u64(start >> 8) << 24) | (u64(kind) << 40) | (u64(detail) << 48) | end
}

proof fn table_has_cell(cell: SmallCell) {
  claim arriving[cell] == cell + cell % width * 0x100 + cell / width * 0x1_0000
}

const arriving = arrivals()

fn arrivals() -> [u32; area] {
  var table = [u32(0); area]
  for cell in 0..area {
    table[cell] = u32(cell + cell % width * 0x100 + cell / width * 0x1_0000)
  }

  table
}

// Returns what to add to a move, with wrapping, to extend it to one side.
fn step(side: Side) -> u64 {
  way = hex.Direction.all[side]
  u64.wrap(offsets[side] + way.q * 0x100 + way.r * 0x1_0000)
}

const steps: [u64; 6] = [step(0), step(1), step(2), step(3), step(4), step(5)]

// Extends a straight move to one side. It mustn't end on the window's edge.
internal inline fn stepped(move: Entry, side: Side) -> Entry {
  proved require is_inner(end_of(move)), is_entry(move, start_of(move), end_of(move), :straight, 0)
  claim is_entry(result, start_of(move), end_of(move) + offsets[side], :straight, 0)

  move +% steps[side]
}

pub inline fn end_of(move: Entry) -> SmallCell { Int(move & 255) }

pub inline fn start_of(move: Entry) -> SmallCell {
  Int((move >> 32) & 15) * width + Int((move >> 24) & 15)
}

pub inline fn trail_of(move: Entry) -> Trail { Trail.all[Int((move >> 40) & 3)] }

pub inline fn detail_of(move: Entry) -> Size { Int(move >> 48) }

// The move at this index in a list of them, or 0 past its ends.
pub spec fn at(entries: [u8], index: Int) -> Entry {
  if 0 <= index and (index + 1) * size <= entries.size {
    entries.load_le64(index * size)
  } else {
    0
  }
}

pub inline fn store(edit entries: [u8], index: Size, move: Entry) {
  claim at(entries, index) == move
  claim every byte in 0..index * size { entries[byte] == (old entries)[byte] }
  claim every other: Size {
    other == index or at(entries, other) == at(old entries, other)
  }

  entries.store_le64(index * size, move)
}

pub inline fn load(entries: [u8], index: Size) -> Entry {
  claim result == at(entries, index)

  entries.load_le64(index * size)
}

// Returns the cell where a move ends, which is quicker than reading all of it.
pub inline fn end_at(entries: [u8], index: Size) -> SmallCell {
  require (index + 1) * size <= entries.size
  claim result == end_of(at(entries, index))

  entries[index * size]
}

// Returns the hexes where a move starts and ends.
pub inline fn ends_at(entries: [u8], index: Size, window: SmallWindow) -> (Hex, Hex) {
  require (index + 1) * size <= entries.size
  spec move = at(entries, index)
  claim if is_packed(move) {
    result == (window.hex_of(start_of(move)), window.hex_of(end_of(move)))
  }

  first = index * size
  (
    window.hex_at(entries[first + start_column_byte], entries[first + start_row_byte]),
    window.hex_at(entries[first + end_column_byte], entries[first + end_row_byte]),
  )
}
