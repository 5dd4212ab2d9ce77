part of covered

// Closing up the last slot of one cell takes that tile off its stack, and changes no other.
proof fn closed_up(a: [u8], a_tiles: [u8], b: [u8], b_tiles: [u8], slot: Int, cell: Int, end: Int) {
  require 0 <= slot <= end, end < a.size, end < a_tiles.size, end <= b.size, end <= b_tiles.size
  require every i in 0..slot { b[i] == a[i] and b_tiles[i] == a_tiles[i] }
  require every i in slot..end { b[i] == a[i + 1] and b_tiles[i] == a_tiles[i + 1] }
  require every i in slot..end { b[i] != a[slot] }
  claim among(a, a_tiles, cell, end + 1)
    == among(b, b_tiles, cell, end) + if a[slot] == cell { [unpack(a_tiles[slot])] } else { [] }

  if end > slot { closed_up(a, a_tiles, b, b_tiles, slot, cell, end - 1) }
}

spec fn ones_below(bits: u16, end: Int) -> Int {
  require 0 <= end <= capacity

  (u32(bits) & ((u32(1) <<% end) -% 1)).count_ones()
}

proof fn count_follows_bits(cells: [u8], tiles: [u8], cell: Int, bits: u16, end: Int) {
  require 0 <= end <= capacity, cells.size == capacity, tiles.size == capacity
  require every slot in 0..capacity { has_bit(bits, slot) == (cells[slot] == cell) }
  claim among(cells, tiles, cell, end).size == ones_below(bits, end)

  if end > 0 {
    count_follows_bits(cells, tiles, cell, bits, end - 1)
    prove ones_below(bits, end) == ones_below(bits, end - 1) + Int(has_bit(bits, end - 1)) by bits
  }
}

proof fn no_later_bits(bits: u16, end: Int) {
  require 0 <= end <= capacity
  require every slot in 0..capacity { slot < end or not has_bit(bits, slot) }
  claim ones_below(bits, end) == bits.count_ones() by bits
}

proof fn last_bit(bits: u16) {
  claim every slot in 0..capacity {
    if slot + 1 >= u64(bits).bit_width() {
      has_bit(bits, slot) == (slot + 1 == u64(bits).bit_width())
    }
  } by bits
}

proof fn slot_is_among(cells: [u8], tiles: [u8], slot: Int, end: Int) {
  require 0 <= slot < end, end <= cells.size, end <= tiles.size
  claim among(cells, tiles, cells[slot], end).size > 0

  if end > slot + 1 { slot_is_among(cells, tiles, slot, end - 1) }
}
