// The tiles of a small board that are under others.
part proofs/covered

import masks
import ./small_tile { no_tile, unpack }
import ./small_window { InnerCell, SmallCell }
import ./tile { Tile }

const capacity = 16

type Slot = Int where 0 <= it < capacity

// Each stack's tiles are in the slots from the bottom up.
pub type Covered {
  pub readonly cells: [u8; capacity] = [0; capacity],
  pub readonly tiles: [u8; capacity] = [0; capacity],
  pub readonly count: Int where 0 <= it <= capacity = 0,
}
  // A slot that isn't in use has cell 0, which is never occupied.
  claim every slot in 0..capacity { (@cells[slot] == 0) == (slot >= @count) }
  claim every slot in 0..capacity { @tiles[slot] != no_tile }

// The tiles under a cell's top one, from the bottom up.
pub spec fn Covered.under(self, cell: Int) -> [Tile] { among(@cells, @tiles, cell, @count) }

// The same, in the slots before `end`.
pub spec fn Covered.under_in(self, cell: Int, end: Int) -> [Tile] {
  require end <= @count

  among(@cells, @tiles, cell, end)
}

spec fn among(cells: [u8], tiles: [u8], cell: Int, end: Int) -> [Tile] {
  require end <= cells.size, end <= tiles.size

  if end <= 0 { return [] }
  earlier = among(cells, tiles, cell, end - 1)
  if cells[end - 1] == cell { earlier + [unpack(tiles[end - 1])] } else { earlier }
}

pub fn Covered.new() -> Covered {
  claim every cell: SmallCell { result.under(cell) == [] }

  Covered {}
}

pub inline fn Covered.is_full(self) -> Bool { @count == capacity }

pub inline fn Covered.count_under(self, cell: SmallCell) -> Size {
  claim if cell != 0 { result == @under(cell).size }

  slots = @slots_under(cell)
  proof count_follows_bits(@cells, @tiles, cell, slots, @count)
  proof if cell != 0 { no_later_bits(slots, @count) }
  slots.count_ones()
}

// Returns how many tiles are under the one in a slot.
internal inline fn Covered.level_of(self, slot: Slot) -> u32 {
  proved require slot < @count
  claim result == @under_in(@cells[slot], slot).size, @under(@cells[slot]).size > 0

  slots = @slots_under(@cells[slot])
  proof count_follows_bits(@cells, @tiles, @cells[slot], slots, slot)
  proof slot_is_among(@cells, @tiles, slot, @count)
  u32((u32(slots) & ((u32(1) << slot) - 1)).count_ones())
}

pub fn Covered.list_under(self, cell: SmallCell) -> List<Tile> {
  claim result == @under(cell)

  var list = List<Tile>()
  for slot in 0..@count {
    if @cells[slot] == cell { list.push(unpack(@tiles[slot])) }
  }

  list
}

internal inline fn Covered.push(edit self, cell: InnerCell, packed: u8) {
  require not @is_full()
  proved require packed != no_tile
  claim @under(cell) == (old self).under(cell) + [unpack(packed)]
  claim every other: SmallCell { other == cell or @under(other) == (old self).under(other) }

  @cells[@count] = u8(cell)
  @tiles[@count] = packed
  @count += 1
}

// Takes out the highest of a cell's tiles. There has to be one.
pub fn Covered.pop(edit self, cell: InnerCell) -> u8 {
  claim result != no_tile
  claim (old self).under(cell) == @under(cell) + [unpack(result)]
  claim every other: SmallCell { other == cell or @under(other) == (old self).under(other) }

  spec before = self
  slots = @slots_under(cell)
  slot = u64(slots).bit_width() - 1
  packed = @tiles[slot]
  proof last_bit(slots)
  prove slot < @count and @cells[slot] == cell
  @count -= 1
  for later in slot..@count {
    @cells[later] = @cells[later + 1]
    @tiles[later] = @tiles[later + 1]
  }

  @cells[@count] = 0
  prove every other: SmallCell {
    before.under(other)
      == among(@cells, @tiles, other, @count) + if other == cell { [unpack(packed)] } else { [] }
  } by {
    closed_up(before.cells, before.tiles, @cells, @tiles, slot, other, @count)
  }

  packed
}

// Returns a bit for each slot that has one of this cell's tiles.
inline fn Covered.slots_under(self, cell: SmallCell) -> u16 {
  claim every slot in 0..capacity { has_bit(result, slot) == (@cells[slot] == cell) }

  masks.bitmask_x16(slot => @cells[slot] == u8(cell))
}
