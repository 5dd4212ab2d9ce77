// Holds a cluster of the size that most games have, in about 650 bytes and with no allocation.
part proofs/small_board

import masks
import ./covered { Covered }
import ./cuts
import ./gait { Gait }
import ./grid { Grid, Heights }
import ./hex { Hex }
import ./key { Placed, PositionKey }
import ./piece_table { PieceTable, Style }
import ./proofs/enclosure { is_enclosed }
import ./proofs/joining { Part, is_free }
import ./proofs/stacks { Stacks }
import ./proofs/terrain { Terrain, no_cell, is_laid_out }
import ./ring { Ring, all_sides }
import ./rules { is_attached }
import ./scan { Scan }
import ./small_bitboard { SmallBitboard }
import ./small_grid { SmallGrid }
import ./small_moves { SmallMoves }
import ./small_tile { no_tile, owner_count, pack, piece_count, unpack }
import ./small_window { SmallCell, SmallWindow, area, offsets, width }
import ./tile { Level, Tile }
import ./window { Cell }

pub type SmallBoard {
  window: SmallWindow,
  occupied: SmallBitboard = SmallBitboard {},
  stacked: SmallBitboard = SmallBitboard {},  // the cells with more than one tile
  grid: SmallGrid = SmallGrid.new(),
  tops: [u8; area] = [no_tile; area],
  covered: Covered = Covered.new(),

  // The empty regions that the cluster encloses.
  pub readonly hole_count: Int = cuts.holes_of_nothing,
}
  // The several records of which cells have tiles, and which have stacks, all agree.
  claim every cell in 0..area { @grid.holds(cell) == (@tops[cell] != no_tile) }
  claim every cell in 0..area { @occupied.holds(cell) == @grid.holds(cell) }
  claim every cell in 0..area { @stacked.holds(cell) == @grid.is_stacked(cell) }
  claim every cell in 0..area { @grid.is_stacked(cell) == (@covered.under(cell).size > 0) }
  claim every cell in 0..area { @grid.holds(cell) or not @grid.is_stacked(cell) }

// The tiles on a hex, from the bottom up.
pub spec fn SmallBoard.stack(self, hex: Hex) -> [Tile] {
  if @window.cell_of(hex) is some(cell) { @stack_in(cell) } else { [] }
}

spec fn SmallBoard.stack_in(self, cell: SmallCell) -> [Tile] {
  if @tops[cell] == no_tile { [] } else { @covered.under(cell) + [unpack(@tops[cell])] }
}

pub SmallBoard is Heights {
  spec fn terrain(self) -> Terrain { @terrain() }
  inline fn height_of(self, cell: Cell) -> Size { @height_at(cell) }
}

pub fn SmallBoard.new(window: SmallWindow) -> SmallBoard {
  claim every hex: Hex { result.stack(hex) == [] }

  SmallBoard { window }
}

pub inline fn SmallBoard.height(self, hex: Hex) -> Size {
  claim result == @stack(hex).size

  @height_at(@window.cell_of(hex) else return 0)
}

pub inline fn SmallBoard.top(self, hex: Hex) -> Tile? {
  claim result == @stack(hex).last()

  packed = @tops[try @window.cell_of(hex)]
  if packed == no_tile { none } else { unpack(packed) }
}

pub fn SmallBoard.tiles_at(self, hex: Hex) -> List<Tile> {
  claim result == @stack(hex)

  top = @top(hex) else return []
  var tiles = @covered.list_under(@window.cell_of(hex) else return [])
  tiles.push(top)
  tiles
}

pub inline fn SmallBoard.is_pinned(self, hex: Hex) -> Bool {
  claim if result { @stack(hex).size == 1 }
  claim result or @stack(hex).size == 0 or is_free(@terrain(), @terrain().cell_of(hex))

  @window.cell_of(hex) is some(cell) and @grid.has(cell) and @is_pinned_at(cell)
}

// Says whether a hex is occupied or on the rim.
pub inline fn SmallBoard.touches(self, hex: Hex) -> Bool {
  claim result == is_attached(@terrain(), none, hex)

  proof joining.held_is_attached(@terrain(), hex)
  @window.cell_of(hex) is some(cell) and @grid.touches(cell)
}

// Returns the next occupied hex after one that is occupied, or after none, the first.
pub fn SmallBoard.hex_after(self, previous: Hex?) -> Hex? {
  claim if result is some(next) { next.comes_after(previous) and @stack(next).size > 0 }
  claim every hex: Hex {
    if hex.comes_after(previous) and @stack(hex).size > 0 {
      result is some(next) and (hex == next or hex.comes_after(next))
    }
  }

  hex = previous else return @window.hex_of(try @occupied.first())
  @window.hex_of(try @occupied.first_after(@window.cell_of(hex) else panic("the hex is empty")))
}

pub inline fn SmallBoard.each_top<E>(self, visit: fn(Hex, Tile) fails E) fails E {
  @occupied.each(cell => visit(@window.hex_of(cell), unpack(@tops[cell])))
}

pub inline fn SmallBoard.each_on_rim<E>(self, visit: fn(Hex) fails E) fails E {
  @occupied.rim().each(cell => visit(@window.hex_of(cell)))
}

pub simd fn SmallBoard.generate(
  self,
  owner: u16,
  pieces: PieceTable,
  resting: Hex?,
  edit moves: SmallMoves,
) {
  claim moves.land() == @terrain()
  claim every index in 0..moves.size {
    moves.from(index) != resting and @stack(moves.from(index)).last()?.owner == owner
  }

  moves.reset(@window, @grid, proof_only(@terrain()))
  if owner >= owner_count { return }

  resting_cell = if resting is some(hex) { @window.cell_of(hex) } else { none }

  // Each tile's style is looked up a pass early, like its cell.
  var free = Scan.of(@free_tiles_of(u8(owner))), next_style = @style_at(free.next, pieces)
  while free.advance() is some(cell) {
    prove @stack(@terrain().hex_of(cell)).last()?.owner == owner
    style = replace(edit next_style, @style_at(free.next, pieces))
    if cell == resting_cell { continue }
    if not moves.add_quickly(cell, style) {
      moves.add_by_search(cell, pieces.all[unpack(@tops[cell]).piece], self)
    }
  }
}

inline fn SmallBoard.style_at(self, cell: SmallCell, pieces: PieceTable) -> Style {
  pieces.styles[unpack(@tops[cell]).piece]
}

pub fn SmallBoard.generate_as(self, hex: Hex, gaits: [Gait], edit moves: SmallMoves) {
  claim moves.land() == @terrain()
  claim every index in 0..moves.size { moves.from(index) == hex }

  moves.reset(@window, @grid, proof_only(@terrain()))
  if @window.inner_cell_of(hex) is some(cell) and @grid.has(cell) and not @is_pinned_at(cell) {
    if not moves.add_quickly(cell, piece_table.style_of(gaits)) {
      moves.add_by_search(cell, gaits, self)
    }
  }
}

// Returns the cells whose top tile is this owner's and isn't pinned.
inline fn SmallBoard.free_tiles_of(self, owner: u8) -> SmallBitboard {
  proved require owner < owner_count
  claim every cell in 0..area {
    if result.holds(cell) {
      is_free(@terrain(), cell) and unpack(@tops[cell]).owner == owner
    }
  }

  lowest = owner * piece_count
  own = SmallBitboard.of(cell => @tops[cell] & ~(piece_count - 1) == lowest)
  var pinned = @occupied.joints().without(@stacked)
  if @hole_count > 0 { pinned = @without_loops(pinned.only(own)) }

  prove every cell in 0..area {
    if @grid.holds(cell) and not @occupied.joints().holds(cell) { is_free(@terrain(), cell) }
  } by {
    cuts.arcs_that_meet_bypass(@terrain(), cell, @occupied.ring_of(cell))
  }

  own.without(pinned)
}

// Leaves out the cells whose arcs also meet by way of a loop. Those are beside a hole, and are the
// ones whose gaps each lead to a different region.
simd fn SmallBoard.without_loops(self, joints: SmallBitboard) -> SmallBitboard {
  proved require every cell in 0..area { @grid.holds(cell) or not joints.holds(cell) }
  claim every cell in 0..area {
    if joints.holds(cell) and not result.holds(cell) { is_free(@terrain(), cell) }
  }

  holes = @occupied.holes(@hole_count)
  var cuts_left = copy joints, beside_holes = Scan.of(joints.only(holes.rim()))
  while beside_holes.advance() is some(cell) {
    // Each cell that has been left out is free.
    invariant every other in 0..area {
      if joints.holds(other) and not cuts_left.holds(other) { is_free(@terrain(), other) }
    }

    if @is_on_loop(cell, holes) { cuts_left.toggle(cell) }
  }

  cuts_left
}

inline fn SmallBoard.is_on_loop(self, cell: SmallCell, holes: SmallBitboard) -> Bool {
  proved require @grid.holds(cell), @occupied.encloses(holes)
  claim if result { is_free(@terrain(), cell) }

  var in_holes: Ring = 0
  for side in 0..6 {
    invariant every other in 0..6 {
      has_bit(in_holes, other) == (other < side and holes.holds(cell + offsets[other]))
    }

    in_holes |= u32(holes.has(cell + offsets[side])) << side
  }

  neighbors = @grid.ring(cell)
  gaps = ring.arc_starts(neighbors ^ all_sides)
  if (gaps & ~in_holes).count_ones() > 1 { return false }
  if (gaps & in_holes).count_ones() > 1 { return not @is_pinned_at(cell) }

  proof {
    holes_are_enclosed(self, holes)
    enclosure.loop_bypasses(@terrain(), cell, neighbors, cells_of(holes), in_holes)
  }

  true
}

pub fn SmallBoard.has_room_for(self, hex: Hex, tile: Tile) -> Bool {
  cell = @window.inner_cell_of(hex) else return false
  pack(tile) is not none and not (@grid.has(cell) and @covered.is_full())
}

// Adds a tile and returns its level. Returns none, and changes nothing, if the board has no room
// for it there.
pub inline fn SmallBoard.put(edit self, hex: Hex, tile: Tile) -> Level? {
  claim (result is not none) == (old self).has_room_for(hex, tile)
  claim if result is none { identical(self, old self) }
  claim if result is some(level) {
    level == (old self).stack(hex).size and @stack(hex) == (old self).stack(hex) + [tile]
  }

  claim every other: Hex { other == hex or @stack(other) == (old self).stack(other) }

  cell = try @window.inner_cell_of(hex)
  packed = try pack(tile)
  level = @height_at(cell)
  if level == 0 {
    @hole_count += cuts.holes_added(@grid.ring(cell))
    @occupied.toggle(cell)
    @grid.toggle(cell)
  } else {
    if @covered.is_full() { return none }
    @covered.push(cell, @tops[cell])
    if level == 1 {
      @stacked.toggle(cell)
      @grid.toggle_stacked(cell)
    }
  }

  @tops[cell] = packed
  u32(level)
}

// Only a stack's top tile is ever lifted, which is why a covered one can't move.
pub inline fn SmallBoard.lift(edit self, hex: Hex) -> (Tile, Level) {
  claim (old self).stack(hex) == @stack(hex) + [result.0], result.1 == @stack(hex).size
  claim every other: Hex { other == hex or @stack(other) == (old self).stack(other) }

  cell = @window.inner_cell_of(hex) else panic("the hex is empty")
  tile = unpack(@tops[cell])
  level = @height_at(cell) - 1
  if level == 0 {
    @hole_count -= cuts.holes_added(@grid.ring(cell))
    @occupied.toggle(cell)
    @grid.toggle(cell)
    @tops[cell] = no_tile
  } else {
    @tops[cell] = @covered.pop(cell)
    if level == 1 {
      @stacked.toggle(cell)
      @grid.toggle_stacked(cell)
    }
  }

  (tile, u32(level))
}

// Works the key out afresh if the cluster's first hex has changed, which few moves do.
pub inline fn SmallBoard.follow_anchor(self, edit key: PositionKey) {
  claim @starts_at(key.anchor), not @is_in(old key) or @is_in(key)

  anchor = @occupied.first() else return
  if @window.hex_of(anchor) != key.anchor { key = @key_from(anchor) }
}

simd fn SmallBoard.key_from(self, anchor: SmallCell) -> PositionKey {
  claim result.anchor == @window.hex_of(anchor), @is_in(result)

  // Every top tile is first taken to lie on the table, and then the stacks are put right.
  window: ProofOnly<SmallWindow> = proof_only(@window)
  var key = PositionKey(@window.hex_of(anchor))
  for index in 0..4 {
    invariant key.anchor == @window.hex_of(anchor) and @has_tops_in(key, 64 * index)

    var remaining = @occupied.words[index]
    spec var done = 0
    while remaining != 0 {
      invariant key.anchor == @window.hex_of(anchor)
        and 0 <= done <= 64
        and @has_tops_in(key, 64 * index + done)
      invariant every bit in 0..64 {
        has_bit(remaining, bit) == (bit >= done and @occupied.holds(64 * index + bit))
      }

      cell = 64 * index + masks.first_set_bit(remaining)
      spec done = masks.first_set_bit(remaining) + 1
      remaining = masks.clear_first_set_bit(remaining)
      key.toggle_cell(window, anchor, cell, 0, unpack(@tops[cell]))
    }
  }

  for slot in 0..@covered.count {
    invariant key.anchor == @window.hex_of(anchor) and @has_slots_in(key, slot)

    cell = @covered.cells[slot]
    level = @covered.level_of(slot)
    key.toggle_cell(window, anchor, cell, level, unpack(@tops[cell]))
    key.toggle_cell(window, anchor, cell, level, unpack(@covered.tiles[slot]))
    key.toggle_cell(window, anchor, cell, level + 1, unpack(@tops[cell]))
  }

  key
}

inline fn SmallBoard.height_at(self, cell: SmallCell) -> Size {
  claim result == @stack_in(cell).size

  if @grid.is_stacked(cell) { @covered.count_under(cell) + 1 } else { Int(@grid.has(cell)) }
}

inline fn SmallBoard.is_pinned_at(self, cell: SmallCell) -> Bool {
  proved require @grid.holds(cell)
  claim result or is_free(@terrain(), cell)

  not @grid.is_stacked(cell) and cuts.is_cut(@grid, cell, @hole_count > 0, proof_only(@terrain()))
}
