// What a proof knows of a board, of either kind: the hex that each cell stands for, and the height
// of its stack. Nothing here is compiled.
import ../hex { Hex }

pub const no_cell = -1

pub spec type Terrain {
  pub readonly width: Int,
  pub readonly hexes: List<Hex>,
  pub readonly heights: List<Int>,
}
  claim is_laid_out(@width, @hexes, @heights)

// Each cell has a hex of its own, and the cells beside an occupied one stand for its neighbors.
pub spec fn is_laid_out(width: Int, hexes: [Hex], heights: [Int]) -> Bool {
  opaque

  width >= 3
    and hexes.size == heights.size
    and (every height in heights { height >= 0 })
    and (every one in 0..hexes.size {
      every other in 0..hexes.size { one == other or hexes[one] != hexes[other] }
    })
    and every cell in 0..hexes.size {
      every side in 0..6 {
        spec near = cell + offset(width, side)
        if heights[cell] > 0 {
          0 <= near < hexes.size and is_toward(hexes[cell], side, hexes[near])
        }
      }
    }
}

pub spec fn offset(width: Int, side: Int) -> Int {
  match side {
    0 => 1
    1 => width
    2 => width - 1
    3 => -1
    4 => -width
    else => 1 - width
  }
}

// Says whether `to` is the neighbor of `from` on this side.
pub spec fn is_toward(from: Hex, side: Int, to: Hex) -> Bool {
  (q, r) = match side {
    0 => (1, 0)
    1 => (0, 1)
    2 => (-1, 1)
    3 => (-1, 0)
    4 => (0, -1)
    else => (1, -1)
  }

  to.q == from.q + q and to.r == from.r + r
}

pub spec fn Terrain.of(width: Int, hexes: [Hex], heights: [Int]) -> Terrain {
  require is_laid_out(width, hexes, heights)

  Terrain { width, hexes, heights }
}

pub spec fn Terrain.empty() -> Terrain { Terrain { width: 3, hexes: [], heights: [] } }

pub spec fn Terrain.height(self, cell: Int) -> Int {
  claim result >= 0

  @heights.get(cell) else 0
}

pub spec fn Terrain.has(self, cell: Int) -> Bool { @height(cell) > 0 }

// A cell's height while the top tile of `lifted` is in the air.
pub spec fn Terrain.height_without(self, lifted: Int, cell: Int) -> Int {
  max(@height(cell) - Int(cell == lifted), 0)
}

pub spec fn Terrain.beside(self, cell: Int, side: Int) -> Int { cell + offset(@width, side) }

// Returns no_cell for a hex that's outside the window.
pub spec fn Terrain.cell_of(self, hex: Hex) -> Int {
  opaque

  claim result == no_cell or @hexes.get(result) == hex
  claim every cell in 0..@hexes.size { @hexes[cell] != hex or result == cell }

  @hexes.find(hex) else no_cell
}

pub spec fn Terrain.has_cell(self, cell: Int) -> Bool { 0 <= cell < @hexes.size }

// This means nothing for a cell that's outside the window.
pub spec fn Terrain.hex_of(self, cell: Int) -> Hex { @hexes.get(cell) else Hex { q: 0, r: 0 } }

pub spec fn Terrain.height_at(self, hex: Hex) -> Int { @height(@cell_of(hex)) }

pub proof fn sizes_agree(land: Terrain) {
  claim land.width >= 3, land.hexes.size == land.heights.size
}

// Two neighboring hexes have cells that are side by side, if either is occupied.
pub proof fn toward_is_beside(land: Terrain, from: Hex, side: Int, to: Hex) {
  require 0 <= side < 6,
    is_toward(from, side, to),
    land.height_at(from) > 0 or land.height_at(to) > 0
  claim land.cell_of(to) == land.beside(land.cell_of(from), side)
  claim land.cell_of(from) >= 0, land.cell_of(to) >= 0
}

// The side of `from` that `to` is on.
pub spec fn side_toward(from: Hex, to: Hex) -> Int {
  opaque

  claim 0 <= result < 6, is_toward(from, result, to) == from.touches(to)

  if to.r == from.r {
    if to.q > from.q { 0 } else { 3 }
  } else if to.r > from.r {
    if to.q == from.q { 1 } else { 2 }
  } else if to.q == from.q {
    4
  } else {
    5
  }
}

// From the far end of a step, its start is behind, and its flanks are on either side of that.
pub proof fn step_has_same_flanks(land: Terrain, cell: Int, side: Int) {
  require 0 <= side < 6

  spec to = land.beside(cell, side)
  claim land.beside(to, (side + 3) % 6) == cell
  claim land.beside(to, (side + 4) % 6) == land.beside(cell, (side + 5) % 6)
  claim land.beside(to, (side + 2) % 6) == land.beside(cell, (side + 1) % 6)
}
