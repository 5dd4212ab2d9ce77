// The caller's coordinates. Hexagons have a point at the top, and lie in rows.
import bytes { Bytes }
import json { Json }

// The directions go clockwise, so the two that flank a step are the ones before and after it.
pub table Direction | q: Int | r: Int {
  east              | 1      | 0
  south_east        | 0      | 1
  south_west        | -1     | 1
  west              | -1     | 0
  north_west        | 0      | -1
  north_east        | 1      | -1
}

// A place on the table, in axial coordinates: q grows to the east, and r to the south-east.
pub data Hex is Json, Bytes { q: Int, r: Int }

Hex is Shown {
  fn text(self) -> Text { "({@q}, {@r})" }
}

pub inline fn Hex.new(q: Int, r: Int) -> Hex { Hex { q, r } }

pub inline fn Hex.neighbor(self, direction: Direction) -> Hex {
  Hex { q: @q + direction.q, r: @r + direction.r }
}

// Says whether this hex is the earlier, in order of r and then q.
internal inline fn Hex.precedes(self, other: Hex) -> Bool {
  @r < other.r or (@r == other.r and @q < other.q)
}

// Hexes are visited in order of r and then q. Every hex comes after none.
pub spec fn Hex.comes_after(self, other: Hex?) -> Bool {
  if other is some(hex) { hex.r < @r or (hex.r == @r and hex.q < @q) } else { true }
}

// Says whether two hexes share an edge.
pub spec fn Hex.touches(self, other: Hex) -> Bool {
  (q, r) = (other.q - @q, other.r - @r)
  self != other and -1 <= q <= 1 and -1 <= r <= 1 and -1 <= q + r <= 1
}
