// The six neighbors of a cell as a bit mask, and the rules that need no more than that.

// A direction's position in Direction.all. Hot loops use these, since they add and index.
pub type Side = Int where 0 <= it < 6

// A set of sides, with bit n for side n. Usually they're the ones that have a tile.
pub type Ring = u32 where it < 64

pub const all_sides = 0b11_1111

pub fn has(ring: Ring, side: Side) -> Bool { (ring >> side) & 1 == 1 }

// Returns the side that's this many sixths of a turn clockwise from the given one.
pub fn turned(side: Side, sixths: Side) -> Side {
  claim result == (side + sixths) % 6

  if side + sixths < 6 { side + sixths } else { side + sixths - 6 }
}

pub fn all_but_opposite(side: Side) -> Ring { all_sides ^ (u32(1) << turned(side, 3)) }

// Returns the sides to which a tile on the table can slide.
pub fn slides(occupied: Ring) -> Ring {
  // It slides into an empty cell, along one tile.
  claim every side in 0..6 {
    has(result, side) == (not holds(occupied, side) and flank_count(occupied, side) == 1)
  } by bits

  // It never squeezes between two, and never lets go of the cluster.
  claim result & gates(occupied) == 0
  claim if occupied == 0 { result == 0 }

  ~occupied & (after(occupied) ^ before(occupied))
}

// Returns the sides that have a tile on both flanks.
pub fn gates(occupied: Ring) -> Ring {
  claim every side in 0..6 { has(result, side) == (flank_count(occupied, side) == 2) } by bits

  after(occupied) & before(occupied)
}

// An arc is a run of neighbors with a gap at each end. Returns the first side of each, clockwise.
pub fn arc_starts(occupied: Ring) -> Ring {
  claim every side in 0..6 {
    has(result, side) == (holds(occupied, side) and not holds(occupied, side + 5))
  } by bits

  occupied & ~after(occupied)
}

// Returns the first side in the ring, going clockwise from the given one, which counts too.
pub fn first_from(ring: Ring, start: Side) -> Side {
  require ring != 0
  claim has(ring, result)
  claim every side in 0..6 {
    if (side + 6 - start) % 6 < (result + 6 - start) % 6 { not has(ring, side) }
  }

  turned(start, ((ring | (ring << 6)) >> start).trailing_zeros())
}

pub inline fn each_side(ring: Ring, visit: fn(Side)) {
  var remaining = ring
  while remaining != 0 {
    visit(remaining.trailing_zeros())
    remaining &= remaining - 1
  }
}

// Goes through the sides of a ring in order.
pub type Sides { pub readonly all: ProofOnly<Ring>, pub readonly left: Ring }
  claim every side in 0..6 { has_bit(@all, side) or not has_bit(@left, side) }

pub inline fn sides_of(ring: Ring) -> Sides { Sides { all: proof_only(ring), left: ring } }

pub Sides is Iterator {
  inline fn next(edit self) -> Side? {
    claim @all == old @all, (result is none) == (old @left == 0)
    claim if result is some(side) { has_bit(old @left, side) }
    claim every side in 0..6 {
      has_bit(@left, side) == (has_bit(old @left, side) and result != side)
    }

    if @left == 0 { return none }
    side = @left.trailing_zeros()
    @left &= @left - 1
    side
  }
}

// These two return the sides that come just after, and just before, one in the ring.
fn after(ring: Ring) -> Ring { ((ring << 1) | (ring >> 5)) & all_sides }
fn before(ring: Ring) -> Ring { ((ring >> 1) | (ring << 5)) & all_sides }

spec fn holds(ring: Ring, side: Int) -> Bool { (ring >> (side % 6)) & 1 == 1 }

spec fn flank_count(ring: Ring, side: Int) -> Int {
  Int(holds(ring, side + 1)) + Int(holds(ring, side + 5))
}

pub spec fn of(a: Bool, b: Bool, c: Bool, d: Bool, e: Bool, f: Bool) -> Ring {
  claim has_bit(result, 0) == a, has_bit(result, 1) == b, has_bit(result, 2) == c
  claim has_bit(result, 3) == d, has_bit(result, 4) == e, has_bit(result, 5) == f

  u32(Int(a) + 2 * Int(b) + 4 * Int(c) + 8 * Int(d) + 16 * Int(e) + 32 * Int(f))
}

pub proof fn same_sides(one: Ring, other: Ring) {
  require every side in 0..6 { has_bit(one, side) == has_bit(other, side) }
  claim one == other by bits
}
