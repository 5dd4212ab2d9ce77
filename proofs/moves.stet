part of moves

spec fn Moves.source_at(self, index: Int) -> Source {
  @merged.get(index) else Source.own(Size.of(index) else 0)
}

spec fn is_safe(source: Source, own_count: Int, land: Terrain) -> Bool {
  match source {
    :own(own) => own < own_count
    :carried(carry) => is_carry(land, carry.from, carry.carrier, carry.to)
  }
}

// Says whether each move is one of the tiles' own, or one of these carries.
spec fn is_drawn_from(merged: [Source], own_count: Int, carries: [Carry]) -> Bool {
  every source in merged {
    match source {
      :own(own) => own < own_count
      :carried(carry) => carries.has(carry)
    }
  }
}

spec fn Moves.start_of(self, source: Source) -> Hex? {
  match source {
    :own(own) => if own < @small.size { @small.from(own) } else { @large.ways().get(own)?.first() }
    :carried(carry) => carry.from
  }
}

spec fn Moves.end_of(self, source: Source) -> Hex? {
  match source {
    :own(own) => if own < @small.size { @small.to(own) } else { @large.ways().get(own)?.last() }
    :carried(carry) => carry.to
  }
}
