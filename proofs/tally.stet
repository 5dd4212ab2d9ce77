part of tally

spec fn hexes_of(tiles: [(Hex, Tile)]) -> [Hex] {
  claim result.size == tiles.size
  claim every hex: Hex { result.count_of(hex) == stack_in(tiles, hex).size }

  tiles.map(entry => entry.0)
}

spec fn without_one(hexes: [Hex], hex: Hex) -> [Hex] {
  opaque

  claim if hexes.count_of(hex) > 0 {
    result.size == hexes.size - 1 and every other: Hex {
      result.count_of(other) == hexes.count_of(other) - Int(other == hex)
    }
  }

  if hexes.find(hex) is some(index) { hexes.without(index) } else { hexes }
}
