test slides {
  0b000000 => 0b000000
  0b000001 => 0b100010
  0b000101 => 0b101000  // Side 1 is a gate between the two tiles.
  0b001001 => 0b110110
  0b010101 => 0b000000
  0b011111 => 0b000000
}

test arc_starts {
  0b100011 => 0b100000
  0b010101 => 0b010101
  0b111111 => 0b000000
}
