test "each neighbor touches the next one clockwise" {
  index = each(0..6)
  neighbor = Hex(3, -7).neighbor(Direction.all[index])
  next = Hex(3, -7).neighbor(Direction.all[(index + 1) % 6])
  expect neighbor.neighbor(Direction.all[(index + 2) % 6]) == next
}

expect "{Hex(3, -7).neighbor(:south_west)}" == "(2, -6)"
