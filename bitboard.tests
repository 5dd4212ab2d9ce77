import random
import ./hex { Direction, Hex }
import ./ring

test "a bitboard agrees with a Set of hexes" (seed: u32, columns: u8) {
  window = Window.around(Hex(0, 0), Hex(columns, 3))
  var rng = random.new(seed), board = Bitboard.new(window), hexes = Set<Hex>()
  for _ in 0..100 {
    cell = rng.below(window.area())
    if window.is_in_margin(cell) { continue }
    board.add(cell)
    hexes.add(window.hex_of(cell))
    if rng.chance(0.2) {
      board.remove(cell)
      hexes.swap_remove(window.hex_of(cell))
    }
  }

  var members = List<Hex>(), rim = List<Hex>()
  board.each(cell => members.push(window.hex_of(cell)))
  expect members == hexes.keys().sorted_by(hex => (hex.r, hex.q))
  expect board.first_from(0).map(cell => window.hex_of(cell)) == members.first()

  board.each_on_rim(cell => {
    hex = window.hex_of(cell)
    rim.push(hex)
    expect not board.has(cell)
    for side, direction in Direction.all {
      expect ring.has(board.ring(cell), side) == hexes.has(hex.neighbor(direction))
    }
  })

  neighbors = Set.of(members.flat_map(hex => Direction.all.map(way => hex.neighbor(way))))
  expect rim == neighbors.difference(hexes).keys().sorted_by(hex => (hex.r, hex.q))
}
