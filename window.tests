import ./hex { Direction }

test "a new window holds its hexes clear of the margin" (q: i32, r: i32, columns: u16, rows: u16) {
  low = Hex(q, r)
  high = Hex(low.q + columns, low.r + rows)
  window = Window.around(low, high)
  for hex in [low, high] {
    cell = window.cell_of(hex) else panic("{hex} is outside the window")
    expect window.hex_of(cell) == hex
    expect not window.is_in_margin(cell)
    for side, direction in Direction.all {
      expect window.hex_of(cell + window.offsets()[side]) == hex.neighbor(direction)
    }
  }
}

test "the margin is the two cells along each edge" {
  window = Window {}
  for cell in 0..window.area() {
    hex = window.hex_of(cell)
    expect window.is_in_margin(cell) == [0, 1, 30, 31].any(edge => hex.q == edge or hex.r == edge)
  }
}

test "a hex at the end of the numbers is outside the window" {
  far = each(Int.min_value(), Int.max_value())
  window = Window.around(Hex(-100, 100), Hex(-100, 100))
  expect window.cell_of(Hex(far, 100)) is none
  expect window.cell_of(Hex(-100, far)) is none
}
