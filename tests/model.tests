// The rules in their plainest form, with no window and no bits. This takes only types from the
// package, and calls none of its code.
import boardless { Hex, Tile }

pub data Model { stacks: Map<Hex, List<Tile>> = Map() }

const offsets = [(1, 0), (0, 1), (-1, 1), (-1, 0), (0, -1), (1, -1)]

pub fn neighbors(hex: Hex) -> List<Hex> {
  offsets.map(((q, r)) => Hex { q: hex.q + q, r: hex.r + r })
}

pub fn in_order(hexes: [Hex]) -> List<Hex> { hexes.sorted_by(hex => (hex.r, hex.q)) }

pub fn Model.hexes(self) -> List<Hex> { in_order(@stacks.keys()) }

pub fn Model.tiles_at(self, hex: Hex) -> List<Tile> { @stacks.get(hex) else [] }

pub fn Model.rim(self) -> List<Hex> {
  in_order(Set.of(@stacks.keys().flat_map(neighbors).filter(hex => not @stacks.has(hex))).keys())
}

pub fn Model.put(edit self, hex: Hex, tile: Tile) { @stacks.get_or_insert(hex, []).push(tile) }

pub fn Model.can_place(self, hex: Hex) -> Bool {
  @stacks.is_empty() or @stacks.has(hex) or neighbors(hex).any(near => @stacks.has(near))
}

pub fn Model.lift(edit self, hex: Hex) -> Tile {
  var tiles = @stacks.swap_remove(hex) else panic("{hex} is empty")
  top = tiles.pop() else panic("{hex} has an empty stack")
  if not tiles.is_empty() { @stacks[hex] = tiles }
  top
}

pub fn Model.without_top(self, hex: Hex) -> Model {
  var rest = copy self
  _ = rest.lift(hex)
  rest
}

pub fn Model.is_connected(self) -> Bool {
  var pending = copy @stacks.keys().first_items(1), reached = Set.of(pending)
  while pending.pop() is some(hex) {
    for near in neighbors(hex) {
      if @stacks.has(near) and reached.add(near) { pending.push(near) }
    }
  }

  reached.size == @stacks.size
}

pub fn Model.is_pinned(self, hex: Hex) -> Bool {
  @stacks.has(hex) and not @without_top(hex).is_connected()
}
