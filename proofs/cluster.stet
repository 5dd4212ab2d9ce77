// First come the words that cluster.stet's claims use. Then come the promises that compare two
// positions or take more than one call, and last the helpers of its proofs.
part of cluster

// The tiles on a hex, from the bottom up. The claims are in these terms, so they hold
// wherever the window is, and whichever kind of board has the tiles.
pub spec fn Cluster.stack(self, hex: Hex) -> [Tile] { @board.stack(hex) }

// How high each stack is, which is all that the words in rules.stet look at.
spec fn Cluster.terrain(self) -> Terrain {
  claim every hex: Hex { result.height_at(hex) == @stack(hex).size }

  @board.terrain()
}

pub spec fn Cluster.is_whole(self) -> Bool { rules.is_whole(@board.terrain(), none) }

// Says whether the key is that of the tiles as they lie.
pub spec fn Cluster.has_true_key(self) -> Bool {
  @board.is_in(@position_key) and @board.starts_at(@position_key.anchor)
}

// Says whether each move in a list, and the path that a caller reads for it, are safe here.
spec fn Cluster.allows(self, moves: Moves) -> Bool {
  every index in 0..moves.size() {
    if moves.at(index) returns move {
      has_safe_path(@terrain(), move.from, move.to)
        and if moves.path(index) returns path {
          is_safe_path(@terrain(), path)
            and path.first() == move.from
            and path.last() == move.to
            and if moves.carrier(index) is some(carrier) {
              path == [move.from, carrier, move.to]
                and is_carry(@terrain(), move.from, carrier, move.to)
            }
        }
    }
  }
}

// Says whether a hex's top tile has the carrying gait.
spec fn Cluster.has_carrier(self, hex: Hex) -> Bool {
  @stack(hex).last() is some(tile)
    and @pieces.all.get(tile.piece) is some(gaits)
    and gaits.has(:carry)
}

// Says whether the resting tile neither moves nor carries in any of a list's moves.
spec fn lets_rest(moves: Moves, resting: Hex?) -> Bool {
  every index in 0..moves.size() {
    (if moves.at(index) returns move { move.from != resting })
      and if moves.carrier(index) is some(carrier) { carrier != resting }
  }
}

// Says whether the only change is that one hex's top tile is now on top of another's stack.
spec fn is_top_moved(before: Cluster, after: Cluster, from: Hex, to: Hex) -> Bool {
  before.stack(from).last() is some(top) and every hex: Hex {
    spec stack = before.stack(hex)
    spec left = if hex == from { stack[..stack.size - 1] } else { stack }
    after.stack(hex) == if hex == to { left + [top] } else { left }
  }
}

// Says whether a list's tiles would be in more than one piece on a table of their own.
spec fn is_in_pieces(tiles: [(Hex, Tile)]) -> Bool {
  opaque

  every land: Terrain {
    if every hex: Hex { land.height_at(hex) == stack_in(tiles, hex).size } {
      not rules.is_whole(land, none)
    }
  }
}

// Says whether each of a cluster's stacks is in the other too, shifted as far as `from` is from
// `to`.
pub spec fn Cluster.lies_in(self, other: Cluster, from: Hex, to: Hex) -> Bool {
  every hex: Hex {
    if @stack(hex).size > 0 {
      drifted(from, to, hex) is some(moved) and other.stack(moved) == @stack(hex)
    }
  }
}

// The same arrangement has the same key, wherever it lies, whichever window and kind of board hold
// it, and however it was reached.
pub proof fn key_ignores_drift(one: Cluster, other: Cluster, from: Hex, to: Hex) {
  require one.lies_in(other, from, to), other.lies_in(one, to, from)
  claim one.key() == other.key()

  (first, second) = (one.position_key, other.position_key)
  if any hex: Hex { one.stack(hex).size > 0 } {
    prove one.stack(first.anchor).size > 0
    prove other.stack(second.anchor).size > 0
    prove drifted(from, to, first.anchor) == second.anchor
  } else {
    prove every hex: Hex { other.stack(hex).size == 0 }
  }

  keys.drifted_keys_are_equal(first, second)
}

// Any move that has just been played can be undone, which brings back every stack and the key.
pub fn undo_takes_a_move_back(start: Cluster, move: Move) -> ProofOnly<Bool> {
  claim succeeds and result

  var cluster = copy start
  played = cluster.play(move) catch _ { return proof_only(true) }
  cluster.undo(played)
  proof key_ignores_drift(cluster, start, move.from, move.from)
  proof_only(
    (every hex: Hex { cluster.stack(hex) == start.stack(hex) }) and cluster.key() == start.key()
  )
}

// A position that's listed can be placed on an empty table that has its pieces, unless all of it is
// too far. That table then has the same stacks and key.
pub fn listed_position_is_placed_again(original: Cluster, empty: Cluster) -> ProofOnly<Bool> {
  require empty.tile_count == 0
  claim succeeds and result

  tiles = original.tiles()
  var cluster = copy empty
  cluster.place_all(tiles) catch refusal {
    prove every hex: Hex {
      original.terrain().height_at(hex) == stack_in(tiles, hex).size
    }

    return proof_only(refusal is :unknown_piece | :too_far)
  }

  proof key_ignores_drift(cluster, original, Hex(0, 0), Hex(0, 0))
  proof_only(
    (every hex: Hex { cluster.stack(hex) == original.stack(hex) })
      and cluster.key() == original.key()
  )
}

// Two lists that agree on each hex's tiles leave the same stacks and key, if both are placed.
pub fn only_each_hex_has_an_order(
  start: Cluster,
  list: [(Hex, Tile)],
  other_list: [(Hex, Tile)],
) -> ProofOnly<Bool> {
  claim if every hex: Hex { stack_in(list, hex) == stack_in(other_list, hex) } {
    succeeds and result
  }

  var one = copy start, other = copy start
  one.place_all(list) catch _ { return proof_only(true) }
  other.place_all(other_list) catch _ { return proof_only(true) }
  spec is_same = every hex: Hex { one.stack(hex) == other.stack(hex) }
  proof if is_same { key_ignores_drift(one, other, Hex(0, 0), Hex(0, 0)) }
  proof_only(is_same and one.key() == other.key())
}

proof fn cut_off_list_is_in_pieces(starts: [Hex], tiles: [(Hex, Tile)]) {
  require starts.size > 0, stack_in(tiles, starts[0]).size > 0
  require any part: SpecSet<Hex> { is_cut_off(starts, tiles, part) }
  claim is_in_pieces(tiles)

  prove every part: SpecSet<Hex> {
    every land: Terrain {
      if is_cut_off(starts, tiles, part)
          and every hex: Hex { land.height_at(hex) == stack_in(tiles, hex).size } {
        rules.is_sealed(land, none, part) and not rules.has_all_or_none(land, none, part)
      }
    }
  }
}
