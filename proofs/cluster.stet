// The promises that compare two positions, or take more than one call.
part of cluster

// Says whether each of a cluster's stacks is in the other too, shifted as far as `from` is from
// `to`.
pub spec fn Cluster.lies_in(self, other: Cluster, from: Hex, to: Hex) -> Bool {
  every hex: Hex {
    if @stack(hex).size > 0 {
      drifted(from, to, hex) is some(moved) and other.stack(moved) == @stack(hex)
    }
  }
}

// The same arrangement has the same key, wherever it lies, whichever window and kind of board hold
// it, and however it was reached.
pub proof fn key_ignores_drift(one: Cluster, other: Cluster, from: Hex, to: Hex) {
  require one.lies_in(other, from, to), other.lies_in(one, to, from)
  claim one.key() == other.key()

  (first, second) = (one.position_key, other.position_key)
  if any hex: Hex { one.stack(hex).size > 0 } {
    prove one.stack(first.anchor).size > 0
    prove other.stack(second.anchor).size > 0
    prove drifted(from, to, first.anchor) == second.anchor
  } else {
    prove every hex: Hex { other.stack(hex).size == 0 }
  }

  keys.drifted_keys_are_equal(first, second)
}

// Any move that has just been played can be undone, which brings back every stack and the key.
pub fn undo_takes_a_move_back(start: Cluster, move: Move) -> ProofOnly<Bool> {
  claim succeeds and result

  var cluster = copy start
  played = cluster.play(move) catch _ { return proof_only(true) }
  cluster.undo(played)
  proof key_ignores_drift(cluster, start, move.from, move.from)
  proof_only(
    (every hex: Hex { cluster.stack(hex) == start.stack(hex) }) and cluster.key() == start.key()
  )
}
