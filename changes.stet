// The three ways in which a cluster changes: it gains tiles, loses one or moves one. Each keeps the
// board, the key and the counts in step.
part of cluster

// Each tile has to be on one of the starts, or on or beside an earlier tile. The starts touch the
// cluster, or on an empty table there's just one.
inline fn Cluster.add_tiles(edit self, starts: ProofOnly<List<Hex>>, tiles: [(Hex, Tile)]) {
  proved require tiles.size > 0, grows_from(starts, tiles)
  proved require if @tile_count == 0 {
    starts.size == 1
  } else {
    every start in starts { rules.is_attached(@board.terrain(), none, start) }
  }

  claim every hex: Hex { @stack(hex) == (old self).stack(hex) + stack_in(tiles, hex) }

  if @tile_count == 0 {
    (first, _) = tiles[0]
    @board = Board.around(first)
    @position_key = PositionKey(first)
  }

  @tile_count += tiles.size
  @tally.add(tiles, @pieces)
  put_all(edit @board, edit @position_key, starts, tiles)
}

inline fn Cluster.remove_top(edit self, hex: Hex) -> Tile {
  proved require can_lift(@board.terrain(), hex)
  claim (old self).stack(hex) == @stack(hex) + [result]
  claim every other: Hex { other == hex or @stack(other) == (old self).stack(other) }

  tile = lift(edit @board, edit @position_key, hex)
  @board.follow_anchor(edit @position_key)
  @tile_count -= 1
  @tally.remove(hex, tile, @pieces)
  proof joining.landing_keeps_whole((old self).terrain(), hex, none, @board.terrain())

  tile
}

// A stamp is a hash that can be forged, so it isn't trusted to keep the cluster whole.
inline fn Cluster.move_top(edit self, stamp: u64, from: Hex, to: Hex) fails Refusal {
  claim succeeds == (stamp == (old @position_key).stamp() and (old self).can_move(from, to))
  claim if succeeds {
    is_top_moved(old self, self, from, to) and @tally.last_landing == to
  }

  claim if fails { identical(self, old self) }

  if stamp != @position_key.stamp() or not @can_move(from, to) { fail :stale }

  tile = lift(edit @board, edit @position_key, from)
  put(edit @board, edit @position_key, to, tile)
  @tally.move(from, to)
  proof joining.landing_keeps_whole((old self).terrain(), from, to, @board.terrain())
  proof joining.move_can_be_reversed((old self).terrain(), from, to, @board.terrain())
}

// Says whether a hex has a tile that isn't pinned, and would land on or beside another.
inline fn Cluster.can_move(self, from: Hex, to: Hex) -> Bool {
  claim if result { is_safe_move(@terrain(), from, to) }
  claim if is_safe_move(@terrain(), from, to) {
    result or (from != @tally.last_landing and @is_pinned(from))
  }

  (from == @tally.last_landing or (@board.height(from) > 0 and not @board.is_pinned(from)))
    and @board.touches_without(from, to)
}

// The key's anchor is left as it was.
inline fn lift(edit board: Board, edit key: PositionKey, hex: Hex) -> Tile {
  claim (old board).stack(hex) == board.stack(hex) + [result]
  claim every other: Hex {
    other == hex or board.stack(other) == (old board).stack(other)
  }

  claim if (old board).is_in(old key) { board.is_in(key) }

  (tile, level) = board.lift(hex)
  key.toggle(hex, level, tile)
  tile
}

inline fn put(edit board: Board, edit key: PositionKey, hex: Hex, tile: Tile) {
  claim board.stack(hex) == (old board).stack(hex) + [tile]
  claim every other: Hex {
    other == hex or board.stack(other) == (old board).stack(other)
  }

  claim board.starts_at(key.anchor), not (old board).is_in(old key) or board.is_in(key)

  key.toggle(hex, board.put(hex, tile), tile)
  board.follow_anchor(edit key)
}

// The key follows its anchor just once, since that can visit every tile.
inline fn put_all(
  edit board: Board,
  edit key: PositionKey,
  starts: ProofOnly<List<Hex>>,
  tiles: [(Hex, Tile)],
) {
  proved require rules.is_whole(board.terrain(), none), board.is_in(key), grows_from(starts, tiles)
  proved require (every start in starts { rules.is_attached(board.terrain(), none, start) })
    or (starts.size == 1 and every hex: Hex { board.stack(hex) == [] })
  claim every hex: Hex {
    board.stack(hex) == (old board).stack(hex) + stack_in(tiles, hex)
  }

  claim rules.is_whole(board.terrain(), none), board.is_in(key), board.starts_at(key.anchor)

  for index, entry in tiles {
    invariant every hex: Hex {
      board.stack(hex) == (old board).stack(hex) + stack_in(tiles[..index], hex)
    }

    invariant board.is_in(key)
    invariant rules.is_whole(board.terrain(), none)

    (hex, tile) = entry
    spec before = board.terrain()
    prove is_reached(starts, tiles[..index], hex)
    prove rules.is_attached(before, none, hex)
      or every other: Hex { other == hex or before.height_at(other) == 0 }
    key.toggle(hex, board.put(hex, tile), tile)
    proof if rules.is_attached(before, none, hex) {
      joining.landing_keeps_whole(before, none, hex, board.terrain())
    } else {
      joining.one_hex_is_whole(board.terrain(), hex)
    }
  }

  board.follow_anchor(edit key)
}
