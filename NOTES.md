# Notes

## Open questions
SPEC.md is a short brief. Where it's silent, the package follows Hive, the best-known game of this kind.

- **Does "ignores drift" cover turning and mirroring?** Taken as no. A shifted cluster keeps its key, and a turned or mirrored one is another position.
- **Does the rule against squeezing hold on top of the cluster?** Taken as yes. A step is blocked if the stacks on both sides are taller than both the one that the tile leaves and the one that it lands on, not counting the tile itself.
- **Who decides turns, where new tiles may go, and who wins?** Taken as the caller. The package only insists that a new tile touches the cluster.
- **Must `play` refuse a move from a position whose hash was forged to match?** Taken as only if the tile is missing or the cluster would split. To rule out a squeeze too, `play` would have to search for the path again, as `find_move` does, and would be several times slower.
- **Up to what size does "in microseconds" hold?** Taken as a game's, which is up to a few hundred tiles and routes of a few steps. Nothing larger is refused, and README.md gives the costs that grow fastest. The alternative is to set limits.

## Rules that must always hold
1. The cluster is never in two pieces, not even halfway through a move.
2. A sliding tile never squeezes between two tiles that flank its path.
3. A covered tile never moves.
4. Every legal move is offered once, with a path that the piece can really take.
5. Recentering never changes my coordinates, my legal moves or the position's key.
6. The same arrangement has the same key, wherever it lies and however it was reached.
7. A call that's refused changes nothing.

## Other rules
- A pinned tile can't move at all, even to a hex where it would join the parts up again.
- A moving tile doesn't count as a neighbor of its own path, so a lone tile has no moves.
- No move ends where it began. `:creep(0)` and an empty route give no moves.
- A tile that's on a stack can't creep, roam or hop. A hop clears stacks of any height.
- A path has both of its ends, and a hop's has each hex that it passes over.
- A creeping or roaming move has a shortest path. If several gaits reach a hex, the path is from the first in the piece's list.
- Moves come in order of the r and then the q that they start from. Their order and paths depend only on the position and the pieces.
- The rim includes empty hexes inside a hole, and a tile can be placed there.
- A key covers each tile's piece, owner and level, even if it's covered. Tiles with the same piece and owner are interchangeable, and an empty table's key is 0.
- A move is for one position in one place. Any other refuses it, even the same arrangement once it has drifted, though the key is the same. A position whose hash has been forged to match only refuses it if it has no tile to move there, or would be split.
- A move doesn't remember which cluster or gaits it came from, so a cluster with other pieces accepts it in the same position.
- The first tile's q and r have to be within 2^62 of 0, so that drift can't overflow them.
