# Notes

## Open questions
There are none. SPEC.md is a short brief, and where it's silent, the package follows Hive, the best-known game of this kind.

## Rules that must always hold
1. The cluster is never in two pieces, not even halfway through a move or a carry.
2. A tile that slides or is carried never squeezes between two stacks that flank its path.
3. A covered tile never moves.
4. Every legal move is offered once, with a path that the piece can really take.
5. Recentering never changes the caller's coordinates or legal moves, and the same arrangement has the same key, wherever it lies and however it was reached.
6. A call that's refused changes nothing.
7. A move that has just been played can be undone.
8. A resting tile is never offered a move, carried or used as a carrier.
9. A carry moves only the carried tile, by way of one of the mover's carriers, and keeps every rule that other moves keep.
10. A position that's listed, perhaps saved as JSON or bytes, and then placed on an empty table has the same stacks, key and moves as the original, unless all of it has drifted past 2^62.
11. The order of a list of tiles matters only among the tiles for one hex. That goes for whether it's refused, and why, too.
12. The package never keeps a program that adds it from being released, whichever calls it makes, and with or without claims of its own.
13. A list's memory follows its number of moves and the window, however long its hops are. A tile that has no move adds nothing to it.

## Other rules
- A key covers each tile's piece, owner and level, even if it's covered, and ignores shifts only, so a turned or mirrored cluster is another position. Tiles with the same piece and owner are interchangeable, and an empty table's key is 0.
- "In microseconds" is for a game's size, which is up to a few hundred tiles and routes of a few steps. It doesn't cover hundreds of tiles with a hole, which can take milliseconds.
- A moving tile doesn't count as a neighbor of its own path, so a lone tile has no moves.
- No move ends where it began. `:creep(0)` and an empty route give no moves.
- A tile that's on a stack can't creep, roam or hop. A hop clears stacks of any height.
- A path has both of its ends, and a hop's has each hex that it passes over. A creeping or roaming move has a shortest path. If several gaits reach a hex, the path is from the first in the piece's list.
- The order of the moves and their paths depend only on the position and the pieces.
- Naming an empty hex as resting changes nothing, and `play` doesn't ask about resting.
- `find_move_for` refuses with the first of these that's true of the start: there's no tile, it's resting, it's pinned, or the end is out of reach.
- The rim includes empty hexes inside a hole, and a tile can be placed there.
- A move is for one position in one place, so the same arrangement refuses it once it has drifted, though the key is the same. It doesn't remember which cluster or gaits it came from, so a cluster with other pieces accepts it in the same position. A position whose hash has been forged to match refuses it only if it has no tile to move there, or would be split.
- `place` refuses a first tile whose q or r isn't within 2^62 of 0, so that drift can't overflow them.
- In the example game, the last moved tile rests for one turn, so none does after a placement or a pass. A mosquito still gains the gaits of a resting tile, and nobody carries until their queen is down.
