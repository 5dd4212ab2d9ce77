# Notes

## Open questions
There are none. SPEC.md is a short brief, and where it's silent, the package follows Hive, the best-known game of this kind.

## Rules that must always hold
1. The cluster is never in two pieces, not even halfway through a move.
2. A sliding tile never squeezes between two tiles that flank its path.
3. A covered tile never moves.
4. Every legal move is offered once, with a path that the piece can really take.
5. Recentering never changes my coordinates, my legal moves or the position's key.
6. The same arrangement has the same key, wherever it lies and however it was reached.
7. A call that's refused changes nothing.
8. A move that has just been played can be undone.
9. A resting tile is never offered a move, carried or used as a carrier.
10. A carry moves only the carried tile, by way of one of the mover's carriers, and keeps every rule that other moves keep.
11. A game with no carrier and no resting hex pays nothing for them: its moves, their order, their paths, its keys and its speed don't depend on either.
12. A position that's listed, perhaps saved as JSON or bytes, and then placed on an empty table has the same stacks, key and moves as the original, unless all of it has drifted past 2^62.
13. The order of a list of tiles matters only among the tiles for one hex. That goes for whether it's refused, and why, too.
14. The package never keeps a program that adds it from being released, whichever calls it makes.
15. A list's memory follows its number of moves and the window, however long its hops are. A tile that has no move adds nothing to it.

## Other rules
- The key ignores shifts only. A turned or mirrored cluster is another position.
- The rule against squeezing holds at height. A step is blocked if the stacks on both sides are taller than both the one that the tile leaves and the one that it lands on, not counting the tile itself.
- Turns, where new tiles may go and who wins are the caller's. The package only insists that a new tile touches the cluster.
- "In microseconds" is for a game's size, which is up to a few hundred tiles and routes of a few steps. It doesn't cover hundreds of tiles with a hole, which can take milliseconds. Nothing larger is refused.
- A pinned tile can't move or be carried, even to a hex where it would join the parts up again. It can carry.
- A carrier lifts a neighbor of any owner and any gaits onto itself, and sets it down on another empty hex beside it. Each has to be alone on its hex, and neither step may squeeze.
- A side's list has the carries by its carriers. One tile's list has the carries that it makes, and not those in which it's carried.
- A list has one move for each start and end. That's the tile's own move if the list can have it, and otherwise the carry by the first carrier, in order of r and then q.
- A resting tile still counts as a tile in every other way, and naming an empty hex changes nothing. Resting is no part of the position or its key, so `play` doesn't ask about it.
- The check of a side's move accepts exactly that side's list. It refuses with the first of these that's true of the start: there's no tile, it's resting, it's pinned, or the end is out of reach. The check that names no side accepts only a tile's own moves.
- A moving tile doesn't count as a neighbor of its own path, so a lone tile has no moves.
- No move ends where it began. `:creep(0)` and an empty route give no moves.
- A tile that's on a stack can't creep, roam or hop. A hop clears stacks of any height.
- A path has both of its ends, and a hop's has each hex that it passes over.
- A creeping or roaming move has a shortest path. If several gaits reach a hex, the path is from the first in the piece's list.
- Moves come in order of the r and then the q that they start from. Their order and paths depend only on the position and the pieces.
- The rim includes empty hexes inside a hole, and a tile can be placed there.
- A key covers each tile's piece, owner and level, even if it's covered. Tiles with the same piece and owner are interchangeable, and an empty table's key is 0.
- A move is for one position in one place. Any other refuses it, even the same arrangement once it has drifted, though the key is the same. Playing doesn't search for the path again, so a position whose hash has been forged to match only refuses it if it has no tile to move there, or would be split.
- A move doesn't remember which cluster or gaits it came from, so a cluster with other pieces accepts it in the same position.
- The first tile's q and r have to be within 2^62 of 0, so that drift can't overflow them. On an empty table, any one tile of a list can be that first tile.
- In JSON a hex is an object with the numbers q and r, and a tile is one with piece and owner. A hex prints as "(1, -2)".
- Tiles are listed in order of r and then q, covered ones too, and each stack from the bottom up.
- A list of tiles is placed whole or not at all. Those for one hex go on top of what's there, in the list's order, and an empty list changes nothing.
- A list of tiles is refused with the first of these that's true: one has an unknown piece, the table is empty and none is within the limit for a first tile, or the table's tiles and the list's wouldn't be in one piece.
- In the example game, the last moved tile rests for one turn, so none does after a placement or a pass. A mosquito still gains the gaits of a resting tile, and nobody carries until their queen is down.
