# Reviews

## 2027-01-09, at e9665f6
I found no wrong move, path, key or refusal, and no panic. I found one bug, in memory use, far above a game's size.

### What I tried
- **A caller outside the package, against a model of my own:** 613,000 calls in 1,092 random games. They mixed gaits, carriers, resting hexes, stacks, single tiles and lists, removal and undo. They had owners up to 65535, up to 34 pieces, starts at 2^62 and hexes at the ends of the numbers.
- **The small board against the large one:** 3.2 million positions of up to 14 by 14 hexes, thin and dense. All 495 million moves had the same order and paths.
- **Time and memory,** changing one thing at a time: lines, blocks, diagonals, a tower of a million and a million scattered tiles.
- The README's three examples, 3,000 games of the demo, and odd seeds. A caller can't build or alter a `Move` or a `Played`.

### Bugs
1. **A list of hops takes hundreds of times the memory that README.md gives.**
   - Input: `Cluster.new([[:hop]])`, with owner 0's tiles on every (q, r) for q from 0 to 4,999 and r of 0 and 1. Then `generate(0, edit moves)`. README.md times that same shape with carriers.
   - Right answer: 39,994 moves in about 1.3 MB, plus the window. README.md says that a `Moves` takes about 32 bytes a move, and hopping isn't among its three costs that grow much faster than the input. This cluster has no hole and no route, and a small area.
   - What it did: it listed 39,994 moves, but took 770 MB and 1 s. With `:climb`, the same tiles give 59,994 moves in 4 ms and at most 13 MB. Rows twice as long took 3 GB, and a block of 300 by 300 took 1.1 GB. So a caller who limits just the README's three costs can still be run out of memory. At a game's size it does no harm.

### For the owner to decide
I saw each of these. README.md or NOTES.md allows for them, so I don't count them as bugs.
1. **A short list can use up the machine's memory.** `place_all` accepted a diagonal line of 20,000 tiles, (i, -i), and took 10 GB and 14 s. It's four times the memory for twice the tiles. Now that positions are loaded from files, should there be a limit that refuses a list?
2. **A forged position lets a tile into a sealed hole.** With tests/forging.tests' slab and the owners of its 70 tiles chosen, `play` took another position's move from (0, 5) to (5, 5), which had tiles on all six sides. `find_move` refused it, as README.md says. `play` also takes a move from a cluster with other pieces, so a piece with no gaits hopped.
3. **A position can be saved and then not load.** Place climbers on (2^62, 0) and (2^62 + 1, 0), and move the first onto the second. Its list is refused as too far. This is question 1 in NOTES.md.
4. **The time to place tiles one at a time depends on their order.** A block of 300 by 300 took 20 ms from the north-west, and 20 s from the south-east. A line of 100,000 took 0.2 s southward and 50 s northward. `place_all` took 17 ms for the slow block. README.md says only that a change's time follows the area.
5. **Two more lists grow with the square of the tiles.** A line of 40,000 with a loop at one end took 18 s for 12 moves, as README.md warns. Two rows of 5,000 roaming tiles have 100 million moves, which took 3 GB. That fits its bytes for each move, but isn't among its three costs.
