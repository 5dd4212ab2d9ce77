# Reviews

## 2027-01-09, at e9665f6
I found no wrong move, path, key or refusal, and no panic. I found one bug, in memory use, far above a game's size.

### What I tried
- **A caller outside the package, against a model of my own:** 613,000 calls in 1,092 random games. They mixed gaits, carriers, resting hexes, stacks, single tiles and lists, removal and undo. They had owners up to 65535, up to 34 pieces, starts at 2^62 and hexes at the ends of the numbers.
- **The small board against the large one:** 3.2 million positions of up to 14 by 14 hexes, thin and dense. All 495 million moves had the same order and paths.
- **Time and memory,** changing one thing at a time: lines, blocks, diagonals, a tower of a million and a million scattered tiles.
- The README's three examples, 3,000 games of the demo, and odd seeds. A caller can't build or alter a `Move` or a `Played`.

### Bugs
1. **A list of hops takes hundreds of times the memory that README.md gives.**
   - Input: `Cluster.new([[:hop]])`, with owner 0's tiles on every (q, r) for q from 0 to 4,999 and r of 0 and 1. Then `generate(0, edit moves)`. README.md times that same shape with carriers.
   - Right answer: 39,994 moves in about 1.3 MB, plus the window. README.md says that a `Moves` takes about 32 bytes a move, and hopping isn't among its three costs that grow much faster than the input. This cluster has no hole and no route, and a small area.
   - What it did: it listed 39,994 moves, but took 770 MB and 1 s. With `:climb`, the same tiles give 59,994 moves in 4 ms and at most 13 MB. Rows twice as long took 3 GB, and a block of 300 by 300 took 1.1 GB. So a caller who limits just the README's three costs can still be run out of memory. At a game's size it does no harm.

### For the owner to decide
I saw each of these. README.md or NOTES.md allows for them, so I don't count them as bugs.
1. **A short list can use up the machine's memory.** `place_all` accepted a diagonal line of 20,000 tiles, (i, -i), and took 10 GB and 14 s. It's four times the memory for twice the tiles. Now that positions are loaded from files, should there be a limit that refuses a list?
2. **A forged position lets a tile into a sealed hole.** With tests/forging.tests' slab and the owners of its 70 tiles chosen, `play` took another position's move from (0, 5) to (5, 5), which had tiles on all six sides. `find_move` refused it, as README.md says. `play` also takes a move from a cluster with other pieces, so a piece with no gaits hopped.
3. **A position can be saved and then not load.** Place climbers on (2^62, 0) and (2^62 + 1, 0), and move the first onto the second. Its list is refused as too far. This is question 1 in NOTES.md.
4. **The time to place tiles one at a time depends on their order.** A block of 300 by 300 took 20 ms from the north-west, and 20 s from the south-east. A line of 100,000 took 0.2 s southward and 50 s northward. `place_all` took 17 ms for the slow block. README.md says only that a change's time follows the area.
5. **Two more lists grow with the square of the tiles.** A line of 40,000 with a loop at one end took 18 s for 12 moves, as README.md warns. Two rows of 5,000 roaming tiles have 100 million moves, which took 3 GB. That fits its bytes for each move, but isn't among its three costs.

## 2027-01-09, at 4cb848c
I looked where the review above didn't. I found no wrong move, path, key or refusal, and no panic. I found two bugs, and the first stops a user from shipping. The review above's bug and its five questions are still open.

### What I tried
- **Using the package from another project:** adding it, building, proving and releasing, saving a position to JSON, and 800 playouts from shared clusters on several threads.
- **Four kinds of build against a model in Python:** native, `--dev`, JavaScript and Wasm each matched it on 427,000 calls and 4.2 million listed moves, with their order and paths. The games had mazes, loops, routes of up to 259 slides, creeping limits around 255, about 16 covered tiles, and clusters that marched one way from near 2^31, 2^32, 2^53 and 2^62. Tables were emptied and used again, and copies and old lists were read after the cluster had changed.
- **Every shape of 2 to 11 hexes,** 2.2 million in all. Each size has as many keys as there are such shapes, up to 1,716,033, so none collide. Every pin agreed with a flood fill, and the two boards agreed on 571 million paths.
- **The demo's counts of opening lines, one turn deeper than README.md:** 2,657,392,800 at depth 8, and 3,151,035,948 at depth 7 with the expansions. These and the counts of shapes are the published ones as I remember them, since I had no copy to check.
- **Time and memory** of seven kinds of piece on seven shapes of up to about 300 tiles, some of those at up to a million, and the three benchmarks.

### Bugs
1. **A program that imports the package can't be released.**
   - Input: `stet new app tool`. In it, run `stet add DIR games/boardless`, and replace the starter's code, tests and `limits` entry with README.md's first example as src/main.stet. Then run `stet release`.
   - Right answer: a release. SPEC.md asks for "a package that other programs import", and this is README.md's own way to do that.
   - What it did: `release: FAILED: the claim at deps/games.boardless/board.stet:240 isn't proved`, and nothing was built. It names large_board.stet:326 and proofs/large_board.stet:35. `stet prove` fails there too, with or without `--thorough`. It failed on every try, in four projects. A program that only places one tile and prints the key also fails, and at covered.stet:60 as well.
   - Running `stet prove deps` first, which passes, didn't help, and nor did copying proofs/found/ into the program. `stet build` works, but isn't for shipping.
   - The gate doesn't show it. In the package itself, `stet prove --thorough`, `stet release` and `stet release demo/main.stet` all pass. The same example is released with the package as it was at e5843c2, and fails with a18c71a and 7e0981d. I don't know whether the fault is the package's or the toolchain's.
2. **A short route also takes far more memory than README.md gives,** so mending the hops above may not be enough.
   - Input: `Cluster.new([[:route([:onto, :onto, :down])]])`, which is Hive's ladybug, with owner 0's tiles on a block of 1,000 by 1,000. Then `generate(0, edit moves)`.
   - Right answer: 59,924 moves in about 2 MB, plus about 20 MB for the window. README.md warns only of a long route.
   - What it did: it listed 59,924 moves, but the program peaked at 650 MB, where with `:creep(1)` it peaks at 190 MB. At a game's size it does no harm.

### For the owner to decide
1. **What `tiles()` returns can't be saved with Stet's own formats.** The compiler refuses `is Json` or `is Bytes` on a record that holds a `List<(Hex, Tile)>`, because of `Hex`, and a caller can't add the line that it asks for. `Tile` and `Piece` are fine. Copying each hex to a pair of numbers and back works, and the ticket leaves the format to the caller. Should `Hex` have those lines?
2. **A few hundred tiles can take milliseconds,** though NOTES.md counts that as a game's size, for which moves come "in microseconds". A line of 300 with a loop of six at one end took 1 ms to list 12 moves of spiders, and over 5 ms for 37 of pillbugs. README.md warns of holes, but its 1 s for 10,000 tiles was 3.4 s with pillbugs. Should NOTES.md make an exception for holes?
3. **A change's time can follow the tiles,** though README.md says that it follows the area. With a stack of a million climbers on (0, 0) and one more on (1, 0), playing and undoing a move took 7 ms on average. No real game has such a stack, but a loaded list can.
