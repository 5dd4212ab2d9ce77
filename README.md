# boardless
This is a Stet package that finds the legal moves in hexagonal tile games with no board, such as Hive. In those games the tiles form one cluster, which drifts across the table and must never be split.

You say how your pieces move, and where the tiles are. The package lists a side's moves with their paths, in about a microsecond or less for a game of Hive. It plays and undoes them, and gives each position a key that stays the same when the cluster drifts. Turns, placement rules and winning are up to you.

It's proved that the cluster stays in one piece, that no listed path squeezes between tiles and that a covered tile never moves. It's only tested that the listed moves are exactly those that your pieces can make. [The last part of this page](#whats-proved-and-whats-tested) has the details.

## Your first program
You need Stet, and a copy of this package. In an empty folder, make a program and add the package to it. Write the path of your copy in place of `DIR`.

```sh
stet new . tool empty
stet add DIR games/boardless
```

Replace everything in src/main.stet with this program, which puts down three tiles in a row and moves one of them.

```stet
import games/boardless { Cluster, Hex, Moves, Tile }

fn main() {
  // Piece 0 creeps any distance, piece 1 hops, and piece 2 climbs.
  var cluster = Cluster.new([[:roam], [:hop], [:climb]])
  cluster.place(Hex(0, 0), Tile { piece: 0, owner: 0 })
  cluster.place(Hex(1, 0), Tile { piece: 1, owner: 1 })
  cluster.place(Hex(2, 0), Tile { piece: 2, owner: 1 })

  var moves = Moves.new()  // Reuse this, and generating stops allocating.
  cluster.generate(0, edit moves)
  Console.print("Owner 0 has {moves.size()} moves.")
  Console.print("One of them goes by {moves.path(2)}.")

  played = cluster.play(moves.at(2))
  Console.print("After it, the key is {cluster.key()}.")
  cluster.undo(played)

  // Check a move that a player asks for.
  _ = cluster.find_move(Hex(1, 0), Hex(3, 0)) catch refusal {
    Console.print("The middle tile can't move, since {refusal}.")
  }
}
```

Run it with `stet run`. It prints this:

```text
Owner 0 has 7 moves.
One of them goes by [(0, 0), (0, 1), (1, 1)].
After it, the key is 4336146173825333598.
The middle tile can't move, since lifting the tile would split the cluster.
```

The other two examples below are whole programs too, and you can run them in the same way.

To ship your program, run `stet release`, which writes it to out/main. If it has claims of its own, its release may prove the package's again, which takes a minute or two.

For a larger example, demo/hive.stet is the whole of Hive on this package. To watch it play itself, run `stet build demo/main.stet -o tmp/demo && tmp/demo 6` in the package's folder, where 6 is a seed. `tmp/demo 7 --expansions` adds a pillbug, a ladybug and a mosquito for each player.

## Pieces
A `Hex(q, r)` is in axial coordinates: q grows to the east, and r to the south-east. It prints as `(1, -2)`. A gait is one way of moving. A piece is a list of gaits, and uses one of them in a move. A tile has an owner, and the number of its piece in the list that you gave `Cluster.new`.

| Gait | The tile | In Hive |
|-|-|-|
| `:creep(n)` | Slides around the rim, from 1 to n hexes. | The queen is `:creep(1)` |
| `:roam` | Slides any distance. | The ant |
| `:hop` | Jumps a straight line of occupied hexes, to the first empty one. | The grasshopper |
| `:climb` | Takes one step, which may be a slide, or go onto a stack or down from one. | The beetle |
| `:route(steps)` | Takes exactly these steps, and never comes to a hex twice. Each is `:slide`, `:onto` or `:down`. | The spider is three slides, and the ladybug is `[:onto, :onto, :down]` |
| `:carry` | Stays where it is, lifts a neighbor onto itself, and sets that down on another empty hex beside it. | The pillbug is `[:creep(1), :carry]` |

Only the top tile of a hex can move, and only if lifting it leaves the cluster whole. If it wouldn't, the tile is *pinned*. The *rim* is the empty hexes that touch the cluster. A slide runs along one tile, and never between two. Higher up, a step is blocked if the stacks on both sides are taller than those at both of its ends, not counting the tile itself.

### Carrying and resting
A carrier can move a tile of any owner and any gaits. Each of the two has to be alone on its hex, and neither the step up nor the step down may be blocked. The carrier may be pinned, but the carried tile may not.

```stet
import games/boardless { Cluster, Hex, Moves, Tile }

fn main() {
  // Piece 0 carries, and piece 1 can't move by itself.
  var cluster = Cluster.new([[:carry], []]), moves = Moves.new()
  cluster.place(Hex(0, 0), Tile { piece: 0, owner: 0 })
  cluster.place(Hex(1, 0), Tile { piece: 1, owner: 1 })

  cluster.generate(0, edit moves)
  Console.print("Owner 0 has {moves.size()} moves, and the first goes by {moves.path(0)}.")
  if moves.carrier(0) is some(hex) { Console.print("Its carrier is on {hex}.") }

  move = cluster.find_move_for(0, Hex(1, 0), Hex(-1, 0))
  cluster.play(move)
  cluster.generate(0, edit moves, resting: move.to)
  Console.print("While the carried tile rests, there are {moves.size()} moves.")
}
```

It prints this:

```text
Owner 0 has 5 moves, and the first goes by [(1, 0), (0, 0), (0, -1)].
Its carrier is on (0, 0).
While the carried tile rests, there are 0 moves.
```

A list is in order of the r and then the q of its starts, and has one move for each start and end. That's a carry only if the list can't have it otherwise, and then it goes by the first carrier in the same order.

The three calls that list moves, and `find_move_for`, take an optional `resting` hex, such as the one where the last move ended. Its top tile doesn't move, carry or get carried, but still counts as a tile. Resting is no part of the position or its key.

## Saving and loading
`tiles()` returns every tile with its hex, and `place_all` puts such a list down, whatever its order. The list can be written as JSON or as Stet's bytes, by itself or in a record of your own.

```stet
import games/boardless { Cluster, Hex, Piece, Tile }
import json

fn main() {
  pieces: List<Piece> = [[:roam], [:climb]]
  var cluster = Cluster.new(pieces)
  cluster.place_all([
    (Hex(0, 0), Tile { piece: 0, owner: 0 }),
    (Hex(2, 0), Tile { piece: 0, owner: 1 }),
    (Hex(1, 0), Tile { piece: 0, owner: 0 }),
    (Hex(2, 0), Tile { piece: 1, owner: 0 }),  // This goes on top of owner 1's tile.
  ])

  saved = json.encode(cluster.tiles())
  Console.print(saved)

  var loaded = Cluster.new(pieces)
  loaded.place_all(json.decode<List<(Hex, Tile)>>(saved))
  Console.print("The keys match: {loaded.key() == cluster.key()}")
}
```

It prints this:

```text
[[{"q":0,"r":0},{"piece":0,"owner":0}],[{"q":1,"r":0},{"piece":0,"owner":0}],[{"q":2,"r":0},{"piece":0,"owner":1}],[{"q":2,"r":0},{"piece":1,"owner":0}]]
The keys match: true
```

In JSON a hex is an object with the numbers q and r, and a tile is one with piece and owner. For the binary format, use `bytes.encode` and `bytes.try_decode`. As with anything that's saved that way, Stet has you run `stet accept` before a release.

The tiles for one hex are stacked in the list's order, on top of any that are there. A list is placed whole or not at all, and is refused with the first of these that's true:
- `:unknown_piece`, if any of its pieces isn't one of the cluster's.
- `:too_far`, if the table is empty and none of its tiles has both q and r within 2^62 of 0. If a position has drifted that far, shift it back, which keeps its key.
- `:detached`, if the table's tiles and the list's wouldn't be in one piece.

The list doesn't have the pieces' gaits, whose turn it is or any resting hex, so save those yourself.

No list is refused for its size or span, and a cluster's memory follows the area that it spans: a diagonal line of 20,000 tiles takes 10 GB. So if you load a file that you don't trust, check how far its q and its r range before you place it.

## Calls
| On a `Cluster` | What it does |
|-|-|
| `place(hex, tile)` | Adds a tile beside the cluster, or on top of a stack. |
| `place_all(tiles)` | Adds a list of `(hex, tile)`, in any order. |
| `tiles()` | Returns every `(hex, tile)`, in order of r and then q, and each stack from the bottom up. |
| `remove(hex)` | Takes a top tile off the table and returns it, unless it's pinned. |
| `generate(owner, edit moves)` | Fills `moves` with all of an owner's moves and carries. Read them with `size()`, `at(i)`, `path(i)`, `carrier(i)` and `list()`. |
| `generate_from(hex, edit moves)` | The same for one tile, with the carries that it makes, and not those in which it's carried. |
| `generate_as(hex, gaits, edit moves)` | The same with other gaits, as for a piece that mimics its neighbors. |
| `find_move(from, to)` | Returns that move if the tile can make it by itself, or says why not. |
| `find_move_for(owner, from, to)` | The same for exactly the moves and carries in an owner's list. |
| `play(move)`, `undo(played)` | Make a move and take it back. Both refuse one that's for another position. |
| `key()` | Returns a 64-bit hash of the tiles and their arrangement. Mix in whose turn it is, and any resting tile, yourself. |
| `is_pinned(hex)` | Says whether lifting the top tile would split the cluster. |
| `top(hex)`, `height(hex)`, `tiles_at(hex)`, `tile_count` | Read the tiles. |
| `each_top(visit)`, `each_on_rim(visit)` | Visit the occupied hexes, or the empty ones that touch them. |

A call that's refused fails with a `Refusal`. Keys aren't cryptographic, and `play` and `undo` recognize a position by a hash too. Someone who chooses enough of the tiles, or where the first one goes, can forge those. That can't split the cluster, but it can get another position's move accepted. So pass a move from someone that you don't trust through `find_move_for` or `find_move`, in the current position.

## Speed and size
The cluster lies in a bitboard window, which is recentered when a tile nears its edge. There's no limit on tiles or drift, but there are two kinds of board, and the package moves between them by itself. They give the same answers.

- **The small board** has a window of 16 by 16 hexes, and is several times faster. It's used while the cluster spans at most 14 values of q and of r, at most 16 tiles are covered, pieces are below 32 and owners are below 7. That's all but about one position in a thousand in random games of Hive. A cluster that has outgrown it comes back some moves after it fits again. It has a quick way to find most moves of a piece with just one gait besides carrying, unless that's a route that leaves the table.
- **The large board** holds anything else, in a window that grows and shrinks to fit.

These times are from one core of an AMD EPYC. To measure your own, run `stet build bench/main.stet -o tmp/bench && tmp/bench`. bench/engine.stet has the engine's load, and bench/unusual.stet has inputs that can't be handled the quick way.

| Work | Time |
|-|-|
| All of a side's moves in Hive, with 22 tiles down and 58 moves on average | 0.16 µs |
| Playing one of those and undoing it | 0.1 µs |
| All of a side's moves in Hive with the expansions, with 28 tiles down and 79 moves on average, including the mosquito's list and leaving out repeats | 1.4 µs |
| An engine's search and playouts from 500 positions of Hive: 2.5 million positions and 142 million moves, in 0.7 MB | 1.2 s |
| Placing a shuffled list of a block of 10,000 tiles | 3 ms |
| All 159,186 moves of a block of 10,000 roaming tiles | 4 ms |
| All 2 million moves of a loop of 1,020 roaming tiles | 80 ms |
| All 70,002 carries of two rows of 5,000 carriers | 9 ms |

On the small board a `Cluster` takes about 700 bytes, and copying it allocates nothing. An empty `Moves` takes about 3 KB, and grows with the moves that it holds:
- A move that the small board found the quick way takes 8 bytes.
- Any other move takes about 32 bytes, however long a hop is. Its path can take up to 16 more for each of its piece's gaits, where a route counts once for each of its steps.
- If the list has any carries, every move takes 56 bytes more, and each carry takes another 48.
- A tile that has no move takes nothing.

On the large board, a `Cluster` and a `Moves` each also take 8 bytes for every hex of the window. That comes to at least 8 KB each.

Most changes are quick, but some take time in proportion to all of the tiles, covered ones too:
- **Any change to which hex is the cluster's first,** in order of r and then q, since the key is then worked out afresh. That's placing or moving a tile to an earlier hex, or leaving the first one empty. So placing a block of 300 by 300 one tile at a time takes 0.07 s from the north-west, and 25 s from the south-east. Beside a stack of a million, a climber's move and its undo take 4 ms on average.
- **One that moves or resizes the window, or changes the kind of board.** A large board checks whether to shrink only once in about as many changes as it has tiles.

So place a large position as a list. `place_all` works the key out once, and takes about 20 ms for that block.

Five costs grow much faster than the input, so limit them if you don't trust whoever chooses the pieces or the tiles:
- **A wide cluster.** Memory, and the time to move the window or search it, follow the area that it spans, however few tiles are in that. A diagonal line of 1,000 takes about 40 MB, and one of 4,000 over 500 MB.
- **A large cluster with a hole.** Finding whether a tile is pinned then takes a walk around the rim. Listing the moves of a line of spiders with a loop at one end takes about 10 ms for 1,000 tiles, and about 1 s for 10,000. With pillbugs, that line of 10,000 takes over 3 s.
- **Many roaming tiles.** Each may reach the whole rim, so their moves can grow with the square of the tiles. Two rows of 5,000 have 100 million moves, which take 3 GB.
- **Long lines of hopping tiles.** Each hop takes time for every hex that it passes over. Listing the moves of two rows of 5,000 takes 0.1 s, and of two rows of 100,000 takes 30 s.
- **A long `:route`.** It tries every path. Its time can grow fivefold with each `:onto`, and double every few slides where the rim keeps forking.

## Working on the package
The package's code is in the .stet files at the top of this folder. boardless.stet names what a user can import, and cluster.stet has the calls, so start with those. A .tests file beside a module tests that module from the inside.

| Folder | What it's for |
|-|-|
| tests/ | These tests use the package as a caller would. Most compare it with the plain model in model.tests, and positions.tests has the helpers that they share. programs/ has the small programs that the scripts build. |
| test/ | These shell scripts check built programs. They measure peak memory, run this page's examples, and release programs that add the package. |
| slow/ | This script takes too long to run with the others. It releases a program whose claims rely on every call. |
| proofs/ | These files have lemmas and definitions for the claims, and add nothing to a built program. In found/, `stet prove` keeps proofs that took a long search, so commit what it writes there. |
| bench/ | These programs time the package, as "Speed and size" describes. |
| saved/ | `stet accept` records here how `Hex` and `Tile` are saved, so that Stet can tell if a change would stop old saves from loading. |
| demo/ | This is Hive, and a program that plays it against itself. The tests and benchmarks use it too. |

After an edit, `stet test` runs the tests in a few seconds. Before a change lands, `stet prove --thorough` and `stet test --thorough --scripts` have to pass, which takes several minutes the first time. If you changed a claim or a proof, run `sh slow/every_claim.sh` too. NOTES.md lists the rules that a change has to keep.

## What's proved, and what's tested
The proofs say that the cluster stays whole, and that each listed path is safe for a tile to take. That the listed moves are exactly those that your pieces can make is only tested. So code that listed no moves, or let a creeping tile climb, would pass the proofs and fail the tests.

### Proved
These hold on both kinds of board, for any pieces and any number of players, for calls that return. The claims are on the calls in cluster.stet, and those that take more than one call are in proofs/cluster.stet. That file and rules.stet say what their words mean.

- **The cluster stays in one piece.** Every `Cluster` is whole, whatever calls have been made on it. `play` and `undo` never lift a pinned tile, even for another position's move. They check for a pin on every call, unless that tile has only just landed. Each move that `generate`, `generate_from` or `generate_as` lists keeps the cluster whole while the tile is in the air, and at every hex of its path. Lifting a tile that `is_pinned` calls free doesn't split the cluster.
- **No listed path squeezes through.** A path starts and ends where its move does. Either it's a straight hop from the table over occupied hexes, or each step goes to a neighboring hex, keeps in touch with another tile, and passes between no two stacks that are taller than both of its ends. So no step from the table to the table passes between two tiles.
- **A covered tile never moves.** `play` and `undo` move the top tile of one hex to the top of another, `place` adds a top tile, `place_all` stacks its list's tiles on their hexes in the list's order, `remove` takes one, and every other tile stays where it was. Each move that `generate` lists is of that owner's top tile, or is a carry.
- **A carry keeps the three rules above, and goes by the mover's carrier.** Its path is its start, its carrier and an empty hex, and both tiles are alone on their hexes. In an owner's list, the carrier is that owner's. In one tile's list, it's that tile. Either way, `:carry` is among its gaits, or those that you gave `generate_as`. `find_move_for` accepts another owner's tile only if there's such a carry.
- **A resting tile stays out of it.** No listed move starts on the resting hex or is carried by it, and `find_move_for` accepts no move from there.
- **Recentering changes no coordinates.** Every tile keeps its hex and its place in its stack when the window moves or the tiles change boards, and that's where `top`, `height` and `tiles_at` find it.
- **The key ignores drift, windows and history.** Any two clusters with the same arrangement have the same key, wherever they lie.
- **A move that was just played can be undone,** even a carry, which brings back every stack and the key.
- **A saved position loads with the same stacks and key.** `tiles` lists exactly the tiles, in order, that list reads back the same from JSON and from bytes, and an empty table accepts that list unless it's too far or has an unknown piece. Those two refusals are given exactly as "Saving and loading" says.
- **An accepted list's order matters only within a hex.** Two lists that have the same tiles for each hex, in the same order, leave the same stacks and key if both are accepted.
- **A refused `place`, `place_all`, `remove`, `play` or `undo` changes nothing,** and nor does an empty list.

### Where the proofs stop
- They don't say that a path suits its piece's gaits. A path over the top of the cluster counts as safe for any piece. So it's only tested that a sliding tile can't get past a narrow gap that way, or that a `:creep(2)` stops after two slides.
- When `find_move` or `find_move_for` accepts a tile's own move, it's proved only that some safe path joins its ends, and that may go over the top too. That those calls refuse a move through a narrow gap is only tested.
- `play` and `undo` recognize a position by a 64-bit hash, and don't search for the path again. So a position that's been forged to share that hash may accept a move that its tile could only make by squeezing, or not at all. It's only tested that `play` accepts this position's moves and refuses those of others, and that a whole game can be taken back.
- The proofs show that recentering keeps every move safe, but not that it keeps the same moves.
- They don't say that a call returns. Indexes and arithmetic that the compiler can't prove safe are checked at run time, and so is that a large board's new window holds every tile.

### Only tested
These are tested on generated positions and games, mostly against a plain model that has no window or bits (tests/model.tests):
- Each legal move or carry is listed once, by a path that its piece can take. The order of the moves, their paths, their carriers and the key's value are exactly the model's.
- A resting hex takes away no other move. `find_move_for` accepts exactly an owner's list, and `find_move` accepts no carry.
- No tile is called pinned that could be lifted, and no call is refused that should be allowed. Each refusal gives the right reason.
- A loaded position has the original's moves and paths, and loads from a record of your own too. A list's order doesn't change whether it's refused as detached, and a table that has tiles accepts every list that would leave it in one piece, if it knows the pieces.
- Recentering, or changing the kind of board, changes no move or path.
- `each_top` and `each_on_rim` visit the right hexes, in order.
- Different small positions have different keys.
- Games of three to seven players agree with the model, as does each owner and piece that a small board can hold, and some that it can't.

Memory is only tested too. A list's is measured on generated pieces and blocks, and a whole program's on a few large blocks. It's also tested that a program which adds the package can be released, with or without claims of its own.

The generated tests check the proved rules too. The demo's Hive has the usual counts of opening lines ("perft"), tested to depth 5 with and without the expansions. The benchmark prints depth 7 without them, which is 181,641,900, and depth 6 with them, which is 192,353,904.
