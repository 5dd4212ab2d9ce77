# Notes

## Open questions
SPEC.md is a short brief. Where it's silent, the package follows Hive, the best-known game of this kind.

- **Does "ignores drift" cover turning and mirroring?** Taken as no. A shifted cluster keeps its key, and a turned or mirrored one is another position.
- **Does the rule against squeezing hold on top of the cluster?** Taken as yes. A step is blocked if the stacks on both sides are taller than both the one that the tile leaves and the one that it lands on, not counting the tile itself.
- **Who decides turns, where new tiles may go, and who wins?** Taken as the caller. The package only insists that a new tile touches the cluster.

## Rules that must always hold
1. The cluster is never in two pieces, not even halfway through a move.
2. A sliding tile never squeezes between two tiles that flank its path.
3. A covered tile never moves.
4. Every legal move is offered once, with a path that the piece can really take.
5. Recentering never changes my coordinates, my legal moves or the position's key.
6. The same arrangement has the same key, wherever it lies and however it was reached.
7. A call that's refused changes nothing.
