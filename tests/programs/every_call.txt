pinned: true
removed: Tile { piece: 0, owner: 0 }
tiles: [((0, 0), Tile { piece: 0, owner: 0 }), ((1, 0), Tile { piece: 1, owner: 1 })]
5 moves, such as (1, 0) -> (0, -1) by [(1, 0), (0, 0), (0, -1)]
carried by (0, 0)
hopping: [(1, 0) -> (-1, 0)]
creeping: [(1, 0) -> (0, 1), (1, 0) -> (1, -1)]
found: (1, 0) -> (-1, 0)
occupied: (0, 0)
occupied: (0, 1)
undone: true
2 tiles, and 8 hexes on the rim
Tile { piece: 0, owner: 0 } is on top of 1: [Tile { piece: 0, owner: 0 }]
