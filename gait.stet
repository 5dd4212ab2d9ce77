// How the caller says what its pieces can do.

// One way of moving.
pub type Gait =
  // Slides around the rim, from one hex up to this many. A slide goes along a tile, and never
  // between two. Only a tile that's on the table can slide.
  | creep(Size)
  // Creeps any distance.
  | roam
  // Jumps from the table over a straight line of occupied hexes, to the first empty one.
  | hop
  // Takes one step of any kind.
  | climb
  // Takes exactly these steps, and never comes to a hex twice. Every such path is tried, so time
  // can grow exponentially with a route's length, and fivefold with each `:onto`.
  | route(List<Step>)
  // Stays where it is, lifts a neighbor that isn't pinned onto itself, and sets that down on
  // another empty hex beside it. Each has to be alone on its hex.
  | carry

// A move to a neighboring hex. No step passes between two stacks that both reach the height at
// which the tile travels.
pub type Step =
  // From the table to the table, along a tile.
  | slide
  // From anywhere to the top of a stack.
  | onto
  // From the top of a stack to the table.
  | down

// A piece can use any one of its gaits in a move.
pub type Piece = List<Gait>
