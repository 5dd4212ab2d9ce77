// How the caller says what its pieces can do.

// One way of moving.
pub type Gait =
  // Slides around the rim, from one hex up to this many. A slide goes along a tile, and never
  // between two. Only a tile that's on the table can slide.
  | creep(Size)
  // Creeps any distance.
  | roam
  // Jumps from the table over a straight line of occupied hexes, to the first empty one.
  | hop

// A piece can use any one of its gaits in a move.
pub type Piece = List<Gait>
