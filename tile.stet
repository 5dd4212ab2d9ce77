import bytes { Bytes }
import json { Json }

// The piece is a position in the list that was given to Cluster.new. Tiles with the same piece and
// owner are interchangeable.
pub data Tile is Json, Bytes { piece: u16, owner: u16 }

// The tile that lies on the table is at level 0.
pub type Level = u32
