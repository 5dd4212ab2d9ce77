// Tiles with the same piece and owner are interchangeable.
pub data Tile { piece: u16, owner: u16 }
