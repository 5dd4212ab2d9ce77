// A list of tiles is the same once it's been saved and read. proofs/cluster.stet shows that it then
// gives the same stacks and key.
import bytes
import json
import ../hex { Hex }
import ../tile { Tile }

pub proof fn listing_reads_back(tiles: List<(Hex, Tile)>) {
  claim json.try_decode<List<(Hex, Tile)>>(json.encode(tiles)) == tiles
  claim bytes.try_decode<List<(Hex, Tile)>>(bytes.encode(tiles)) == tiles
}
