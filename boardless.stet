// Move generation for hexagonal tile games with no board, where the tiles form one cluster that
// drifts across the table. README.md shows how to start.

pub module

import ./cluster
import ./gait
import ./hex
import ./moves
import ./tile

pub type Hex = hex.Hex
pub type Direction = hex.Direction

pub type Piece = gait.Piece
pub type Gait = gait.Gait
pub type Step = gait.Step

pub type Move = moves.Move
pub type Moves = moves.Moves
pub type Played = cluster.Played

pub type Cluster = cluster.Cluster
pub type Tile = tile.Tile
pub type Refusal = cluster.Refusal
