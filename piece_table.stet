// A game's pieces, with each sorted into a style that a small board may have a quick way to move.
import ./gait { Gait, Piece }

// A small board holds only this many different pieces.
pub const styled_count = 32

pub type StepCount = u8 where it >= 1

// A small window has 256 cells, so no shortest path in it is longer than this.
const farthest = 255

pub type Style =
  | hop
  | climb
  // Exactly this many slides.
  | coast(StepCount)
  // One slide.
  | step
  // Up to this many slides. Roaming is creeping as far as there is.
  | creep(StepCount)
  | still
  // Anything else, which needs a general search.
  | other

pub type PieceTable { pub readonly all: List<Piece>, pub readonly styles: [Style; styled_count] }

pub fn PieceTable.of(take pieces: List<Piece>) -> PieceTable {
  var styles = [Style.other; styled_count]
  for index, piece in pieces.first_items(styled_count) { styles[index] = style_of(piece) }
  PieceTable { all: pieces, styles }
}

pub inline fn PieceTable.is_carrier(self, piece: u16) -> Bool { @all[piece].has(:carry) }

pub fn style_of(gaits: [Gait]) -> Style {
  if gaits.is_empty() { return :still }

  // Carrying gives a tile no moves of its own.
  gait = match gaits {
    [only] | [only, :carry] | [:carry, only] => only
    else => return :other
  }

  match gait {
    :roam => :creep(farthest)
    :hop => :hop
    :climb => :climb
    :creep(1) => :step
    :creep(0) | :carry => :still
    :creep(limit) => :creep(u8(min(limit, farthest)))
    :route(steps) if steps.all(step => step == :slide) =>
      :coast(step_count(steps.size) else return :other)
    :route(_) => :other
  }
}

fn step_count(count: Size) -> StepCount? { StepCount.of(try u8.of(count)) }
