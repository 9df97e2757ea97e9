// Which finished squares are sent back for a second look.

must only panic explicitly

import ./square { Square }
import ./tile { Tile }

pub type Recall =
  // All that a region overlaps, approved or not.
  | region(Tile)

pub fn Recall.reaches(self, tile: Tile, square: Square) -> Bool {
  square.stage is :finished and match self {
    :region(region) => region.overlaps(tile)
  }
}
