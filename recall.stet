// Which finished squares are sent back for a second look.

part terms/recall

must only panic explicitly

import ./square { Square, VolunteerId }
import ./tile { Tile }

pub type Recall =
  // All that a region overlaps, approved or not.
  | region(Tile)
  // What a volunteer traced and nobody approved.
  | unapproved(VolunteerId)
  // The same, and what they approved.
  | work(VolunteerId)

pub fn Recall.reaches(self, tile: Tile, square: Square) -> Bool {
  square.stage is :finished and match self {
    :region(region) => region.overlaps(tile)
    :unapproved(id) => square.traced_by == id and square.approved_by is none
    :work(id) => (square.approved_by else square.traced_by) == id
  }
}
