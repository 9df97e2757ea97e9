// The terms that board.stet's claims are written in.

part of board

pub spec fn Board.is_author(self, volunteer: VolunteerId, spot: Spot) -> Bool {
  any tile, square in @squares { tile.covers(spot) and square.authors.has(volunteer) }
}

// They were the last to reject the spot, and it hasn't been approved since.
pub spec fn Board.is_rejecter(self, volunteer: VolunteerId, spot: Spot) -> Bool {
  any tile, square in @squares { tile.covers(spot) and square.rejected_by == volunteer }
}

pub spec fn Board.is_approver(self, volunteer: VolunteerId, spot: Spot) -> Bool {
  any tile, square in @squares { tile.covers(spot) and square.approved_by == volunteer }
}

pub spec fn Board.is_barred(self, volunteer: VolunteerId, spot: Spot) -> Bool {
  opaque

  any tile, square in @squares { tile.covers(spot) and square.barred.has(volunteer) }
}

pub spec fn Board.lacks_imagery(self, spot: Spot) -> Bool {
  any tile, square in @squares { tile.covers(spot) and square.lost.covers(spot) }
}

pub spec fn Board.awaits_approval(self, spot: Spot) -> Bool {
  any tile, square in @squares { tile.covers(spot) and square.needs_approval() }
}

pub spec fn Board.keeps_authors(self, earlier: Board) -> Bool {
  every spot: Spot {
    every id: VolunteerId {
      if earlier.is_author(id, spot) { @is_author(id, spot) }
    }
  }
}

pub spec fn Board.keeps_missing_imagery(self, earlier: Board) -> Bool {
  every spot: Spot {
    if earlier.lacks_imagery(spot) { @lacks_imagery(spot) }
  }
}

// Each spot that lacks imagery now lacked it before. That's `keeps_missing_imagery` with time run
// backward, so the two boards change places.
pub spec fn Board.loses_no_imagery(self, earlier: Board) -> Bool {
  earlier.keeps_missing_imagery(self)
}

pub spec fn Board.keeps_rejecters(self, earlier: Board) -> Bool {
  every spot: Spot {
    every id: VolunteerId { @is_rejecter(id, spot) == earlier.is_rejecter(id, spot) }
  }
}

pub spec fn Board.keeps_bars(self, earlier: Board) -> Bool {
  every spot: Spot {
    every id: VolunteerId { @is_barred(id, spot) == earlier.is_barred(id, spot) }
  }
}

pub spec fn Board.keeps_reviews_due(self, earlier: Board) -> Bool {
  every spot: Spot {
    if earlier.awaits_approval(spot) { @awaits_approval(spot) }
  }
}

pub spec fn Board.is_finished(self, tile: Tile) -> Bool { @squares.get(tile)?.stage == :finished }

// Each square that was finished still is, with the same approver or lack of one.
pub spec fn Board.keeps_finished(self, earlier: Board) -> Bool {
  every tile: Tile {
    if earlier.is_finished(tile) {
      @is_finished(tile) and @squares[tile].approved_by == earlier.squares[tile].approved_by
    }
  }
}

// Each square that's finished now was finished before, with the same approver. That's
// `keeps_finished` with time run backward, so the two boards change places.
pub spec fn Board.finishes_nothing(self, earlier: Board) -> Bool { earlier.keeps_finished(self) }

// The tile is a square at this stage, or is split into quarters that wait for tracing.
pub spec fn Board.has_reached(self, tile: Tile, stage: Stage) -> Bool {
  @squares.get(tile)?.stage == stage
    or (stage is :to_trace
      and tile.zoom < deepest_zoom
      and every quarter in tile.quarters() { @squares.get(quarter)?.stage == :to_trace })
}

pub spec fn Board.is_untouched(self) -> Bool {
  @leases.is_empty() and every _, square in @squares { square == Square {} }
}

// The board has the same squares, and all but one are as they were.
pub spec fn Board.differs_only_at(self, earlier: Board, tile: Tile) -> Bool {
  @squares.has(tile) and every other: Tile {
    other == tile
      or (@squares.get(other) == earlier.squares.get(other)
        and @leases.get(other) == earlier.leases.get(other))
  }
}

pub spec fn Board.has_same_tiles_and_other_leases(self, earlier: Board, tile: Tile) -> Bool {
  every other: Tile {
    @squares.has(other) == earlier.squares.has(other)
      and (other == tile or @leases.get(other) == earlier.leases.get(other))
  }
}
