// Sends finished squares back for review.

part of dispatcher

// Sends every finished square that a region overlaps back for review, approved or not. Returns
// those squares, most urgent first.
export fn Dispatcher.recall_region(edit self, region: Address) -> List<Address> fails Problem {
  claim succeeds == (region.tile() is not none)
  claim if succeeds { @lists_recalled(old self, result) }
  claim if region.tile() is some(doubted) {
    every tile, was in old @board.squares {
      is_recalled = was.stage is :finished and doubted.overlaps(tile)
      @board.squares.get(tile) == if is_recalled { was.after_recall() } else { was }
    }
  }

  recalled = @board.recall(:region(checked_tile(region)))
  @ranking.sorted(recalled).map(tile => tile.address())
}

// Sends back for review every finished square that a volunteer approved, or traced and nobody
// approved. They never again review the ground that they'd approved. Returns the squares, most
// urgent first.
export fn Dispatcher.recall_work(edit self, id: VolunteerId) -> List<Address> fails Problem {
  claim succeeds == (old @volunteers).has(id)
  claim if succeeds {
    @lists_recalled(old self, result) and @recalls_work_of(old self, id)
  }

  // They're barred from just the ground that they'd approved, and no bar is lifted.
  claim if succeeds {
    every spot: Spot {
      every other: VolunteerId {
        @board.is_barred(other, spot)
          == ((old @board).is_barred(other, spot)
            or (other == id and (old @board).is_approver(id, spot)))
      }
    }
  }

  if not @volunteers.has(id) { fail :unknown_volunteer }
  recalled = @board.recall(:work(id))
  @ranking.sorted(recalled).map(tile => tile.address())
}

// After a mistake, the tracer's other work is in doubt, unless someone has approved it.
fn Dispatcher.recall_unapproved(edit self, tracer: VolunteerId) {
  claim identical(@board.leases, old @board.leases)
  claim every tile: Tile { @board.squares.has(tile) == (old @board.squares).has(tile) }
  claim every tile, was in old @board.squares {
    is_recalled = is_finished_unapproved(was, tracer)
    @board.squares.get(tile) == if is_recalled { was.after_recall() } else { was }
  }

  _ = @board.recall(:unapproved(tracer))
}
