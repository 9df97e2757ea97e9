// Takes a volunteer's report of how their assignment ended.

part of dispatcher

// How an assignment ended.
pub table Outcome | only_for: Task? {
  traced          | :trace
  // There's too much here for one person, so the square is split.
  crowded         | :trace
  approved        | :review
  rejected        | :review
  // The pictures are missing, clouded or too poor to work from.
  no_imagery      | none
  // The volunteer gives the square back, and is only offered it again if there's nothing else.
  skipped         | none
}

fn Outcome.fits(self, task: Task) -> Bool { @only_for is none or @only_for == task }

// Ends an assignment, and returns the stage that its ground has reached. The outcome of a void
// assignment doesn't count. A rejection recalls what the tracer finished without an approval.
export fn Dispatcher.report(edit self, ticket: Ticket, outcome: Outcome, now: Moment) -> Stage
    fails Problem {
  claim succeeds
    == ((old self).honors(ticket, now)
      and ticket.tile.tile() is some(tile)
      and (old self).allows(tile, outcome))
  claim @keeps_other_leases(old self, ticket)

  // The stage that's returned is the right one, and is the one on the board.
  claim if succeeds and ticket.tile.tile() is some(tile) {
    result == (old self).stage_after(tile, outcome)
      and @board.has_reached(tile, result)
      and not @board.leases.has(tile)
  }

  // A rejection that counts recalls its tracer's unapproved work, and no other square changes.
  claim if succeeds and ticket.tile.tile() is some(tile) {
    @recalls_for_mistake(old self, tile, outcome)
  }

  // Afterward, none of that tracer's work is left finished without an approval.
  claim if succeeds and outcome is :rejected and ticket.tile.tile() is some(tile) {
    (old @board).is_void(tile) or @leaves_nothing_unapproved((old @board.squares)[tile].traced_by)
  }

  // A report that counts names its volunteer as the tracer or the approver, and no other does.
  claim if succeeds and ticket.tile.tile() is some(tile) {
    @records_credit(old self, tile, outcome)
  }

  claim outcome is :crowded or @keeps_uncrowded(old self)

  // Nobody answers for anyone else's work.
  claim if ticket.tile.tile() is some(tile) {
    @keeps_standings(old self, (old self).answers_for(tile, outcome))
  }

  // A skip is remembered, and none is forgotten or made up.
  claim if succeeds and ticket.tile.tile() is some(tile) {
    @adds_skip(old self, (old self).skip_by(tile, outcome))
  }

  // It finishes no square but its own, and that only for work that counts.
  claim every tile: Tile {
    if @board.is_finished(tile) and not (old @board).is_finished(tile) {
      ticket.tile.tile() == tile
        and outcome is :traced | :approved
        and not (old @board).is_void(tile)
    }
  }

  // A verdict that counts sets or clears the rejecter of its own ground, and nothing else does.
  claim if succeeds and ticket.tile.tile() is some(tile) {
    @records_verdict(old self, tile, outcome)
  }

  // A report of bad imagery that counts loses all of its square, and no other report loses any.
  claim if succeeds and ticket.tile.tile() is some(tile) {
    @records_bad_imagery(old self, tile, outcome)
  }

  // Only an approval that counts settles a review, and only on its own ground.
  claim every spot: Spot {
    if (old @board).awaits_approval(spot) and not @board.awaits_approval(spot) {
      outcome is :approved
        and ticket.tile.tile() is some(tile)
        and tile.covers(spot)
        and not (old @board).is_void(tile)
    }
  }

  claim if succeeds and ticket.tile.tile() is some(tile) and not (old @board).is_void(tile) {
    (if outcome is :no_imagery { @board.squares.get(tile)?.stage == :no_imagery })
      and (if outcome is :traced { @has_counted_tracing(old self, ticket.volunteer) })
      and (if outcome is :crowded { not @board.squares.has(tile) })
      and (if outcome is :approved { @trusts_tracer_more(old self, tile) })
      and (if outcome is :rejected { @reviews_tracer_more(old self, tile) })
      and (if result is :to_review or outcome is :rejected {
        every spot: Spot {
          if tile.covers(spot) { @board.awaits_approval(spot) }
        }
      })
  }

  tile = @held_tile(ticket, now)
  if not outcome.fits(@board.leases[tile].task) { fail :wrong_outcome }
  if outcome is :crowded and not @can_split(tile) { fail :too_small_to_split }

  if @board.is_void(tile) { @board.take_back(tile) } else { @apply(tile, outcome) }

  // For the proof: no other square can have come to need a split.
  prove if (old self).has_split_all_crowded() { @has_split_all_crowded_but(tile) }

  stage = @board.squares[tile].stage
  @split_if_crowded(tile)
  stage
}

fn Dispatcher.apply(edit self, tile: Tile, outcome: Outcome) {
  require @board.leases.has(tile), not @board.is_void(tile), outcome.fits(@board.leases[tile].task)
  claim if outcome is :approved { @trusts_tracer_more(old self, tile) }
  claim if outcome is :rejected { @reviews_tracer_more(old self, tile) }
  claim @board.squares[tile].stage == (old self).stage_after(tile, outcome)
  claim if outcome is :rejected { @board.squares[tile].is_owed_review }
  claim not @board.leases.has(tile)
  claim @board.squares[tile].is_crowded
    == (outcome is :crowded or (old @board).squares[tile].is_crowded)
  claim if outcome is :traced {
    @has_counted_tracing(old self, (old @board).leases[tile].volunteer)
  }

  claim @keeps_standings(old self, (old self).answers_for(tile, outcome))
  claim @adds_skip(old self, (old self).skip_by(tile, outcome))
  claim outcome is :approved or @board.keeps_reviews_due(old @board)
  claim @records_verdict(old self, tile, outcome)
  claim if outcome is :rejected {
    @leaves_nothing_unapproved((old @board.squares)[tile].traced_by)
  }

  claim @records_bad_imagery(old self, tile, outcome)
  claim @recalls_for_mistake(old self, tile, outcome)
  claim @records_credit(old self, tile, outcome)
  claim @board.has_same_tiles_and_other_leases(old @board, tile)
  claim outcome is :rejected or @board.differs_only_at(old @board, tile)

  id = @board.leases[tile].volunteer
  match outcome {
    :traced => @finish_tracing(tile)
    :approved => @approve(tile)
    :rejected => @reject(tile)
    :crowded => {
      @board.take_back(tile)
      @board.set_crowded(tile, true)
    }
    :no_imagery => {
      @board.take_back(tile)
      @board.lose_imagery(tile, tile)
    }
    :skipped => {
      @board.take_back(tile)
      @volunteers[id].skipped.add(tile)

      // For the proof: nobody is forgotten, so every tracer can still be looked up.
      prove every other: VolunteerId { @volunteers.has(other) == (old @volunteers).has(other) }
      prove every other, square in @board.squares {
        (old @board.squares).get(other) is some(was) and square.traced_by == was.traced_by
      }
    }
  }

  // For the proof: no lease is new, so each volunteer still holds one square at most.
  prove every other, lease in @board.leases { (old @board.leases).get(other) == lease }
}

fn Dispatcher.finish_tracing(edit self, tile: Tile) {
  require @board.squares.has(tile), @board.squares[tile].stage is :tracing
  claim @board.differs_only_at(old @board, tile)
  claim not @board.leases.has(tile)
  claim @board.squares[tile].stage == (old self).stage_after(tile, :traced)
  claim @has_counted_tracing(old self, (old @board).leases[tile].volunteer)
  claim @keeps_standings(old self, (old @board).leases[tile].volunteer)
  claim @adds_skip(old self, none)
  claim @records_credit(old self, tile, :traced)

  is_picked = @volunteers[@board.leases[tile].volunteer].count_traced()
  @board.finish_tracing(tile, is_picked)
}

fn Dispatcher.approve(edit self, tile: Tile) {
  require @board.squares.has(tile), @board.squares[tile].stage is :reviewing
  claim @board.differs_only_at(old @board, tile)
  claim not @board.leases.has(tile)
  claim @board.squares[tile].stage is :finished
  claim @trusts_tracer_more(old self, tile)
  claim @keeps_standings(old self, (old @board).squares[tile].traced_by)
  claim @adds_skip(old self, none)
  claim @records_credit(old self, tile, :approved)
  claim @records_verdict(old self, tile, :approved)

  tracer = @tracer_under_review(tile)
  @volunteers[tracer].count_approval()
  @board.approve(tile)
}

fn Dispatcher.reject(edit self, tile: Tile) {
  require @board.squares.has(tile), @board.squares[tile].stage is :reviewing
  claim @board.has_same_tiles_and_other_leases(old @board, tile)
  claim not @board.leases.has(tile)
  claim @board.squares[tile].stage is :to_trace
  claim @board.squares[tile].is_owed_review
  claim @reviews_tracer_more(old self, tile)
  claim @keeps_standings(old self, (old @board).squares[tile].traced_by)
  claim @adds_skip(old self, none)
  claim @records_credit(old self, tile, :rejected)
  claim @records_verdict(old self, tile, :rejected)
  claim @recalls_for_mistake(old self, tile, :rejected)

  tracer = @tracer_under_review(tile)
  @volunteers[tracer].count_mistake()
  @board.reject(tile)

  // For the proof: the verdict is in and no other square has changed, so the rest is the recall's.
  prove @records_verdict(old self, tile, :rejected)
  prove @keeps_other_squares(old self, tile)

  @recall_unapproved(tracer)
}

fn Dispatcher.tracer_under_review(self, tile: Tile) -> VolunteerId {
  require @board.squares.has(tile)

  @board.squares[tile].traced_by else panic("a square is traced before it's reviewed")
}
