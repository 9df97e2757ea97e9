// The terms that the dispatcher's claims are written in.

part of dispatcher

// There's a tile, all are on the map, and no two overlap unless they're the same.
spec fn is_an_area(addresses: [Address]) -> Bool {
  not addresses.is_empty() and every address in addresses {
    address.tile() is some(a) and every other in addresses {
      if other.tile() is some(b) { a == b or not a.overlaps(b) }
    }
  }
}

// Every square but this one is as it was.
spec fn Dispatcher.keeps_other_squares(self, earlier: Dispatcher, tile: Tile) -> Bool {
  every other, square in earlier.board.squares {
    other == tile or @board.squares.get(other) == square
  }
}

// --- Handing out ---

spec fn Dispatcher.is_busy(self, id: VolunteerId, now: Moment) -> Bool {
  any _, lease in @board.leases { lease.volunteer == id and now < lease.due }
}

// The square was free for them. If they've just been handed its neighbor, that doesn't count.
spec fn Dispatcher.could_take(self, id: VolunteerId, tile: Tile, square: Square) -> Bool {
  not @board.leases.has(tile) and match square.stage {
    :to_trace => square.rejected_by != id and every other, lease in @board.leases {
      lease.task is :review or lease.volunteer == id or not other.shares_edge(tile)
    }
    :to_review => @volunteers.get(id) is some(volunteer)
      and volunteer.experience is :experienced
      and not square.authors.has(id)
      and not square.barred.has(id)
    else => false
  }
}

spec fn Dispatcher.is_open_to(self, id: VolunteerId, tile: Tile) -> Bool {
  @board.squares.get(tile) is some(square) and @could_take(id, tile, square)
}

// The square waits for this task, or would if it were taken back.
spec fn Dispatcher.is_due_for(self, tile: Tile, task: Task) -> Bool {
  @board.squares.get(tile) is some(square) and match task {
    :trace => square.stage is :to_trace | :tracing
    :review => square.stage is :to_review | :reviewing
  }
}

// An assignment has a new ticket and the usual time, and isn't void.
spec fn Dispatcher.is_fresh(self, earlier: Dispatcher, work: Assignment, now: Moment) -> Bool {
  work.ticket.serial > earlier.last_serial
    and work.due == now + @settings.lease_time
    and not work.is_void
}

spec fn is_for(answer: Assignment?, tile: Tile) -> Bool {
  answer is some(work) and work.ticket.tile.tile() == tile
}

// No square that they could take is more urgent, except that those they skipped go last.
spec fn Dispatcher.is_best_for(self, id: VolunteerId, tile: Tile) -> Bool {
  @volunteers.get(id) is some(volunteer) and every other, square in @board.squares {
    if @could_take(id, other, square) {
      if volunteer.skipped.has(other) == volunteer.skipped.has(tile) {
        not is_more_urgent(other, tile, @ranking.priority_areas)
      } else {
        volunteer.skipped.has(other)
      }
    }
  }
}

// They can't take the square, or they skipped it and their last resort is at least as urgent.
spec fn Dispatcher.may_pass_over(
  self,
  id: VolunteerId,
  tile: Tile,
  last_resort: (Tile, Task)?,
) -> Bool {
  if @is_open_to(id, tile) {
    @has_skipped(id, tile)
      and last_resort is some((first, _))
      and not is_more_urgent(tile, first, @ranking.priority_areas)
  }
}

// --- Leases ---

// An assignment is on the board, and so is covered by its rules.
spec fn Dispatcher.is_on_board(self, work: Assignment) -> Bool {
  work.ticket.tile.tile() is some(tile)
    and @board.leases.get(tile) is some(lease)
    and lease.volunteer == work.ticket.volunteer
    and lease.serial == work.ticket.serial
    and lease.task == work.task
    and lease.due == work.due
    and @board.is_void(tile) == work.is_void
}

// The ticket names an assignment that's out, and whose time isn't up.
spec fn Dispatcher.honors(self, ticket: Ticket, now: Moment) -> Bool {
  ticket.tile.tile() is some(tile)
    and @board.leases.get(tile) is some(lease)
    and lease.volunteer == ticket.volunteer
    and lease.serial == ticket.serial
    and now < lease.due
}

// Nobody has lost a square before their time was up.
spec fn Dispatcher.keeps_running_leases(self, earlier: Dispatcher, now: Moment) -> Bool {
  every tile, lease in earlier.board.leases { lease.due <= now or @board.leases.get(tile) == lease }
}

spec fn Dispatcher.keeps_other_leases(self, earlier: Dispatcher, ticket: Ticket) -> Bool {
  every tile, lease in earlier.board.leases {
    lease.volunteer == ticket.volunteer or @board.leases.get(tile) == lease
  }
}

// If the square's time was up it has been taken back, and otherwise it's as it was.
spec fn Dispatcher.is_up_to_date(self, earlier: Dispatcher, tile: Tile, now: Moment) -> Bool {
  if earlier.board.leases.get(tile) is some(lease) and lease.due <= now {
    not @board.leases.has(tile) and @board.has_reached(tile, earlier.stage_after(tile, :skipped))
  } else {
    @board.squares.get(tile) == earlier.board.squares.get(tile)
  }
}

// The squares that are done are up to date and no less crowded, and the rest are as they were.
spec fn Dispatcher.has_expired_just(self, earlier: Dispatcher, done: [Tile], now: Moment) -> Bool {
  (every tile, lease in @board.leases { earlier.board.leases.get(tile) == lease })
    and every tile, was in earlier.board.squares {
      if done.has(tile) {
        @is_up_to_date(earlier, tile, now) and (if was.is_crowded { @is_crowded_or_split(tile) })
      } else {
        @board.squares.get(tile) == was
          and @board.leases.get(tile) == earlier.board.leases.get(tile)
      }
    }
}

// --- Reports ---

spec fn Dispatcher.allows(self, tile: Tile, outcome: Outcome) -> Bool {
  @board.leases.get(tile) is some(lease) and match outcome {
    :traced => lease.task is :trace
    :crowded => lease.task is :trace and tile.zoom < @settings.max_zoom
    :approved | :rejected => lease.task is :review
    :no_imagery | :skipped => true
  }
}

// Where a report leaves a square that's out.
spec fn Dispatcher.stage_after(self, tile: Tile, outcome: Outcome) -> Stage {
  require @board.leases.has(tile)

  square = @board.squares[tile]
  tracer = @volunteers[@board.leases[tile].volunteer]
  match (square.stage, outcome) {
    // Its imagery was lost while it was out, so the outcome doesn't count.
    (:no_imagery | :to_trace, _) => square.stage
    (_, :traced) if square.is_owed_review or tracer.is_due_for_review() => :to_review
    (_, :traced | :approved) => :finished
    (:reviewing, :skipped) => :to_review
    (_, :skipped | :crowded | :rejected) => :to_trace
    (_, :no_imagery) => :no_imagery
  }
}

// A square's tracer and approver, after a report on it that doesn't split it.
spec fn Dispatcher.records_credit(self, earlier: Dispatcher, tile: Tile, outcome: Outcome) -> Bool {
  lease = earlier.board.leases.get(tile) else return false
  was = earlier.board.squares.get(tile) else return false
  if @board.squares.get(tile) is some(square) {
    match (was.stage, outcome) {
      (:tracing, :traced) => square.traced_by == lease.volunteer and square.approved_by is none
      (:reviewing, :approved) =>
        square.traced_by == was.traced_by and square.approved_by == lease.volunteer
      else => square.traced_by == was.traced_by and square.approved_by is none
    }
  }
}

// Who last rejected each spot, after a report on a square that's out.
spec fn Dispatcher.records_verdict(
  self,
  earlier: Dispatcher,
  tile: Tile,
  outcome: Outcome,
) -> Bool {
  lease = earlier.board.leases.get(tile) else return false
  is_verdict = outcome is :approved | :rejected and not earlier.board.is_void(tile)
  every spot: Spot {
    every id: VolunteerId {
      @board.is_rejecter(id, spot)
        == if is_verdict and tile.covers(spot) {
          outcome is :rejected and id == lease.volunteer
        } else {
          earlier.board.is_rejecter(id, spot)
        }
    }
  }
}

// Which spots lack imagery, after a report on a square that's out.
spec fn Dispatcher.records_bad_imagery(
  self,
  earlier: Dispatcher,
  tile: Tile,
  outcome: Outcome,
) -> Bool {
  earlier.board.leases.has(tile) and every spot: Spot {
    @board.lacks_imagery(spot)
      == (earlier.board.lacks_imagery(spot)
        or (tile.covers(spot) and outcome is :no_imagery and not earlier.board.is_void(tile)))
  }
}

// The volunteer whose work a report on a square hands in, or passes judgment on.
spec fn Dispatcher.answers_for(self, tile: Tile, outcome: Outcome) -> VolunteerId? {
  square = try @board.squares.get(tile)
  match (square.stage, outcome) {
    (:tracing, :traced) => @board.leases.get(tile)?.volunteer
    (:reviewing, :approved | :rejected) => square.traced_by
    else => none
  }
}

spec fn Dispatcher.has_counted_tracing(self, earlier: Dispatcher, id: VolunteerId) -> Bool {
  earlier.volunteers.get(id) is some(was)
    and @volunteers.get(id) is some(tracer)
    and tracer.has_traced_one_more(was)
}

spec fn Dispatcher.trusts_tracer_more(self, earlier: Dispatcher, tile: Tile) -> Bool {
  earlier.board.squares.get(tile) is some(square)
    and square.traced_by is some(id)
    and earlier.volunteers.get(id) is some(was)
    and @volunteers.get(id) is some(tracer)
    and tracer.has_earned_trust(was)
}

spec fn Dispatcher.reviews_tracer_more(self, earlier: Dispatcher, tile: Tile) -> Bool {
  earlier.board.squares.get(tile) is some(square)
    and square.traced_by is some(id)
    and earlier.volunteers.get(id) is some(was)
    and @volunteers.get(id) is some(tracer)
    and (tracer.review_percent() > was.review_percent() or tracer.review_percent() == 100)
    and tracer.is_due_for_review()
}

// Nobody's mistakes, or the reviews that they owe, have changed, except perhaps one volunteer's.
spec fn Dispatcher.keeps_standings(self, earlier: Dispatcher, but_for: VolunteerId?) -> Bool {
  every id, was in earlier.volunteers {
    id == but_for or (@volunteers.get(id) is some(volunteer) and volunteer.stands_as(was))
  }
}

spec fn Dispatcher.has_skipped(self, id: VolunteerId, tile: Tile) -> Bool {
  @volunteers.get(id) is some(volunteer) and volunteer.skipped.has(tile)
}

// Everyone has skipped just what they had before, and this square if one is given.
spec fn Dispatcher.adds_skip(self, earlier: Dispatcher, skip: (VolunteerId, Tile)?) -> Bool {
  every id: VolunteerId {
    every tile: Tile {
      @has_skipped(id, tile) == (earlier.has_skipped(id, tile) or skip == (id, tile))
    }
  }
}

// The skip that a report on a square counts as. Giving back a void assignment isn't one.
spec fn Dispatcher.skip_by(self, tile: Tile, outcome: Outcome) -> (VolunteerId, Tile)? {
  lease = try @board.leases.get(tile)
  if outcome is :skipped and not @board.is_void(tile) { (lease.volunteer, tile) } else { none }
}

// --- Splitting ---

spec fn Dispatcher.is_ready_to_split(self, tile: Tile) -> Bool {
  @board.squares.get(tile)?.stage == :to_trace
    and not @board.leases.has(tile)
    and tile.zoom < @settings.max_zoom
}

// No crowded square waits for tracing, unless it's too small to split.
spec fn Dispatcher.has_split_all_crowded(self) -> Bool {
  every tile, square in @board.squares { not (square.is_crowded and @is_ready_to_split(tile)) }
}

spec fn Dispatcher.has_split_all_crowded_but(self, spared: Tile) -> Bool {
  every tile, square in @board.squares {
    tile == spared or not (square.is_crowded and @is_ready_to_split(tile))
  }
}

// A square that isn't crowded stays whole, and isn't marked as crowded.
spec fn Dispatcher.keeps_uncrowded(self, earlier: Dispatcher) -> Bool {
  every tile, was in earlier.board.squares {
    was.is_crowded or @board.squares.get(tile)?.is_crowded == false
  }
}

// A square that's marked as crowded stays so until it's split.
spec fn Dispatcher.keeps_crowded(self, earlier: Dispatcher) -> Bool {
  every tile, was in earlier.board.squares {
    if was.is_crowded { @is_crowded_or_split(tile) }
  }
}

spec fn Dispatcher.is_crowded_or_split(self, tile: Tile) -> Bool {
  @board.squares.get(tile)?.is_crowded == true
    or (tile.zoom < deepest_zoom
      and every quarter in tile.quarters() { @board.squares.has(quarter) })
}

// --- Imagery ---

// A void assignment stays void for as long as it's out.
spec fn Dispatcher.keeps_void(self, earlier: Dispatcher) -> Bool {
  every tile, was in earlier.board.leases {
    if earlier.board.is_void(tile) and @board.leases.get(tile)?.serial == was.serial {
      @board.is_void(tile)
    }
  }
}

// Each square that lacks imagery lacked it before.
spec fn Dispatcher.sets_nothing_aside(self, earlier: Dispatcher) -> Bool {
  every tile, square in @board.squares {
    if square.stage is :no_imagery { earlier.board.squares.get(tile)?.stage == :no_imagery }
  }
}

// The squares that are done have the region's new pictures and are no less crowded, and the rest
// are as they were.
spec fn Dispatcher.has_regained_just(
  self,
  earlier: Dispatcher,
  done: [Tile],
  region: Tile,
) -> Bool {
  every tile, was in earlier.board.squares {
    if done.has(tile) {
      @board.has_reached(tile, was.stage_after_regaining(region))
        and (if was.is_crowded { @is_crowded_or_split(tile) })
    } else {
      @board.squares.get(tile) == was
    }
  }
}

// --- Recalls ---

spec fn is_finished_unapproved(square: Square, tracer: VolunteerId?) -> Bool {
  square.stage is :finished and square.approved_by is none and square.traced_by == tracer
}

spec fn Dispatcher.leaves_nothing_unapproved(self, tracer: VolunteerId?) -> Bool {
  every _, square in @board.squares { not is_finished_unapproved(square, tracer) }
}

// What has become of the other squares, after a report on this one.
spec fn Dispatcher.recalls_for_mistake(
  self,
  earlier: Dispatcher,
  tile: Tile,
  outcome: Outcome,
) -> Bool {
  reported = earlier.board.squares.get(tile) else return false
  is_mistake = outcome is :rejected and reported.stage is :reviewing
  every other, was in earlier.board.squares {
    other == tile
      or if is_mistake and is_finished_unapproved(was, reported.traced_by) {
        @board.squares.get(other) == was.after_recall()
      } else {
        @board.squares.get(other) == was
      }
  }
}

// What has become of each square, after a recall of a volunteer's work.
spec fn Dispatcher.recalls_work_of(self, earlier: Dispatcher, id: VolunteerId) -> Bool {
  every tile, was in earlier.board.squares {
    @board.squares.get(tile) is some(square)
      and if was.approved_by == id {
        square == Square { ..was.after_recall(), barred: square.barred }
          and square.barred == was.barred + [id]
      } else if is_finished_unapproved(was, id) {
        square == was.after_recall()
      } else {
        square == was
      }
  }
}

// The list has each square that's no longer finished once, and after all that are more urgent.
spec fn Dispatcher.lists_recalled(self, earlier: Dispatcher, list: [Address]) -> Bool {
  (every tile: Tile {
    list.has(tile.address()) == (earlier.board.is_finished(tile) and not @board.is_finished(tile))
  })
    and every i in 0..list.size {
      list[i].tile() is some(later) and every j in 0..i {
        list[j].tile() is some(sooner) and is_more_urgent(sooner, later, @ranking.priority_areas)
      }
    }
}

// --- Views ---

// The view has a square's own stage, tracer and approver, and its assignment if it's out.
spec fn Dispatcher.is_view_of(self, view: SquareView, tile: Tile) -> Bool {
  view.tile.tile() == tile
    and @board.squares.get(tile) is some(square)
    and square.stage == view.stage
    and square.traced_by == view.tracer
    and square.approved_by == view.approver
    and match view.assignment {
      some(work) => work.ticket.tile == view.tile and @is_on_board(work)
      none => not @board.leases.has(tile)
    }
}

spec fn Dispatcher.spots_in(self, stages: [Stage]) -> Int {
  @board.squares.entry_list()
    .sum(entry => if stages.has(entry.value.stage) { entry.key.spot_count() } else { 0 })
}

spec fn Dispatcher.approved_spots(self) -> Int {
  @board.squares.entry_list()
    .sum(entry => if entry.value.approved_by is none { 0 } else { entry.key.spot_count() })
}
