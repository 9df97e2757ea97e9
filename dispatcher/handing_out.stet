// Hands a volunteer a square: the most urgent one, or one that they choose.

part of dispatcher

// Returns the assignment that a volunteer holds, or else hands them the most urgent square that
// they may take.
export fn Dispatcher.next(edit self, id: VolunteerId, now: Moment) -> Assignment? fails Problem {
  claim succeeds == (old @volunteers).has(id)
  claim if succeeds and result is some(work) { work.ticket.volunteer == id and @is_on_board(work) }
  claim if succeeds and result is none {
    not (old self).is_busy(id, now)
      and every tile, square in @board.squares { not @could_take(id, tile, square) }
  }

  claim if succeeds and result is some(work) and not (old self).is_busy(id, now) {
    work.ticket.tile.tile() is some(tile)
      and @is_best_for(id, tile)
      and (work.task is :trace or @volunteers[id].experience is :experienced)
      and work.ticket.serial > old @last_serial
      and work.due == now + @settings.lease_time
      and not work.is_void
  }

  // Nobody whose time is up stands in their way.
  claim if succeeds {
    every _, lease in @board.leases { lease.volunteer == id or now < lease.due }
  }

  claim @keeps_running_leases(old self, now)

  // It hands nothing to anyone else, and changes no other square that wasn't overdue.
  claim every tile, lease in @board.leases {
    lease.volunteer == id or (old @board.leases).get(tile) == lease
  }

  claim every tile, was in old @board.squares {
    @board.squares.get(tile) == was
      or @board.leases.get(tile)?.volunteer == id
      or ((old @board.leases).get(tile) is some(lease) and lease.due <= now)
  }

  if not @volunteers.has(id) { fail :unknown_volunteer }
  @expire(now)
  if @square_held_by(id) is some(held) { return @assignment(held) }

  (tile, task) = try @best_work(id)
  @hand_out(id, tile, task, now)
}

// Hands a volunteer the square that they chose, or returns its assignment if they hold it already.
// Returns none if they hold another, or may not take this one now.
export fn Dispatcher.choose(edit self, id: VolunteerId, square: Address, now: Moment) -> Assignment?
    fails Problem {
  claim if not (old @volunteers).has(id) {
    fails :unknown_volunteer
  } else if square.tile() is some(tile) {
    if (old @board.squares).has(tile) { succeeds } else { fails :unknown_square }
  } else {
    fails :invalid_tile
  }

  // They're handed that square or nothing, and nobody loses one before their time is up.
  claim if succeeds and result is some(work) {
    work.ticket.tile == square and work.ticket.volunteer == id and @is_on_board(work)
  }

  claim @keeps_running_leases(old self, now)

  // Someone who holds a square is given nothing but that assignment, and only if they chose it.
  claim every held, lease in old @board.leases {
    if succeeds and lease.volunteer == id and now < lease.due {
      (result is not none) == (square.tile() == held)
        and (if result is some(work) { (old self).is_on_board(work) })
    }
  }

  // Anyone else is turned away only if they couldn't take it, before or after squares ran out.
  claim if succeeds and square.tile() is some(tile) and not (old self).is_busy(id, now) {
    match result {
      some(work) => @is_fresh(old self, work, now)
        and (old self).is_due_for(tile, work.task)
        and (work.task is :trace or @volunteers[id].experience is :experienced)
      none => not (old self).is_open_to(id, tile) and not @is_open_to(id, tile)
    }
  }

  // Every square whose time was up is taken back, and no other is handed out or changed.
  claim if succeeds {
    every tile, lease in @board.leases {
      is_for(result, tile) or (now < lease.due and (old @board.leases).get(tile) == lease)
    }
  }

  claim if succeeds {
    every tile, _ in old @board.squares {
      is_for(result, tile) or @is_up_to_date(old self, tile, now)
    }
  }

  if not @volunteers.has(id) { fail :unknown_volunteer }
  tile = checked_tile(square)
  if not @board.squares.has(tile) { fail :unknown_square }

  // This may split the chosen square, which then has no task.
  @expire(now)
  if @square_held_by(id) is some(held) {
    return if held == tile { @assignment(held) } else { none }
  }

  task = try @task_for(id, @volunteers[id].experience, tile)
  spec expired = self
  work = @hand_out(id, tile, task, now)
  proof expiry_keeps_the_task(old self, expired, tile, task, now)
  proof handing_out_undoes_no_expiry(old self, expired, self, tile, now)
  work
}

// Returns the most urgent square that a volunteer may take, with any that they skipped last.
fn Dispatcher.best_work(self, id: VolunteerId) -> (Tile, Task)? {
  require @volunteers.has(id)
  proved require every _, lease in @board.leases { lease.volunteer != id }
  claim if result is some((tile, task)) {
    @board.task_for(id, tile) == task
      and @could_take(id, tile, @board.squares[tile])
      and @is_best_for(id, tile)
  }

  claim if result is none {
    every tile, square in @board.squares { not @could_take(id, tile, square) }
  }

  // For the proof: the loop comes to every square.
  prove every tile, _ in @board.squares { @ranking.tiles().has(tile) }

  volunteer = @volunteers[id]
  var last_resort: (Tile, Task)? = none
  for at, entry in @ranking.order.iter() {
    invariant _rest.remaining() == @ranking.order.entries()[at..]
    invariant every seen in @ranking.tiles()[..at] { @may_pass_over(id, seen, last_resort) }
    invariant if last_resort is some((first, first_task)) {
      @ranking.tiles()[..at].has(first)
        and volunteer.skipped.has(first)
        and @board.task_for(id, first) == first_task
        and @could_take(id, first, @board.squares[first])
    }

    tile = entry.key.tile
    task = @task_for(id, volunteer.experience, tile) else continue

    // For the proof: every square that's more urgent has been passed over.
    prove tile == @ranking.tiles()[at]
    prove every other, _ in @board.squares {
      @ranking.tiles()[..at].has(other) or not is_more_urgent(other, tile, @ranking.priority_areas)
    }

    if not volunteer.skipped.has(tile) { return (tile, task) }
    if last_resort is none { last_resort = (tile, task) }
  }

  // For the proof: every square has now been passed over.
  prove every tile, _ in @board.squares { @may_pass_over(id, tile, last_resort) }

  last_resort
}

// Returns what a volunteer who holds no square may do on this one now. The caller looks up their
// experience, so that a pass over many squares does that only once.
fn Dispatcher.task_for(self, id: VolunteerId, experience: Experience, tile: Tile) -> Task? {
  proved require @volunteers.get(id)?.experience == experience
  proved require every _, lease in @board.leases { lease.volunteer != id }
  claim (result is not none) == @is_open_to(id, tile)
  claim if result is some(task) {
    @board.task_for(id, tile) == task and (task is :trace or experience is :experienced)
  }

  task = try @board.task_for(id, tile)
  if task is :review and not experience.may_review { none } else { task }
}

fn Dispatcher.hand_out(
  edit self,
  id: VolunteerId,
  tile: Tile,
  task: Task,
  now: Moment,
) -> Assignment {
  proved require @volunteers.has(id) and @board.task_for(id, tile) == task
  proved require every _, lease in @board.leases { lease.volunteer != id }
  claim result.ticket.tile == tile.address() and result.ticket.volunteer == id
  claim result.task == task and @is_on_board(result) and @is_fresh(old self, result, now)
  claim @board.differs_only_at(old @board, tile)
  claim if (old self).is_best_for(id, tile) { @is_best_for(id, tile) }

  @last_serial += 1
  lease = Lease { volunteer: id, task, serial: @last_serial, due: now + @settings.lease_time }
  @board.hand_out(tile, lease)

  // For the proof: handing this square out opens no other to them, so it stays their best.
  prove every other, square in @board.squares {
    if @could_take(id, other, square) { (old self).is_open_to(id, other) }
  }

  @assignment(tile)
}

fn Dispatcher.square_held_by(self, id: VolunteerId) -> Tile? {
  claim match result {
    some(tile) => @board.leases.has(tile) and @board.leases[tile].volunteer == id
    none => every _, lease in @board.leases { lease.volunteer != id }
  }

  for tile, lease in @board.leases {
    if lease.volunteer == id { return tile }
  }

  none
}
