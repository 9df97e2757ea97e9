// Keeps track of the squares that are out, until their time is up.

part of dispatcher

// Names one assignment, so that a late or repeated report can't be taken for a later one's.
pub data Ticket { volunteer: VolunteerId, tile: Address, serial: Int }

pub data Assignment {
  ticket: Ticket,
  task: Task,
  due: Moment,
  // The imagery was lost while the square was out, so the volunteer should stop and give it back.
  is_void: Bool,
}

fn Dispatcher.assignment(self, tile: Tile) -> Assignment {
  require @board.leases.has(tile)

  lease = @board.leases[tile]
  ticket = Ticket { volunteer: lease.volunteer, tile: tile.address(), serial: lease.serial }
  Assignment { ticket, task: lease.task, due: lease.due, is_void: @board.is_void(tile) }
}

// Takes back every square whose time is up. `next` and `choose` do this too.
export fn Dispatcher.expire(edit self, now: Moment) {
  claim @keeps_running_leases(old self, now)
  claim every tile, lease in @board.leases {
    now < lease.due and (old @board.leases).get(tile) == lease
  }

  claim every tile, _ in old @board.squares { @is_up_to_date(old self, tile, now) }

  tiles = @board.leases.keys()
  for at, tile in tiles {
    invariant @has_expired_just(old self, tiles[..at], now)
    invariant if (old self).has_split_all_crowded() { @has_split_all_crowded() }

    proof a_square_is_no_quarter_of_another(old @board, tile)
    if @board.leases.get(tile) is some(lease) and lease.due <= now { @take_back(tile) }
  }
}

fn Dispatcher.take_back(edit self, tile: Tile) {
  require @board.leases.has(tile)
  claim @keeps_other_squares(old self, tile)
  claim @board.has_reached(tile, (old self).stage_after(tile, :skipped))
  claim every other: Tile {
    @board.leases.get(other) == if other == tile { none } else { (old @board.leases).get(other) }
  }

  claim if (old self).has_split_all_crowded() { @has_split_all_crowded() }

  @board.take_back(tile)
  @split_if_crowded(tile)
}

// Gives an assignment a full lease from now, and returns when it's due.
export fn Dispatcher.renew(edit self, ticket: Ticket, now: Moment) -> Moment fails Problem {
  claim every tile, was in old @board.leases {
    @board.leases.get(tile) is some(lease)
      and lease == Lease { ..was, due: lease.due }
      and lease.due >= was.due
  }

  claim succeeds
    == ((old self).honors(ticket, now)
      and ticket.tile.tile() is some(tile)
      and not (old @board).is_void(tile))
  claim if succeeds and ticket.tile.tile() is some(tile) {
    result == @board.leases[tile].due
      and result == max((old @board.leases)[tile].due, now + @settings.lease_time)
  }

  claim @keeps_other_leases(old self, ticket) and @board.squares == old @board.squares

  tile = @held_tile(ticket, now)
  if @board.is_void(tile) { fail :imagery_lost }

  // A clock that's set back mustn't shorten the time that was promised.
  due = max(@board.leases[tile].due, now + @settings.lease_time)
  @board.set_due(tile, due)
  due
}

fn Dispatcher.held_tile(self, ticket: Ticket, now: Moment) -> Tile fails Problem {
  tile = checked_tile(ticket.tile)
  lease = @board.leases.get(tile) else fail :not_held
  if lease.volunteer != ticket.volunteer or lease.serial != ticket.serial or lease.due <= now {
    fail :not_held
  }

  tile
}
