// Lets a project outlive a restart of the server, which keeps the bytes.

part of dispatcher

data Saved {
  settings: Settings,
  area: List<Tile>,
  squares: Map<Tile, Square>,
  leases: Map<Tile, Lease>,
  priority_areas: List<ranking.PriorityArea>,
  volunteers: Map<VolunteerId, Volunteer>,
  last_serial: Int,
}

Saved is Bytes { priority_areas as "places" }

// No project hands out this many assignments. A larger count is damage, which would overflow later.
const largest_saved_serial = 1 << 62

export fn Dispatcher.save(self) -> List<u8> {
  bytes.encode(Saved {
    settings: @settings,
    area: @board.area,
    squares: @board.squares,
    leases: @board.leases,
    priority_areas: @ranking.priority_areas,
    volunteers: @volunteers,
    last_serial: @last_serial,
  })
}

export fn Dispatcher.restore(contents: [u8]) -> Dispatcher fails Problem {
  claim if succeeds { result.has_split_all_crowded() }

  var saved = bytes.try_decode<Saved>(contents) else fail :damaged_save
  if not saved.settings.are_valid()
      or saved.last_serial > largest_saved_serial
      or not saved.has_every_tracer()
      or not saved.has_sound_leases() {
    fail :damaged_save
  }

  fill_in_lost_ground(edit saved.squares)
  board = Board.restore(saved.area, saved.squares, saved.leases) else fail :damaged_save
  restored = Dispatcher {
    settings: saved.settings,
    ranking: Ranking(board.squares.keys(), saved.priority_areas),
    board,
    volunteers: saved.volunteers,
    last_serial: saved.last_serial,
  }

  if restored.board.squares.any((tile, _) => restored.needs_split(tile)) { fail :damaged_save }
  restored
}

// Older saves don't say which ground was lost, so a square that's set aside lacks all of it.
fn fill_in_lost_ground(edit squares: Map<Tile, Square>) {
  claim identical(squares, old squares)
    or any _, square in old squares { omits_lost_ground(square) }

  for tile in squares.keys() {
    if omits_lost_ground(squares[tile]) { squares[tile].lost.add(tile) }
  }
}

fn omits_lost_ground(square: Square) -> Bool {
  square.stage is :no_imagery and square.lost.is_empty()
}

fn Saved.has_every_tracer(self) -> Bool {
  @squares.all((_, square) => square.traced_by is not some(id) or @volunteers.has(id))
}

fn Saved.has_sound_leases(self) -> Bool {
  claim if result {
    every a, first in @leases {
      every b, second in @leases {
        if first.volunteer == second.volunteer { a == b }
      }
    }
  }

  holders = Set.of(@leases.map((_, lease) => lease.volunteer))
  holders.size == @leases.size
    and @leases.all((_, lease) => @volunteers.has(lease.volunteer) and lease.serial <= @last_serial)
}

// A save carries the whole project over, and so the rules hold across a restart.
pub proof fn a_restart_changes_nothing(project: Dispatcher) {
  claim if Dispatcher.restore(project.save()) returns restored {
    restored.settings == project.settings
      and restored.board.area == project.board.area
      and restored.board.squares == project.board.squares
      and restored.board.leases == project.board.leases
      and restored.ranking.priority_areas == project.ranking.priority_areas
      and restored.volunteers == project.volunteers
      and restored.last_serial == project.last_serial
  }
}
