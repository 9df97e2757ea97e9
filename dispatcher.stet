// Hands volunteers squares of a disaster area to trace or review. This file has the project's state
// and what every call promises of it. The calls are in dispatcher/, by subject.
//
// The exports take unchecked numbers, and fail on bad ones. A ranged type in their place would stop
// the call, and a call that stops costs the host its whole Dispatcher.

part dispatcher/priorities, dispatcher/handing_out, dispatcher/leases, dispatcher/reports
part dispatcher/splitting, dispatcher/imagery, dispatcher/recalls, dispatcher/views
part dispatcher/saving, terms/dispatcher, proofs/dispatcher

must only panic explicitly

import bytes { Bytes }
import ./board { Board, a_square_is_no_quarter_of_another, quarters_are_not_squares }
import ./problem { Problem }
import ./ranking { Ranking, Urgency, is_more_urgent }
import ./square { Lease, Square, Stage, Task, VolunteerId }
import ./tile { Address, Spot, Tile, deepest_zoom, is_covered }
import ./volunteer { Experience, Volunteer }

pub data Settings {
  // How long a volunteer keeps a square, unless they renew it.
  lease_time: Duration = 2h,
  // A square with more roads and buildings than this is crowded.
  max_features: Int = 200,
  // Squares at this zoom or deeper aren't split. At 20 they're about 38 m wide.
  max_zoom: Int = 20,
}

fn Settings.are_valid(self) -> Bool {
  @lease_time > 0s and @max_features > 0 and 0 <= @max_zoom <= deepest_zoom
}

pub type Dispatcher {
  settings: Settings,
  board: Board,
  ranking: Ranking,
  volunteers: Map<VolunteerId, Volunteer> = Map(),
  last_serial: Int = 0,
} where settings.are_valid()
  // No square is left out of the search for work.
  claim every tile: Tile { @ranking.has(tile) == @board.squares.has(tile) }
  // A volunteer holds one square at a time.
  claim every a, first in @board.leases {
    every b, second in @board.leases {
      if first.volunteer == second.volunteer { a == b }
    }
  }
  // Holders and tracers can always be looked up, and no serial is ahead of the count.
  claim every _, lease in @board.leases {
    @volunteers.has(lease.volunteer) and lease.serial <= @last_serial
  }
  claim every _, square in @board.squares {
    if square.traced_by is some(id) { @volunteers.has(id) }
  }
  // What Board promises of each change holds of each whole call too.
  claim every method { @board.area == old @board.area }
  claim every method { @board.keeps_authors(old @board) }
  claim every method except [regain_imagery, regain_in] { @board.keeps_missing_imagery(old @board) }
  claim every method except [report, apply, finish_tracing, approve] {
    @board.finishes_nothing(old @board)
  }
  claim every method except [
    lose_imagery,
    recall_region,
    recall_work,
    recall_unapproved,
    report,
    apply,
    reject,
  ] { @board.keeps_finished(old @board) }
  claim every method except [report, apply, approve] { @board.keeps_reviews_due(old @board) }
  claim every method except [report, apply, approve, reject] { @board.keeps_rejecters(old @board) }
  claim every method except [recall_work] { @board.keeps_bars(old @board) }
  // Good pictures are given up only on the word of the server or a volunteer.
  claim every method except [lose_imagery, report, apply] { @board.loses_no_imagery(old @board) }
  claim every method except [lose_imagery, report, apply] { @sets_nothing_aside(old self) }
  // Only these calls touch the squares that are out, and each says which ones it leaves alone.
  claim every pub method except [next, choose, expire, renew, report] {
    @board.leases == old @board.leases
  }
  // Crowded squares are split as soon as they can be, and no others are.
  claim every pub method {
    if (old self).has_split_all_crowded() { @has_split_all_crowded() }
  }
  claim every method except [set_features, report, apply] { @keeps_uncrowded(old self) }
  claim every method except [set_features] { @keeps_crowded(old self) }
  // The priorities, the volunteers' records and the settings change only by the calls for that.
  claim every method except [set_priorities] {
    @ranking.priority_areas == old @ranking.priority_areas
  }
  claim every method except [set_volunteer, report, apply, finish_tracing, approve, reject] {
    identical(@volunteers, old @volunteers)
  }
  claim every method except [set_volunteer] {
    every id: VolunteerId {
      @volunteers.get(id)?.experience == (old @volunteers).get(id)?.experience
    }
  }
  claim every method { @settings == old @settings }
  // No serial is used twice.
  claim every method { @last_serial >= old @last_serial }
  // A call that's refused changes nothing.
  claim every pub method {
    if fails { identical(self, old self) }
  }
  // Work from bad pictures doesn't come to count when new ones arrive.
  claim every pub method { @keeps_void(old self) }

// Starts a project whose first squares are the tiles of `area`.
export fn Dispatcher.new(area: [Address], settings: Settings) -> Dispatcher fails Problem {
  claim succeeds == (settings.are_valid() and is_an_area(area))
  claim if succeeds {
    result.settings == settings
      and result.board.is_untouched()
      and result.has_split_all_crowded()
      and result.board.area.size == area.size
      and every i in 0..area.size { area[i].tile() == result.board.area[i] }
  }

  if not settings.are_valid() { fail :invalid_settings }
  board = Board(area.map(address => checked_tile(address)))
  Dispatcher { settings, ranking: Ranking(board.squares.keys(), []), board }
}

fn checked_tile(address: Address) -> Tile fails Problem { address.tile() else fail :invalid_tile }

// Adds a volunteer, or changes their experience. Their mistakes still count.
export fn Dispatcher.set_volunteer(edit self, id: VolunteerId, experience: Experience) {
  claim @volunteers.get(id)
    == ((old @volunteers).get(id) else Volunteer(experience)).with_experience(experience)
  claim every other: VolunteerId {
    other == id or @volunteers.get(other) == (old @volunteers).get(other)
  }

  claim identical(@board, old @board)

  @volunteers.get_or_insert(id, Volunteer(experience)).experience = experience
}
