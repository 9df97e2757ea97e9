// Hands volunteers squares of a disaster area to trace or review.
//
// The exports take unchecked numbers, and fail on bad ones. A ranged type in their place would stop
// the call, and a call that stops costs the host its whole Dispatcher.

part saving, terms

must only panic explicitly

import bytes { Bytes }
import ./board { Board, is_in, quarters_are_not_squares }
import ./problem { Problem }
import ./ranking { Place, Ranking, Urgency, is_more_urgent }
import ./square { Lease, Square, Stage, Task, VolunteerId }
import ./tile { Address, Spot, Tile, deepest_zoom }
import ./volunteer { Experience, Volunteer }

pub data Settings {
  // How long a volunteer keeps a square, unless they renew it.
  lease_time: Duration = 2h,
  // A square with more roads and buildings than this is crowded.
  max_features: Int = 200,
  // Squares at this zoom or deeper aren't split. At 20 they're about 38 m wide.
  max_zoom: Int = 20,
}

fn Settings.are_valid(self) -> Bool {
  @lease_time > 0s and @max_features > 0 and 0 <= @max_zoom <= deepest_zoom
}

// The tile may be of any size, and needn't be in the project area. Urgency is 1 or more.
pub data PriorityArea { tile: Address, urgency: Int }

// Names one assignment, so that a late or repeated report can't be taken for a later one's.
pub data Ticket { volunteer: VolunteerId, tile: Address, serial: Int }

pub data Assignment {
  ticket: Ticket,
  task: Task,
  due: Moment,
  // The imagery was lost while the square was out, so the volunteer should stop and give it back.
  is_void: Bool,
}

// How an assignment ended.
pub table Outcome | only_for: Task? {
  traced          | :trace
  // There's too much here for one person, so the square is split.
  crowded         | :trace
  approved        | :review
  rejected        | :review
  // The pictures are missing, clouded or too poor to work from.
  no_imagery      | none
  // The volunteer gives the square back, and is only offered it again if there's nothing else.
  skipped         | none
}

fn Outcome.fits(self, task: Task) -> Bool { @only_for is none or @only_for == task }

pub data SquareView {
  tile: Address,
  stage: Stage,
  assignment: Assignment?,
  // Who last reported it traced, not counting void reports.
  tracer: VolunteerId?,
  // Whose approval finished it, for as long as it stays finished.
  approver: VolunteerId?,
}

// Areas of the map, in tiles of zoom 30, so that a split changes none of them.
pub data Progress {
  total: Int = 0,
  finished: Int = 0,
  no_imagery: Int = 0,
  // The part of the finished area that has an approver.
  approved: Int = 0,
}

pub type Dispatcher {
  settings: Settings,
  board: Board,
  ranking: Ranking,
  volunteers: Map<VolunteerId, Volunteer> = Map(),
  last_serial: Int = 0,
} where settings.are_valid()
  // No square is left out of the search for work.
  claim every tile: Tile { @ranking.has(tile) == @board.squares.has(tile) }
  // A volunteer holds one square at a time.
  claim every a, first in @board.leases {
    every b, second in @board.leases {
      if first.volunteer == second.volunteer { a == b }
    }
  }
  // Holders and tracers can always be looked up, and no serial is ahead of the count.
  claim every _, lease in @board.leases {
    @volunteers.has(lease.volunteer) and lease.serial <= @last_serial
  }
  claim every _, square in @board.squares {
    if square.traced_by is some(id) { @volunteers.has(id) }
  }
  // What Board promises of each change holds of each whole call too.
  claim every method { @board.area == old @board.area }
  claim every method { @board.keeps_authors(old @board) }
  claim every method except [regain_imagery, regain_in] { @board.keeps_missing_imagery(old @board) }
  claim every method except [report, apply, finish_tracing, finish_review] {
    @board.finishes_nothing(old @board)
  }
  claim every method except [
    lose_imagery,
    recall_region,
    recall_work,
    report,
    apply,
    finish_review,
  ] { @board.keeps_finished(old @board) }
  claim every method except [report, apply, finish_review] { @board.keeps_reviews_due(old @board) }
  claim every method except [report, apply, finish_review] { @board.keeps_rejecters(old @board) }
  claim every method except [recall_work] { @board.keeps_bars(old @board) }
  // Good pictures are given up only on the word of the server or a volunteer.
  claim every method except [lose_imagery, report, apply] { @board.loses_no_imagery(old @board) }
  claim every method except [lose_imagery, report, apply] { @sets_nothing_aside(old self) }
  // Only these calls touch the squares that are out, and each says which ones it leaves alone.
  claim every pub method except [next, choose, expire, renew, report] {
    @board.leases == old @board.leases
  }
  // Crowded squares are split as soon as they can be, and no others are.
  claim every pub method {
    if (old self).has_split_all_crowded() { @has_split_all_crowded() }
  }
  claim every method except [set_features, report, apply] { @keeps_uncrowded(old self) }
  claim every method except [set_features] { @keeps_crowded(old self) }
  // The priorities, the volunteers' records and the settings change only by the calls for that.
  claim every method except [set_priorities] { @ranking.places == old @ranking.places }
  claim every method except [set_volunteer, report, apply, finish_tracing, finish_review] {
    identical(@volunteers, old @volunteers)
  }
  claim every method except [set_volunteer] {
    every id: VolunteerId {
      @volunteers.get(id)?.experience == (old @volunteers).get(id)?.experience
    }
  }
  claim every method { @settings == old @settings }
  // No serial is used twice.
  claim every method { @last_serial >= old @last_serial }
  // A call that's refused changes nothing.
  claim every pub method {
    if fails { identical(self, old self) }
  }
  // Work from bad pictures doesn't come to count when new ones arrive.
  claim every pub method { @keeps_void(old self) }

// Starts a project whose first squares are the tiles of `area`.
export fn Dispatcher.new(area: [Address], settings: Settings) -> Dispatcher fails Problem {
  claim succeeds == (settings.are_valid() and is_an_area(area))
  claim if succeeds {
    result.settings == settings
      and result.board.is_untouched()
      and result.has_split_all_crowded()
      and result.board.area.size == area.size
      and every i in 0..area.size { area[i].tile() == result.board.area[i] }
  }

  if not settings.are_valid() { fail :invalid_settings }
  board = Board(area.map(address => checked_tile(address)))
  Dispatcher { settings, ranking: Ranking(board.squares.keys(), []), board }
}

fn checked_tile(address: Address) -> Tile fails Problem { address.tile() else fail :invalid_tile }

// Replaces all the priority areas. Squares that are out stay out.
export fn Dispatcher.set_priorities(edit self, areas: [PriorityArea]) fails Problem {
  claim succeeds == every area in areas { area.tile.tile() is not none and area.urgency >= 1 }
  claim if succeeds {
    @ranking.places.size == areas.size and every i, place in @ranking.places {
      areas[i].tile.tile() == place.tile and areas[i].urgency == place.urgency
    }
  }

  claim identical(@board, old @board)

  places = areas.map(area => checked_place(area))
  @ranking = Ranking(@board.squares.keys(), places)
}

fn checked_place(area: PriorityArea) -> Place fails Problem {
  urgency = Urgency.of(area.urgency) else fail :invalid_urgency
  Place { tile: checked_tile(area.tile), urgency }
}

// Adds a volunteer, or changes their experience. Their mistakes still count.
export fn Dispatcher.set_volunteer(edit self, id: VolunteerId, experience: Experience) {
  claim @volunteers.get(id)
    == ((old @volunteers).get(id) else Volunteer(experience)).with_experience(experience)
  claim every other: VolunteerId {
    other == id or @volunteers.get(other) == (old @volunteers).get(other)
  }

  claim identical(@board, old @board)

  @volunteers.get_or_insert(id, Volunteer(experience)).experience = experience
}

// Returns the assignment that a volunteer holds, or else hands them the most urgent square that
// they may take.
export fn Dispatcher.next(edit self, id: VolunteerId, now: Moment) -> Assignment? fails Problem {
  claim succeeds == (old @volunteers).has(id)
  claim if succeeds and result is some(work) { work.ticket.volunteer == id and @is_on_board(work) }
  claim if succeeds and result is none {
    not (old self).is_busy(id, now)
      and every tile, square in @board.squares { not @could_take(id, tile, square) }
  }

  claim if succeeds and result is some(work) and not (old self).is_busy(id, now) {
    work.ticket.tile.tile() is some(tile)
      and @is_best_for(id, tile)
      and (work.task is :trace or @volunteers[id].experience is :experienced)
      and work.ticket.serial > old @last_serial
      and work.due == now + @settings.lease_time
      and not work.is_void
  }

  // Nobody whose time is up stands in their way.
  claim if succeeds {
    every _, lease in @board.leases { lease.volunteer == id or now < lease.due }
  }

  claim @keeps_running_leases(old self, now)

  // It hands nothing to anyone else, and changes no other square that wasn't overdue.
  claim every tile, lease in @board.leases {
    lease.volunteer == id or (old @board.leases).get(tile) == lease
  }

  claim every tile, was in old @board.squares {
    @board.squares.get(tile) == was
      or @board.leases.get(tile)?.volunteer == id
      or ((old @board.leases).get(tile) is some(lease) and lease.due <= now)
  }

  if not @volunteers.has(id) { fail :unknown_volunteer }
  @expire(now)
  if @square_held_by(id) is some(held) { return @assignment(held) }

  (tile, task) = try @best_work(id)
  @hand_out(id, tile, task, now)
}

// Hands a volunteer the square that they chose, or returns its assignment if they hold it already.
// Returns none if they hold another, or may not take this one now.
export fn Dispatcher.choose(edit self, id: VolunteerId, square: Address, now: Moment) -> Assignment?
    fails Problem {
  claim if not (old @volunteers).has(id) {
    fails :unknown_volunteer
  } else if square.tile() is some(tile) {
    if (old @board.squares).has(tile) { succeeds } else { fails :unknown_square }
  } else {
    fails :invalid_tile
  }

  // They're handed that square or nothing, and nobody loses one before their time is up.
  claim if succeeds and result is some(work) {
    work.ticket.tile == square and work.ticket.volunteer == id and @is_on_board(work)
  }

  claim @keeps_running_leases(old self, now)

  // Someone who holds a square is given nothing but that assignment, and only if they chose it.
  claim every held, lease in old @board.leases {
    if succeeds and lease.volunteer == id and now < lease.due {
      (result is not none) == (square.tile() == held)
        and (if result is some(work) { (old self).is_on_board(work) })
    }
  }

  // Anyone else is turned away only if they couldn't take it, before or after squares ran out.
  claim if succeeds and square.tile() is some(tile) and not (old self).is_busy(id, now) {
    match result {
      some(work) => @is_fresh(old self, work, now)
        and (old self).is_due_for(tile, work.task)
        and (work.task is :trace or @volunteers[id].experience is :experienced)
      none => not (old self).is_open_to(id, tile) and not @is_open_to(id, tile)
    }
  }

  // Every square whose time was up is taken back, and no other is handed out or changed.
  claim if succeeds {
    every tile, lease in @board.leases {
      is_for(result, tile) or (now < lease.due and (old @board.leases).get(tile) == lease)
    }
  }

  claim if succeeds {
    every tile, _ in old @board.squares {
      is_for(result, tile) or @is_up_to_date(old self, tile, now)
    }
  }

  if not @volunteers.has(id) { fail :unknown_volunteer }
  tile = checked_tile(square)
  if not @board.squares.has(tile) { fail :unknown_square }

  // This may split the chosen square, which then has no task.
  @expire(now)
  if @square_held_by(id) is some(held) {
    return if held == tile { @assignment(held) } else { none }
  }

  prove if @is_open_to(id, tile) { @board.task_for(id, tile) is not none }
  prove if (old self).is_open_to(id, tile) { @is_open_to(id, tile) }
  task = try @board.task_for(id, tile)
  prove (old self).is_due_for(tile, task) by {
    if tile.zoom < deepest_zoom { quarters_are_not_squares(@board, tile) }
  }

  if task is :review and not @volunteers[id].experience.may_review { return none }
  prove not @board.leases.has(tile)
  spec expired = self
  work = @hand_out(id, tile, task, now)
  prove every other: Tile {
    @board.squares.has(other) == expired.board.squares.has(other)
  }

  prove every other: Tile {
    @board.squares.get(other)?.is_crowded == expired.board.squares.get(other)?.is_crowded
  }

  prove every other: Tile { is_for(work, other) == (other == tile) }
  prove every other: Tile {
    other == tile
      or (@board.squares.get(other) == expired.board.squares.get(other)
        and @board.leases.get(other) == expired.board.leases.get(other))
  }

  work
}

fn Dispatcher.square_held_by(self, id: VolunteerId) -> Tile? {
  claim match result {
    some(tile) => @board.leases.has(tile) and @board.leases[tile].volunteer == id
    none => every _, lease in @board.leases { lease.volunteer != id }
  }

  for tile, lease in @board.leases {
    if lease.volunteer == id { return tile }
  }

  none
}

fn Dispatcher.hand_out(
  edit self,
  id: VolunteerId,
  tile: Tile,
  task: Task,
  now: Moment,
) -> Assignment {
  proved require @volunteers.has(id) and @board.task_for(id, tile) == task
  proved require every _, lease in @board.leases { lease.volunteer != id }
  claim result.ticket.tile == tile.address() and result.ticket.volunteer == id
  claim result.task == task and @is_on_board(result) and @is_fresh(old self, result, now)
  claim @board.differs_only_at(old @board, tile)
  claim if (old self).is_best_for(id, tile) { @is_best_for(id, tile) }

  @last_serial += 1
  lease = Lease { volunteer: id, task, serial: @last_serial, due: now + @settings.lease_time }
  @board.hand_out(tile, lease)

  // This step keeps the search short.
  prove every other, square in @board.squares {
    if @could_take(id, other, square) { (old self).is_open_to(id, other) }
  }

  @assignment(tile)
}

fn Dispatcher.assignment(self, tile: Tile) -> Assignment {
  require @board.leases.has(tile)

  lease = @board.leases[tile]
  ticket = Ticket { volunteer: lease.volunteer, tile: tile.address(), serial: lease.serial }
  Assignment { ticket, task: lease.task, due: lease.due, is_void: @board.is_void(tile) }
}

fn Dispatcher.best_work(self, id: VolunteerId) -> (Tile, Task)? {
  require @volunteers.has(id)
  proved require every _, lease in @board.leases { lease.volunteer != id }
  claim if result is some((tile, task)) {
    @board.task_for(id, tile) == task
      and @could_take(id, tile, @board.squares[tile])
      and @is_best_for(id, tile)
  }

  claim if result is none {
    every tile, square in @board.squares { not @could_take(id, tile, square) }
  }

  prove every tile, _ in @board.squares { @ranking.tiles().has(tile) }
  volunteer = @volunteers[id]
  var last_resort: (Tile, Task)? = none
  for at, entry in @ranking.order.iter() {
    invariant _rest.remaining() == @ranking.order.entries()[at..]
    invariant every seen in @ranking.tiles()[..at] {
      if @could_take(id, seen, @board.squares[seen]) {
        volunteer.skipped.has(seen)
          and last_resort is some((first, _))
          and not is_more_urgent(seen, first, @ranking.places)
      }
    }

    invariant if last_resort is some((first, first_task)) {
      @ranking.tiles()[..at].has(first)
        and volunteer.skipped.has(first)
        and @board.task_for(id, first) == first_task
        and @could_take(id, first, @board.squares[first])
    }

    tile = entry.key.tile
    task = @board.task_for(id, tile) else continue
    if task is :review and not volunteer.experience.may_review { continue }
    prove tile == @ranking.tiles()[at]
    prove every other, _ in @board.squares {
      @ranking.tiles()[..at].has(other) or not is_more_urgent(other, tile, @ranking.places)
    }

    if not volunteer.skipped.has(tile) { return (tile, task) }
    if last_resort is none { last_resort = (tile, task) }
  }

  prove every tile, square in @board.squares {
    if @could_take(id, tile, square) {
      volunteer.skipped.has(tile)
        and last_resort is some((first, _))
        and not is_more_urgent(tile, first, @ranking.places)
    }
  }

  last_resort
}

// Takes back every square whose time is up. `next` and `choose` do this too.
export fn Dispatcher.expire(edit self, now: Moment) {
  claim @keeps_running_leases(old self, now)
  claim every tile, lease in @board.leases {
    now < lease.due and (old @board.leases).get(tile) == lease
  }

  claim every tile, _ in old @board.squares { @is_up_to_date(old self, tile, now) }

  tiles = @board.leases.keys()
  for at, tile in tiles {
    invariant every other, lease in @board.leases { (old @board.leases).get(other) == lease }
    invariant every other, was in old @board.squares {
      tiles[..at].has(other)
        or (@board.squares.get(other) == was
          and @board.leases.get(other) == (old @board.leases).get(other))
    }

    invariant if (old self).has_split_all_crowded() { @has_split_all_crowded() }
    invariant every done in tiles[..at] { @is_up_to_date(old self, done, now) }
    invariant every done in tiles[..at] {
      if (old @board.squares)[done].is_crowded { @is_crowded_or_split(done) }
    }

    prove every done in tiles[..at] {
      if done.zoom < deepest_zoom { not done.quarters().has(tile) }
    } by {
      quarters_are_not_squares(old @board, done)
    }

    prove not tiles[..at].has(tile)
    prove @board.squares.get(tile) == (old @board.squares)[tile]
    if @board.leases.get(tile) is some(lease) and lease.due <= now { @take_back(tile) }
    prove if (old @board.squares)[tile].is_crowded { @is_crowded_or_split(tile) }
    prove every done in tiles[..at] {
      if (old @board.squares)[done].is_crowded { @is_crowded_or_split(done) }
    }
  }
}

fn Dispatcher.take_back(edit self, tile: Tile) {
  require @board.leases.has(tile)
  claim @keeps_other_squares(old self, tile)
  claim @board.has_reached(tile, (old self).stage_after(tile, :skipped))
  claim every other: Tile {
    @board.leases.get(other) == if other == tile { none } else { (old @board.leases).get(other) }
  }

  claim if (old self).has_split_all_crowded() { @has_split_all_crowded() }

  @board.take_back(tile)
  @split_if_crowded(tile)
}

// Gives an assignment a full lease from now, and returns when it's due.
export fn Dispatcher.renew(edit self, ticket: Ticket, now: Moment) -> Moment fails Problem {
  claim every tile, was in old @board.leases {
    @board.leases.get(tile) is some(lease)
      and lease == Lease { ..was, due: lease.due }
      and lease.due >= was.due
  }

  claim succeeds
    == ((old self).honors(ticket, now)
      and ticket.tile.tile() is some(tile)
      and not (old @board).is_void(tile))
  claim if succeeds and ticket.tile.tile() is some(tile) {
    result == @board.leases[tile].due
      and result == max((old @board.leases)[tile].due, now + @settings.lease_time)
  }

  claim @keeps_other_leases(old self, ticket) and @board.squares == old @board.squares

  tile = @held_tile(ticket, now)
  if @board.is_void(tile) { fail :imagery_lost }

  // A clock that's set back mustn't shorten the time that was promised.
  due = max(@board.leases[tile].due, now + @settings.lease_time)
  @board.set_due(tile, due)
  due
}

fn Dispatcher.held_tile(self, ticket: Ticket, now: Moment) -> Tile fails Problem {
  tile = checked_tile(ticket.tile)
  lease = @board.leases.get(tile) else fail :not_held
  if lease.volunteer != ticket.volunteer or lease.serial != ticket.serial or lease.due <= now {
    fail :not_held
  }

  tile
}

// Ends an assignment, and returns the stage that its ground has reached. The outcome of a void
// assignment doesn't count. A rejection recalls what the tracer finished without an approval.
export fn Dispatcher.report(edit self, ticket: Ticket, outcome: Outcome, now: Moment) -> Stage
    fails Problem {
  claim succeeds
    == ((old self).honors(ticket, now)
      and ticket.tile.tile() is some(tile)
      and (old self).allows(tile, outcome))
  claim @keeps_other_leases(old self, ticket)

  // The stage that's returned is the right one, and is the one on the board.
  claim if succeeds and ticket.tile.tile() is some(tile) {
    result == (old self).stage_after(tile, outcome)
      and @board.has_reached(tile, result)
      and not @board.leases.has(tile)
  }

  // A rejection that counts recalls its tracer's unapproved work, and no other square changes.
  claim if succeeds and ticket.tile.tile() is some(tile) {
    @recalls_for_mistake(old self, tile, outcome)
  }

  // Afterward, none of that tracer's work is left finished without an approval.
  claim if succeeds and outcome is :rejected and ticket.tile.tile() is some(tile) {
    (old @board).is_void(tile) or @leaves_nothing_unapproved((old @board.squares)[tile].traced_by)
  }

  // A report that counts names its volunteer as the tracer or the approver, and no other does.
  claim if succeeds and ticket.tile.tile() is some(tile) {
    @records_credit(old self, tile, outcome)
  }

  claim outcome is :crowded or @keeps_uncrowded(old self)

  // Nobody answers for anyone else's work.
  claim if ticket.tile.tile() is some(tile) {
    @keeps_standings(old self, (old self).answers_for(tile, outcome))
  }

  // A skip is remembered, and none is forgotten or made up.
  claim if succeeds and ticket.tile.tile() is some(tile) {
    @adds_skip(old self, (old self).skip_by(tile, outcome))
  }

  // It finishes no square but its own, and that only for work that counts.
  claim every tile: Tile {
    if @board.is_finished(tile) and not (old @board).is_finished(tile) {
      ticket.tile.tile() == tile
        and outcome is :traced | :approved
        and not (old @board).is_void(tile)
    }
  }

  // A verdict that counts sets or clears the rejecter of its own ground, and nothing else does.
  claim if succeeds and ticket.tile.tile() is some(tile) {
    @records_verdict(old self, tile, outcome)
  }

  // A report of bad imagery that counts loses all of its square, and no other report loses any.
  claim if succeeds and ticket.tile.tile() is some(tile) {
    @records_bad_imagery(old self, tile, outcome)
  }

  // Only an approval that counts settles a review, and only on its own ground.
  claim every spot: Spot {
    if (old @board).awaits_approval(spot) and not @board.awaits_approval(spot) {
      outcome is :approved
        and ticket.tile.tile() is some(tile)
        and tile.covers(spot)
        and not (old @board).is_void(tile)
    }
  }

  claim if succeeds and ticket.tile.tile() is some(tile) and not (old @board).is_void(tile) {
    (if outcome is :no_imagery { @board.squares.get(tile)?.stage == :no_imagery })
      and (if outcome is :traced { @has_counted_tracing(old self, ticket.volunteer) })
      and (if outcome is :crowded { not @board.squares.has(tile) })
      and (if outcome is :approved { @trusts_tracer_more(old self, tile) })
      and (if outcome is :rejected { @reviews_tracer_more(old self, tile) })
      and (if result is :to_review or outcome is :rejected {
        every spot: Spot {
          if tile.covers(spot) { @board.awaits_approval(spot) }
        }
      })
  }

  tile = @held_tile(ticket, now)
  if not outcome.fits(@board.leases[tile].task) { fail :wrong_outcome }
  if outcome is :crowded and not @can_split(tile) { fail :too_small_to_split }

  if @board.is_void(tile) { @board.take_back(tile) } else { @apply(tile, outcome) }

  // This step keeps the search short.
  prove if (old self).has_split_all_crowded() { @has_split_all_crowded_but(tile) }

  stage = @board.squares[tile].stage
  @split_if_crowded(tile)
  stage
}

fn Dispatcher.apply(edit self, tile: Tile, outcome: Outcome) {
  require @board.leases.has(tile), not @board.is_void(tile), outcome.fits(@board.leases[tile].task)
  claim if outcome is :approved { @trusts_tracer_more(old self, tile) }
  claim if outcome is :rejected { @reviews_tracer_more(old self, tile) }
  claim @board.squares[tile].stage == (old self).stage_after(tile, outcome)
  claim if outcome is :rejected { @board.squares[tile].is_owed_review }
  claim not @board.leases.has(tile)
  claim @board.squares[tile].is_crowded
    == (outcome is :crowded or (old @board).squares[tile].is_crowded)
  claim if outcome is :traced {
    @has_counted_tracing(old self, (old @board).leases[tile].volunteer)
  }

  claim @keeps_standings(old self, (old self).answers_for(tile, outcome))
  claim @adds_skip(old self, (old self).skip_by(tile, outcome))
  claim outcome is :approved or @board.keeps_reviews_due(old @board)
  claim @records_verdict(old self, tile, outcome)
  claim if outcome is :rejected {
    @leaves_nothing_unapproved((old @board.squares)[tile].traced_by)
  }

  claim @records_bad_imagery(old self, tile, outcome)
  claim @recalls_for_mistake(old self, tile, outcome)
  claim @records_credit(old self, tile, outcome)
  claim @board.has_same_tiles_and_other_leases(old @board, tile)
  claim outcome is :rejected or @board.differs_only_at(old @board, tile)

  id = @board.leases[tile].volunteer
  match outcome {
    :traced => @finish_tracing(tile)
    :approved => @finish_review(tile, true)
    :rejected => @finish_review(tile, false)
    :crowded => {
      @board.take_back(tile)
      @board.set_crowded(tile, true)
    }
    :no_imagery => {
      @board.take_back(tile)
      @board.lose_imagery(tile, tile)
    }
    :skipped => {
      @board.take_back(tile)
      @volunteers[id].skipped.add(tile)
    }
  }

  // This step keeps the search short.
  prove every other, lease in @board.leases { (old @board.leases).get(other) == lease }
}

fn Dispatcher.finish_tracing(edit self, tile: Tile) {
  require @board.squares.has(tile), @board.squares[tile].stage is :tracing
  claim @board.differs_only_at(old @board, tile)
  claim not @board.leases.has(tile)
  claim @board.squares[tile].stage == (old self).stage_after(tile, :traced)
  claim @has_counted_tracing(old self, (old @board).leases[tile].volunteer)
  claim @keeps_standings(old self, (old @board).leases[tile].volunteer)
  claim @adds_skip(old self, none)
  claim @records_credit(old self, tile, :traced)

  is_picked = @volunteers[@board.leases[tile].volunteer].count_traced()
  @board.finish_tracing(tile, is_picked)
}

fn Dispatcher.finish_review(edit self, tile: Tile, is_approved: Bool) {
  require @board.squares.has(tile), @board.squares[tile].stage is :reviewing
  claim is_approved or @reviews_tracer_more(old self, tile)
  claim if is_approved { @trusts_tracer_more(old self, tile) }
  claim @adds_skip(old self, none)
  claim @keeps_standings(old self, (old @board).squares[tile].traced_by)
  claim @recalls_for_mistake(old self, tile, if is_approved { :approved } else { :rejected })
  claim @records_credit(old self, tile, if is_approved { :approved } else { :rejected })
  claim @board.has_same_tiles_and_other_leases(old @board, tile)
  claim not @board.leases.has(tile)
  claim @board.squares[tile].stage == if is_approved { :finished } else { :to_trace }
  claim is_approved
    or (@board.squares[tile].is_owed_review and @board.keeps_reviews_due(old @board))
  claim @records_verdict(old self, tile, if is_approved { :approved } else { :rejected })

  id = @board.squares[tile].traced_by else panic("a square is traced before it's reviewed")
  edit tracer = @volunteers[id]
  if is_approved { tracer.count_approval() } else { tracer.count_mistake() }
  @board.finish_review(tile, is_approved)
  prove @records_verdict(old self, tile, if is_approved { :approved } else { :rejected })
  prove @sets_nothing_aside(old self)
  prove every other: VolunteerId { @volunteers.has(other) == (old @volunteers).has(other) }
  spec reviewed = @board
  if not is_approved { _ = @board.recall(:unapproved(id)) }
  prove every other, lease in @board.leases { (old @board.leases).get(other) == lease }
  prove every other, was in old @board.squares {
    other == tile or reviewed.squares.get(other) == was
  }

  prove every other, square in @board.squares {
    reviewed.squares.has(other)
      and (square == reviewed.squares[other] or square == reviewed.squares[other].after_recall())
  }

  prove every other, square in @board.squares {
    (old @board.squares).has(other) and square.traced_by == (old @board.squares)[other].traced_by
  }
}

// Records how many roads and buildings the server counts in a square. If that splits it, this
// returns the quarters, to be counted in turn. A crowded square that's out, or already traced, is
// split when it next waits for tracing.
export fn Dispatcher.set_features(edit self, square: Address, count: u64) -> List<Address>
    fails Problem {
  claim succeeds == (square.tile() is some(tile) and (old @board.squares).has(tile))
  claim if succeeds and square.tile() is some(tile) {
    is_crowded = count > @settings.max_features
    @keeps_other_squares(old self, tile)
      and if is_crowded and (old self).is_ready_to_split(tile) {
        not @board.squares.has(tile)
          and result.size == 4
          and every i in 0..4 { result[i].tile() == tile.quarters()[i] }
      } else {
        @board.squares.get(tile) == Square { ..(old @board.squares)[tile], is_crowded }
          and result.is_empty()
      }
  }

  tile = checked_tile(square)
  if not @board.squares.has(tile) { fail :unknown_square }

  @board.set_crowded(tile, count > u64(@settings.max_features))
  @split_if_crowded(tile)
  if @board.squares.has(tile) { [] } else { tile.quarters().map(quarter => quarter.address()) }
}

fn Dispatcher.can_split(self, tile: Tile) -> Bool { tile.zoom < @settings.max_zoom }

fn Dispatcher.split_if_crowded(edit self, tile: Tile) {
  require @board.squares.has(tile)
  claim @keeps_other_squares(old self, tile)
  claim @board.has_reached(tile, (old @board).squares[tile].stage)
  claim if (old self).has_split_all_crowded_but(tile) { @has_split_all_crowded() }
  claim identical(@board.leases, old @board.leases)
  claim if (old @board).squares[tile].is_crowded and (old self).is_ready_to_split(tile) {
    not @board.squares.has(tile) and every other, square in @board.squares {
      (old @board.squares).has(other) or not square.is_crowded
    }
  } else {
    identical(self, old self)
  }

  if @needs_split(tile) {
    proof quarters_are_not_squares(@board, tile)
    @board.split(tile)
    @ranking.split(tile)
    prove every other, square in @board.squares {
      (old @board.squares).get(other) == square
        or square == Square { ..(old @board.squares)[tile], is_crowded: false }
    }
  }
}

fn Dispatcher.needs_split(self, tile: Tile) -> Bool {
  require @board.squares.has(tile)

  square = @board.squares[tile]
  is_waiting = square.stage is :to_trace and not @board.leases.has(tile)
  square.is_crowded and is_waiting and @can_split(tile)
}

// Says that a region's pictures are unusable. That sets aside every square that it overlaps, even a
// finished one.
export fn Dispatcher.lose_imagery(edit self, region: Address) fails Problem {
  claim if region.tile() is some(lost) {
    every tile, square in @board.squares {
      if lost.overlaps(tile) { square.stage is :no_imagery }
    }
  }

  claim if region.tile() is some(lost) {
    every tile, was in old @board.squares { lost.overlaps(tile) or @board.squares.get(tile) == was }
  }

  // Just the project's ground in the region is added to what's lost.
  claim if region.tile() is some(lost) {
    every spot: Spot {
      @board.lacks_imagery(spot)
        == ((old @board).lacks_imagery(spot) or (lost.covers(spot) and is_in(@board.area, spot)))
    }
  }

  claim succeeds == (region.tile() is not none)

  lost = checked_tile(region)
  tiles = @board.overlapping(lost)
  for at, tile in tiles {
    invariant every spot: Spot {
      @board.lacks_imagery(spot)
        == ((old @board).lacks_imagery(spot) or (lost.covers(spot) and is_in(tiles[..at], spot)))
    }

    @board.lose_imagery(tile, lost)
  }
}

// Says that a region has usable pictures. A square that was set aside is traced afresh once all the
// ground that it lost has been regained, in pieces of any size.
export fn Dispatcher.regain_imagery(edit self, region: Address) fails Problem {
  claim if region.tile() is some(regained) {
    every tile, was in old @board.squares {
      @board.has_reached(tile, was.stage_after_regaining(regained))
    }
  }

  // The same, said of the ground: every spot in the region is cleared, and none outside it.
  claim if region.tile() is some(regained) {
    every spot: Spot {
      @board.lacks_imagery(spot) == ((old @board).lacks_imagery(spot) and not regained.covers(spot))
    }
  }

  claim succeeds == (region.tile() is not none)

  regained = checked_tile(region)
  tiles = @board.overlapping(regained)
  for at, tile in tiles {
    invariant if (old self).has_split_all_crowded() { @has_split_all_crowded() }
    invariant identical(@board.leases, old @board.leases)
    invariant @sets_nothing_aside(old self)
    invariant @keeps_uncrowded(old self)
    invariant @keeps_void(old self)
    invariant every spot: Spot {
      @board.lacks_imagery(spot)
        == ((old @board).lacks_imagery(spot)
          and not (regained.covers(spot) and is_in(tiles[..at], spot)))
    }

    invariant every other, was in old @board.squares {
      regained.overlaps(other) or @board.squares.get(other) == was
    }

    invariant every later in at..tiles.size {
      @board.squares.get(tiles[later]) == (old @board.squares)[tiles[later]]
    }

    invariant every done in tiles[..at] {
      @board.has_reached(done, (old @board.squares)[done].stage_after_regaining(regained))
    }

    invariant every done in tiles[..at] {
      if (old @board.squares)[done].is_crowded { @is_crowded_or_split(done) }
    }

    prove every done in tiles[..at] {
      if done.zoom < deepest_zoom { not done.quarters().has(tile) }
    } by {
      quarters_are_not_squares(old @board, done)
    }

    @regain_in(tile, regained)
  }
}

fn Dispatcher.regain_in(edit self, tile: Tile, region: Tile) {
  require @board.squares.has(tile)
  claim @keeps_other_squares(old self, tile)
  claim @board.has_reached(tile, (old @board.squares)[tile].stage_after_regaining(region))
  claim every spot: Spot {
    @board.lacks_imagery(spot)
      == ((old @board).lacks_imagery(spot) and not (tile.covers(spot) and region.covers(spot)))
  }

  claim identical(@board.leases, old @board.leases) and @keeps_void(old self)
  claim if (old self).has_split_all_crowded() { @has_split_all_crowded() }

  @board.regain_imagery(tile, region)
  @split_if_crowded(tile)
}

// Sends every finished square that a region overlaps back for review, approved or not. Returns
// those squares, most urgent first.
export fn Dispatcher.recall_region(edit self, region: Address) -> List<Address> fails Problem {
  claim succeeds == (region.tile() is not none)
  claim if succeeds { @lists_recalled(old self, result) }
  claim if region.tile() is some(doubted) {
    every tile, was in old @board.squares {
      is_recalled = was.stage is :finished and doubted.overlaps(tile)
      @board.squares.get(tile) == if is_recalled { was.after_recall() } else { was }
    }
  }

  recalled = @board.recall(:region(checked_tile(region)))
  @ranking.sorted(recalled).map(tile => tile.address())
}

// Sends back for review every finished square that a volunteer approved, or traced and nobody
// approved. They never again review the ground that they'd approved. Returns the squares, most
// urgent first.
export fn Dispatcher.recall_work(edit self, id: VolunteerId) -> List<Address> fails Problem {
  claim succeeds == (old @volunteers).has(id)
  claim if succeeds {
    @lists_recalled(old self, result) and @recalls_work_of(old self, id)
  }

  // They're barred from just the ground that they'd approved, and no bar is lifted.
  claim if succeeds {
    every spot: Spot {
      every other: VolunteerId {
        @board.is_barred(other, spot)
          == ((old @board).is_barred(other, spot)
            or (other == id and (old @board).is_approver(id, spot)))
      }
    }
  }

  if not @volunteers.has(id) { fail :unknown_volunteer }
  recalled = @board.recall(:work(id))
  @ranking.sorted(recalled).map(tile => tile.address())
}

// Lists the squares, most urgent first.
export fn Dispatcher.squares(self) -> List<SquareView> {
  // The ranking has each square once, in order.
  claim result.size == @ranking.tiles().size
  claim every i, view in result { @is_view_of(view, @ranking.tiles()[i]) }

  // No spot without imagery, or that waits for an approval, is shown as finished.
  claim every view in result {
    if view.stage is :finished and view.tile.tile() is some(tile) {
      every spot: Spot {
        if tile.covers(spot) {
          not @board.lacks_imagery(spot) and not @board.awaits_approval(spot)
        }
      }
    }
  }

  @ranking.list().map(tile => @view(tile))
}

fn Dispatcher.view(self, tile: Tile) -> SquareView {
  require @board.squares.has(tile)

  square = @board.squares[tile]
  SquareView {
    tile: tile.address(),
    stage: square.stage,
    assignment: if @board.leases.has(tile) { @assignment(tile) } else { none },
    tracer: square.traced_by,
    approver: square.approved_by,
  }
}

export fn Dispatcher.progress(self) -> Progress {
  claim result.total == @spots_in(Stage.all)
  claim result.finished == @spots_in([:finished])
  claim result.no_imagery == @spots_in([:no_imagery])
  claim result.approved == @approved_spots()

  // What lacks imagery is never counted as finished too, and what's approved always is.
  claim result.finished + result.no_imagery <= result.total
  claim result.approved <= result.finished

  var total = 0, finished = 0, no_imagery = 0, approved = 0
  for tile, square in @board.squares {
    area = tile.spot_count()
    total = total.checked_add(area) else panic("the squares fit in the world")
    if square.stage is :finished { finished += area }
    if square.stage is :no_imagery { no_imagery += area }
    if square.approved_by is not none { approved += area }
  }

  Progress { total, finished, no_imagery, approved }
}

// The share of a volunteer's squares that now go for review.
export fn Dispatcher.review_percent(self, id: VolunteerId) -> Int fails Problem {
  claim if @volunteers.get(id) is some(known) {
    succeeds and result == known.review_percent()
  } else {
    fails
  }

  volunteer = @volunteers.get(id) else fail :unknown_volunteer
  volunteer.review_percent()
}
