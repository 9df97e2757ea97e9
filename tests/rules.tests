// Runs random projects, and checks the rules against a record of what the server saw. The record
// is kept by cell, on a world of 8 by 8, and uses none of the library's geometry.

import random
import ../dispatcher {
  Assignment, Dispatcher, Outcome, PriorityArea, Progress, Settings, SquareView,
}
import ../square { Stage }
import ../tile { Address }

type Cell = (Int, Int)

const people = 5
const lease_time = 2h

// Three quarters of the world, so that it has an inner corner and crosses the 180th meridian.
const area = [
  Address { zoom: 1, x: 0, y: 0 },
  Address { zoom: 1, x: 1, y: 0 },
  Address { zoom: 1, x: 0, y: 1 },
]

fn cells(tile: Address) -> List<Cell> {
  side = 8 >> tile.zoom
  List.filled_by(side * side, i => (tile.x * side + i % side, tile.y * side + i / side))
}

fn touch(a: Address, b: Address) -> Bool {
  theirs = cells(b)
  cells(a).any(
    ((x, y)) => [((x + 1) % 8, y), ((x + 7) % 8, y), (x, y + 1), (x, y - 1)].any(
      cell => theirs.has(cell)
    )
  )
}

// A volunteer's share of reviews, as NOTES.md gives it. At 99 owed, any share picks the next
// square.
type Person { is_experienced: Bool = false, penalty: Int = 0, owed: Int = 99 }

fn Person.share(self) -> Int {
  min((if @is_experienced { 10 } else { 25 }) + @penalty, 100)
}

type Server {
  project: Dispatcher,
  rng: random.Rng,
  now: Moment = Moment.epoch(),
  persons: Map<Int, Person> = Map(),
  last_tracer: Map<Cell, Int> = Map(),
  // Who last rejected each cell that hasn't been approved since.
  rejecter: Map<Cell, Int> = Map(),
  // Whose approval finished each cell that's still finished.
  approver: Map<Cell, Int> = Map(),
  held: Map<Int, Assignment> = Map(),
  edited: Set<(Int, Cell)> = Set(),
  // A recall of their work took away their approval of the cell.
  barred: Set<(Int, Cell)> = Set(),
  // Lost, and not regained since. It may be outside the project.
  clouded: Set<Cell> = Set(),
  // Traced from good pictures, and not rejected or clouded since.
  traced: Set<Cell> = Set(),
  // Picked for review, rejected or recalled, and not approved since.
  unapproved: Set<Cell> = Set(),
  // Reported as finished, and not clouded or recalled since.
  finished: Set<Cell> = Set(),
  crowded: Set<Address> = Set(),
  skipped: Set<(Int, Address)> = Set(),
}

fn Server.any_tile(edit self) -> Address {
  zoom = 1 + @rng.below(3)
  Address { zoom, x: @rng.below(1 << zoom), y: @rng.below(1 << zoom) }
}

fn Server.enroll(edit self, id: Int) {
  is_experienced = @rng.below(2) == 0
  @persons.get_or_insert(id, Person {}).is_experienced = is_experienced
  @project.set_volunteer(id, if is_experienced { :experienced } else { :newcomer })
}

fn Server.could_take(self, id: Int, tile: Address, stage: Stage) -> Bool {
  if @held.any((_, other) => other.ticket.tile == tile) { return false }
  match stage {
    :to_trace => not @held.any(
      (_, other) => other.task is :trace and touch(tile, other.ticket.tile)
    ) and not cells(tile).any(cell => @rejecter.get(cell) == id)
    :to_review => @persons[id].is_experienced
      and not cells(tile).any(cell => @edited.has((id, cell)) or @barred.has((id, cell)))
    else => false
  }
}

fn Server.ask(edit self, id: Int) {
  choices = @project.squares().filter(view => @could_take(id, view.tile, view.stage))
  given = @project.next(id, @now)
  if @held.has(id) {
    expect given == @held[id]
    return
  }

  expect (given is none) == choices.is_empty()
  work = given else return
  stage = if work.task is :trace { Stage.to_trace } else { Stage.to_review }
  best = choices.first_where(view => not @skipped.has((id, view.tile))) else choices[0]
  expect (best.tile, best.stage) == (work.ticket.tile, stage)
  @begin(id, work)
}

// The volunteer may take a while over the map, so that squares run out before they click.
fn Server.choose(edit self, id: Int) {
  squares = @project.squares()
  tile = if @rng.below(4) == 0 { @any_tile() } else { squares[@rng.below(squares.size)].tile }
  if not squares.any(view => view.tile == tile) {
    expect @project.choose(id, tile, @now + lease_time) fails :unknown_square
    return
  }

  if @rng.below(4) == 0 { @pass_time() }
  var expired = copy @project
  expired.expire(@now)
  stage = expired.squares().first_where(view => view.tile == tile)?.stage
  given = @project.choose(id, tile, @now)
  if not @held.has(id) and stage is some(waiting) and @could_take(id, tile, waiting) {
    work = given else panic("the square should be free")
    expect work.ticket.tile == tile and work.due == @now + lease_time
    expect work.task == if waiting is :to_trace { :trace } else { :review }
    @begin(id, work)
  } else {
    expect given == if @held.get(id)?.ticket.tile == tile { @held[id] } else { none }
    expect @project == expired
  }
}

fn Server.pass_time(edit self) {
  @now += lease_time / 2
  now = @now
  @held.retain((_, work) => work.due > now)
}

fn Server.begin(edit self, id: Int, work: Assignment) {
  @held[id] = work
  expect not work.is_void
  if work.task is :trace {
    @edited.extend(cells(work.ticket.tile).map(cell => (id, cell)))
  }
}

fn Server.report(edit self, id: Int) {
  work = @held.swap_remove(id) else return
  tile = work.ticket.tile
  outcome: Outcome = match (work.task, @rng.below(8)) {
    (_, 0) => :skipped
    (_, 1) => :no_imagery
    (:trace, 2 | 3) if tile.zoom < 3 => :crowded
    (:trace, _) => :traced
    (:review, 2..=4) => :rejected
    (:review, _) => :approved
  }

  stage = @project.report(work.ticket, outcome, @now)
  expect @project.report(work.ticket, outcome, @now) fails :not_held
  if work.is_void {
    expect stage is :to_trace | :no_imagery
    return
  }

  match outcome {
    :traced => {
      expect stage == if @count_traced(id, tile) { :to_review } else { :finished }
      @traced.extend(cells(tile))
    }
    :rejected => {
      tracer_id = @last_tracer[cells(tile)[0]]
      _ = @send_back(@unchecked_cells(tracer_id))
      expect not @project.squares()
        .any(view => view.stage is :finished and view.tracer == tracer_id and view.approver is none)

      edit tracer = @persons[tracer_id]
      tracer.penalty = min(tracer.penalty + 30, 100)
      tracer.owed = 99
      for cell in cells(tile) {
        @traced.swap_remove(cell)
        @rejecter[cell] = id
      }
    }
    :no_imagery => @cloud_over(tile)
    :approved => {
      edit tracer = @persons[@last_tracer[cells(tile)[0]]]
      tracer.penalty = max(tracer.penalty - 10, 0)
      for cell in cells(tile) {
        @unapproved.swap_remove(cell)
        @rejecter.swap_remove(cell)
        @approver[cell] = id
      }
    }
    :crowded => { @crowded.add(tile) }
    :skipped => { @skipped.add((id, tile)) }
  }

  if stage is :to_review { @unapproved.extend(cells(tile)) }
  if stage is :finished { @finished.extend(cells(tile)) }
}

// Returns whether the square has to be reviewed.
fn Server.count_traced(edit self, id: Int, tile: Address) -> Bool {
  for cell in cells(tile) { @last_tracer[cell] = id }
  owed = @persons[id].owed + @persons[id].share()
  @persons[id].owed = owed % 100
  owed >= 100 or cells(tile).any(cell => @unapproved.has(cell))
}

// A cloud over any of a square spoils all of it.
fn Server.cloud_over(edit self, region: Address) {
  @clouded.extend(cells(region))
  squares = @project.squares().map(view => cells(view.tile))
  spoiled = squares.filter(square => cells(region).any(cell => square.has(cell)))
  for cell in spoiled.flat_map(square => square) {
    @traced.swap_remove(cell)
    @finished.swap_remove(cell)
    @approver.swap_remove(cell)
    for id in @held.keys() {
      if cells(@held[id].ticket.tile).has(cell) { @held[id].is_void = true }
    }
  }
}

fn Server.clear_up(edit self, region: Address) {
  for cell in cells(region) { @clouded.swap_remove(cell) }
  @project.regain_imagery(region)
}

// Sends back each finished square that has a doubted cell, and returns them in the list's order.
fn Server.send_back(edit self, doubted: [Cell]) -> List<Address> {
  tiles = @project.squares().map(view => view.tile)
  recalled =
    tiles.filter(tile => cells(tile).any(cell => @finished.has(cell) and doubted.has(cell)))
  for cell in recalled.flat_map(tile => cells(tile)) {
    @finished.swap_remove(cell)
    @approver.swap_remove(cell)
    @unapproved.add(cell)
  }

  recalled
}

fn Server.unchecked_cells(self, id: Int) -> List<Cell> {
  @last_tracer.keys().filter(cell => @last_tracer[cell] == id and not @approver.has(cell))
}

fn Server.recall_region(edit self, region: Address) {
  recalled = @send_back(cells(region))
  expect @project.recall_region(region) == recalled
}

fn Server.recall_work(edit self, id: Int) {
  approved = @approver.keys().filter(cell => @approver[cell] == id)
  @barred.extend(approved.map(cell => (id, cell)))
  recalled = @send_back(approved + @unchecked_cells(id))
  expect @project.recall_work(id) == recalled
}

fn Server.count_features(edit self) {
  squares = @project.squares()
  tile = squares[@rng.below(squares.size)].tile
  count = @rng.below(600)
  _ = @project.set_features(tile, u64(count))
  if count > 200 { @crowded.add(tile) } else { @crowded.swap_remove(tile) }
}

fn Server.step(edit self) {
  id = @rng.below(people)
  tile = @any_tile()
  match @rng.below(30) {
    0 => @enroll(id)
    1 => @project.set_priorities([PriorityArea { tile, urgency: 1 }])
    2 => {
      restored = Dispatcher.restore(@project.save())
      expect restored == @project
      @project = restored
    }
    3 => {
      @project.lose_imagery(tile)
      @cloud_over(tile)
    }
    4..=6 => @clear_up(tile)
    7 => {
      @pass_time()
      @project.expire(@now)
    }
    8 | 9 => @count_features()
    10..=17 => @ask(id)
    18 => @recall_region(tile)
    19 => @recall_work(id)
    20..=22 => @choose(id)
    else => @report(id)
  }
}

fn Server.check(self) {
  squares = @project.squares()
  expect squares.flat_map(view => cells(view.tile)).sorted()
    == area.flat_map(tile => cells(tile)).sorted()
  expect Map.of(squares.filter_map(view => view.assignment), work => (work.ticket.volunteer, work))
    == @held

  finished = cells_at(squares, :finished)
  expect finished.all(cell => @traced.has(cell) and not @clouded.has(cell))
  expect Set.of(finished) == @finished and not @finished.has_any(@unapproved)
  for view in squares {
    expect (view.stage is :no_imagery) == cells(view.tile).any(cell => @clouded.has(cell))
    for cell in cells(view.tile) {
      expect view.tracer == @last_tracer.get(cell) and view.approver == @approver.get(cell)
    }
  }

  set_aside = cells_at(squares, :no_imagery)
  expect @project.progress() == Progress {
    total: 48 << 54,
    finished: finished.size << 54,
    no_imagery: set_aside.size << 54,
    approved: @approver.size << 54,
  }

  // Rejected ground always has someone left who never worked on it, and so can judge its repair.
  for cell, id in @rejecter { expect not @edited.has((id, cell)) }

  for id, person in @persons { expect @project.review_percent(id) == person.share() }
  for view in squares {
    is_waiting = view.stage is :to_trace and view.assignment is none
    expect not (is_waiting and view.tile.zoom < 3 and @crowded.has(view.tile))
    parent = Address { zoom: view.tile.zoom - 1, x: view.tile.x / 2, y: view.tile.y / 2 }
    expect area.has(view.tile) or @crowded.has(parent)
  }
}

fn cells_at(squares: [SquareView], stage: Stage) -> List<Cell> {
  squares.filter(view => view.stage == stage).flat_map(view => cells(view.tile))
}

// Once the sky clears, two new experienced volunteers can finish whatever is left.
fn Server.finish(edit self) {
  later = @now + lease_time
  @project.regain_imagery(Address { zoom: 0, x: 0, y: 0 })
  for turn in 0..200 {
    id = people + turn % 2
    @project.set_volunteer(id, :experienced)
    work = @project.next(id, later) else continue
    _ = @project.report(work.ticket, if work.task is :trace { :traced } else { :approved }, later)
  }

  expect @project.progress().finished == 48 << 54
}

test "the rules hold through a random project, which can always be finished" (seed: u64) {
  set_time_limit(120s)
  var server = Server {
    project: Dispatcher(area, Settings { lease_time, max_zoom: 3 }),
    rng: random.new(seed),
  }

  for id in 0..people { server.enroll(id) }
  for _ in 0..300 {
    server.step()
    server.check()
  }

  server.finish()
}
