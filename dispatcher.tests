// The fixtures that the tests in dispatcher/ share, and the tests that belong to no one part.

const start = Moment.epoch()

// Nia and Ned are newcomers, and Eva and Eli are experienced.
const nia = 1
const ned = 2
const eva = 3
const eli = 4

fn address(zoom: Int, x: Int, y: Int) -> Address { Address { zoom, x, y } }

fn quarters_of(square: Address) -> List<Address> {
  checked_tile(square).quarters().map(tile => tile.address())
}

const world = address(0, 0, 0)

// A row of squares that each border the next.
const street = List.filled_by(6, x => address(10, x, 0))

// These lie in a valley from west to east, and no two share an edge.
const town = address(16, 8, 8)
const farm = address(16, 10, 8)
const mill = address(16, 12, 8)
const wood = address(16, 14, 8)

// A new project, with the four volunteers.
fn project(area: [Address], settings: Settings = Settings {}) -> Dispatcher {
  var dispatcher = Dispatcher(area, settings)
  for id in [nia, ned] { dispatcher.set_volunteer(id, :newcomer) }
  for id in [eva, eli] { dispatcher.set_volunteer(id, :experienced) }
  dispatcher
}

// Asks for work, and expects it to be this task on this square.
fn Dispatcher.gets(
  edit self,
  id: VolunteerId,
  task: Task,
  tile: Address,
  now: Moment = start,
) -> Ticket {
  given = @next(id, now) else panic("there should be work")
  expect (given.task, given.ticket.tile) == (task, tile)
  given.ticket
}

// The same, and then reports this outcome.
fn Dispatcher.does(
  edit self,
  id: VolunteerId,
  task: Task,
  tile: Address,
  outcome: Outcome,
) -> Stage {
  ticket = @gets(id, task, tile)
  @report(ticket, outcome, start)
}

// Chooses a square, and expects to be handed it for this task, with the usual time.
fn Dispatcher.picks(
  edit self,
  id: VolunteerId,
  task: Task,
  tile: Address,
  now: Moment = start,
) -> Assignment {
  given = @choose(id, tile, now) else panic("the square should be free")
  expect (given.ticket.volunteer, given.task, given.ticket.tile) == (id, task, tile)
  expect given.due == now + 2h and not given.is_void
  given
}

fn Dispatcher.stages(self) -> List<Stage> { @squares().map(view => view.stage) }
fn Dispatcher.tracers(self) -> List<VolunteerId?> { @squares().map(view => view.tracer) }
fn Dispatcher.approvers(self) -> List<VolunteerId?> { @squares().map(view => view.approver) }

// Nia traces the town, and Eva rejects it.
fn rejected_town(area: [Address] = [town]) -> Dispatcher {
  var flood = project(area)
  expect flood.does(nia, :trace, town, :traced) == :to_review
  expect flood.does(eva, :review, town, :rejected) == :to_trace
  flood
}

// Nia has traced all but the wood, and just the town was picked for review.
fn valley() -> Dispatcher {
  var flood = project([town, farm, mill, wood])
  for tile in [town, farm, mill] { _ = flood.does(nia, :trace, tile, :traced) }
  expect flood.stages() == [:to_review, :finished, :finished, :to_trace]
  flood
}

// The same, once Eva has approved the town.
fn approved_valley() -> Dispatcher {
  var flood = valley()
  expect flood.does(eva, :review, town, :approved) == :finished
  flood
}

test "bad input is refused" {
  off_the_map = address(1, 2, 0)
  expect Dispatcher([off_the_map], Settings {}) fails :invalid_tile
  expect Dispatcher([street[0]], Settings { lease_time: 0s }) fails :invalid_settings
  expect Dispatcher([street[0]], Settings { max_features: 0 }) fails :invalid_settings
  expect Dispatcher([street[0]], Settings { max_zoom: each(-1, 31) }) fails :invalid_settings

  var flood = project(street[..1])
  expect flood.next(99, start) fails :unknown_volunteer
  expect flood.review_percent(99) fails :unknown_volunteer
  expect flood.set_priorities([PriorityArea { tile: street[0], urgency: 0 }]) fails :invalid_urgency
  expect flood.set_priorities([PriorityArea { tile: off_the_map, urgency: 1 }]) fails :invalid_tile
}
