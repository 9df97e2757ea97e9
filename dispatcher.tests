import codec

const start = Moment.epoch()

// Nia and Ned are newcomers, and Eva and Eli are experienced.
const nia = 1
const ned = 2
const eva = 3
const eli = 4

fn address(zoom: Int, x: Int, y: Int) -> Address { Address { zoom, x, y } }

fn quarters_of(square: Address) -> List<Address> {
  checked_tile(square).quarters().map(tile => tile.address())
}

const world = address(0, 0, 0)

// A row of squares that each border the next.
const street = List.filled_by(6, x => address(10, x, 0))

// These lie in a valley from west to east, and no two share an edge.
const town = address(16, 8, 8)
const farm = address(16, 10, 8)
const mill = address(16, 12, 8)
const wood = address(16, 14, 8)

// A new project, with the four volunteers.
fn project(area: [Address], settings: Settings = Settings {}) -> Dispatcher {
  var dispatcher = Dispatcher(area, settings)
  for id in [nia, ned] { dispatcher.set_volunteer(id, :newcomer) }
  for id in [eva, eli] { dispatcher.set_volunteer(id, :experienced) }
  dispatcher
}

// Asks for work, and expects it to be this task on this square.
fn Dispatcher.gets(
  edit self,
  id: VolunteerId,
  task: Task,
  tile: Address,
  now: Moment = start,
) -> Ticket {
  given = @next(id, now) else panic("there should be work")
  expect (given.task, given.ticket.tile) == (task, tile)
  given.ticket
}

fn Dispatcher.does(
  edit self,
  id: VolunteerId,
  task: Task,
  tile: Address,
  outcome: Outcome,
) -> Stage {
  ticket = @gets(id, task, tile)
  @report(ticket, outcome, start)
}

test "bad input is refused" {
  off_the_map = address(1, 2, 0)
  expect Dispatcher([off_the_map], Settings {}) fails :invalid_tile
  expect Dispatcher([street[0]], Settings { lease_time: 0s }) fails :invalid_settings
  expect Dispatcher([street[0]], Settings { max_features: 0 }) fails :invalid_settings
  expect Dispatcher([street[0]], Settings { max_zoom: each(-1, 31) }) fails :invalid_settings

  var flood = project(street[..1])
  expect flood.next(99, start) fails :unknown_volunteer
  expect flood.review_percent(99) fails :unknown_volunteer
  expect flood.set_priorities([PriorityArea { tile: street[0], urgency: 0 }]) fails :invalid_urgency
  expect flood.set_priorities([PriorityArea { tile: off_the_map, urgency: 1 }]) fails :invalid_tile
}

test "tracers spread out from the urgent place, a square apart" {
  var flood = project(street[..5])
  flood.set_priorities([PriorityArea { tile: street[2], urgency: 1 }])
  for (id, x) in [(nia, 2), (ned, 0), (eva, 4)] { _ = flood.gets(id, :trace, street[x]) }
  expect flood.next(eli, start) is none
}

test "asking again returns the same assignment" {
  var flood = project(street[..5])
  first = flood.next(nia, start)
  flood.set_priorities([PriorityArea { tile: street[4], urgency: 1 }])
  expect flood.next(nia, start + 1h) == first
}

test "a review goes to an experienced volunteer who didn't trace the square" {
  var flood = project(street[..1])
  expect flood.does(eva, :trace, street[0], :traced) == :to_review
  expect flood.next(eva, start) is none
  expect flood.next(nia, start) is none
  expect flood.does(eli, :review, street[0], :approved) == :finished
}

test "someone who's made a newcomer may renew the review that they hold, and their verdict counts" {
  var flood = project([town])
  _ = flood.does(nia, :trace, town, :traced)
  ticket = flood.gets(eva, :review, town)
  flood.set_volunteer(eva, :newcomer)
  expect flood.renew(ticket, start + 1h) == start + 3h
  expect flood.report(ticket, :approved, start + 150m) == :finished
  expect flood.tracers() == [nia] and flood.approvers() == [eva]
}

test "a mistake sends more of a newcomer's work for review, and the repair too" {
  var flood = project(street[..4])
  expect flood.does(nia, :trace, street[0], :traced) == :to_review
  expect flood.does(ned, :trace, street[1], :traced) == :to_review
  expect flood.does(eva, :review, street[0], :rejected) == :to_trace
  flood.set_volunteer(nia, :newcomer)
  expect [nia, ned, eva].map(id => flood.review_percent(id)) == [55, 25, 10]

  expect flood.does(ned, :trace, street[0], :traced) == :to_review
  expect flood.does(ned, :trace, street[2], :traced) == :finished
  expect flood.does(nia, :trace, street[3], :traced) == :to_review
}

test "approvals of older work use up a mistake's extra share, but the next square is reviewed" {
  older = [town, farm, mill, wood, address(16, 16, 8)]
  newer = address(16, 18, 8)
  var flood = project(older + [newer])
  for tile in older { _ = flood.does(nia, :trace, tile, :traced) }
  expect flood.stages() == [:to_review, :finished, :finished, :finished, :to_review, :to_trace]
  _ = flood.does(eva, :review, town, :rejected)
  expect flood.review_percent(nia) == 55

  for tile in [farm, mill, wood] {
    review = flood.picks(eva, :review, tile)
    _ = flood.report(review.ticket, :approved, start)
  }

  expect flood.review_percent(nia) == 25
  tracing = flood.picks(nia, :trace, newer)
  expect flood.report(tracing.ticket, :traced, start) == :to_review
}

// Nia traces the town, and Eva rejects it.
fn rejected_town(area: [Address] = [town]) -> Dispatcher {
  var flood = project(area)
  expect flood.does(nia, :trace, town, :traced) == :to_review
  expect flood.does(eva, :review, town, :rejected) == :to_trace
  flood
}

test "whoever rejected a square isn't handed its repair, and so can review that" {
  var flood = rejected_town()
  expect flood.next(eva, start) is none
  expect flood.does(nia, :trace, town, :traced) == :to_review
  expect flood.does(eva, :review, town, :approved) == :finished
}

test "whoever rejected a square gets other work" {
  var flood = rejected_town([town, address(16, 10, 8)])
  _ = flood.gets(eva, :trace, address(16, 10, 8))
}

test "whoever rejected a square isn't handed its quarters, even after a restart" {
  var flood = rejected_town()
  expect flood.does(nia, :trace, town, :crowded) == :to_trace
  flood = Dispatcher.restore(flood.save())
  expect flood.next(eva, start) is none
  _ = flood.gets(eli, :trace, address(17, 16, 16))
}

test "a repair is closed just to the last reviewer who rejected it, until it's approved" {
  var flood = rejected_town()
  expect flood.does(nia, :trace, town, :traced) == :to_review
  expect flood.does(eli, :review, town, :rejected) == :to_trace
  expect flood.next(eli, start) is none
  expect flood.does(eva, :trace, town, :traced) == :to_review
  expect flood.does(eli, :review, town, :approved) == :finished

  flood.lose_imagery(town)
  flood.regain_imagery(town)
  _ = flood.gets(eli, :trace, town)
}

type Setback = skip | expiry | cloud | demotion | void_verdict

test "a repair stays closed to its rejecter, and open to others, whatever befalls it" {
  var flood = rejected_town()
  match each(Setback.all) {
    :skip => _ = flood.does(nia, :trace, town, :skipped)
    :expiry => _ = flood.gets(nia, :trace, town)
    :cloud => flood.lose_imagery(town)
    :demotion => flood.set_volunteer(eva, :newcomer)
    :void_verdict => {
      _ = flood.does(nia, :trace, town, :traced)
      ticket = flood.gets(eli, :review, town)
      flood.lose_imagery(town)
      _ = flood.report(ticket, each(:rejected, :approved), start)
    }
  }

  flood.regain_imagery(town)
  expect flood.next(eva, start + 2h) is none
  _ = flood.gets(each(nia, ned, eli), :trace, town, start + 2h)
}

test "an approved repair isn't held against the square later" {
  var flood = project(street[..1])
  expect flood.does(nia, :trace, street[0], :traced) == :to_review
  expect flood.does(eva, :review, street[0], :rejected) == :to_trace
  expect flood.does(ned, :trace, street[0], :traced) == :to_review
  expect flood.does(eva, :review, street[0], :approved) == :finished

  flood.lose_imagery(street[0])
  flood.regain_imagery(street[0])
  expect flood.does(ned, :trace, street[0], :traced) == :finished
}

test "a square is taken back when its time is up, and its ticket is no good afterward" {
  var flood = project(street[..1])
  ticket = flood.gets(nia, :trace, street[0])
  expect flood.next(ned, start + 2h - 1us) is none
  expect flood.report(ticket, :traced, start + 2h) fails :not_held

  _ = flood.gets(each(nia, ned), :trace, street[0], start + 2h)
  expect flood.report(ticket, :traced, start + 2h) fails :not_held
  expect flood.renew(ticket, start + 2h) fails :not_held
}

test "renewing extends a lease, and never shortens it" {
  var flood = project(street[..1])
  ticket = flood.gets(nia, :trace, street[0])
  expect flood.renew(ticket, start + 1h) == start + 3h
  expect flood.renew(ticket, start - 9h) == start + 3h
  expect flood.next(ned, start + 2h) is none
}

test "a report counts once, from the holder, and has to fit the task" {
  var flood = project(street[..1])
  ticket = flood.gets(eva, :trace, street[0])
  expect flood.report(ticket, each(:approved, :rejected), start) fails :wrong_outcome
  expect flood.report(Ticket { ..ticket, volunteer: eli }, :traced, start) fails :not_held
  expect flood.report(ticket, :traced, start) == :to_review
  expect flood.report(ticket, :traced, start) fails :not_held
  expect flood.does(eli, :review, street[0], :traced) fails :wrong_outcome
}

test "a count over the limit splits a waiting square" {
  var flood = project(street[..1])
  expect flood.set_features(street[0], 200) == []
  expect flood.set_features(street[0], each(201, u64.max_value())) == quarters_of(street[0])
  expect flood.set_features(street[0], 201) fails :unknown_square
}

test "a tracer can call a square crowded, and its most urgent quarter goes first" {
  var flood = project(street[..1])
  flood.set_priorities([PriorityArea { tile: address(10, 1, 1), urgency: 1 }])
  expect flood.does(nia, :trace, street[0], :crowded) == :to_trace
  _ = flood.gets(nia, :trace, quarters_of(street[0])[3])
  _ = flood.gets(ned, :trace, quarters_of(street[0])[0])
  expect flood.next(eva, start) is none
}

test "a crowded square isn't split under its tracer, but when it comes back" {
  var flood = project(street[..1])
  ticket = flood.gets(nia, :trace, street[0])
  expect flood.set_features(street[0], 500) == []
  if each(true, false) {
    _ = flood.report(ticket, :skipped, start)
  } else {
    flood.expire(start + 2h)
  }

  _ = flood.gets(ned, :trace, quarters_of(street[0])[0])
}

test "a lower count takes back a square's crowding" {
  var flood = project(street[..1])
  ticket = flood.gets(nia, :trace, street[0])
  for count in [500, 200] { expect flood.set_features(street[0], u64(count)) == [] }
  expect flood.report(ticket, :skipped, start) == :to_trace
  _ = flood.gets(ned, :trace, street[0])
}

test "every quarter of a rejected square is reviewed" {
  var flood = project(street[..1])
  expect flood.does(nia, :trace, street[0], :traced) == :to_review
  expect flood.set_features(street[0], 500) == []
  expect flood.does(eva, :review, street[0], :rejected) == :to_trace
  for quarter in quarters_of(street[0]) {
    expect flood.does(ned, :trace, quarter, :traced) == :to_review
  }
}

test "the smallest squares are traced whole" {
  var flood = project(street[..1], Settings { max_zoom: 10 })
  expect flood.set_features(street[0], 500) == []
  expect flood.does(nia, :trace, street[0], :crowded) fails :too_small_to_split
  expect flood.does(nia, :trace, street[0], :traced) == :to_review
}

test "a skipped square comes back to the same person only as a last resort" {
  var flood = project(street[..2])
  expect flood.does(nia, :trace, street[0], :skipped) == :to_trace
  expect flood.does(nia, :trace, street[1], :traced) == :to_review
  expect flood.does(nia, :trace, street[0], :traced) == :finished
  expect flood.does(eva, :review, street[1], :skipped) == :to_review
}

test "someone who has skipped everything gets the most urgent square again" {
  var flood = project(street[..3])
  flood.set_priorities([PriorityArea { tile: street[1], urgency: 1 }])
  for x in [1, 0, 2, 1] { _ = flood.does(nia, :trace, street[x], :skipped) }
}

test "the quarters of a skipped square don't count as skipped" {
  var flood = project([town, farm])
  _ = flood.does(nia, :trace, town, :skipped)
  _ = flood.set_features(town, 201)
  _ = flood.gets(nia, :trace, address(17, 16, 16))
}

fn Dispatcher.stages(self) -> List<Stage> { @squares().map(view => view.stage) }

test "a square that a volunteer can't see waits for new imagery" {
  var flood = project(street[..1])
  task = each(Task.all)
  if task is :review { _ = flood.does(nia, :trace, street[0], :traced) }
  expect flood.does(eva, task, street[0], :no_imagery) == :no_imagery
  expect flood.next(eli, start) is none
  expect flood.review_percent(nia) == 25

  flood.regain_imagery(street[0])
  _ = flood.gets(eli, :trace, street[0])
}

test "a cloud over part of a finished square unfinishes it, until all of it is clear" {
  var flood = project(street[..2])
  _ = flood.does(nia, :trace, street[0], :traced)
  _ = flood.does(nia, :trace, street[1], :traced)
  expect flood.progress() == Progress { total: 2 << 40, finished: 1 << 40 }

  flood.lose_imagery(quarters_of(street[1])[0])
  flood.regain_imagery(quarters_of(street[1])[1])
  expect flood.progress() == Progress { total: 2 << 40, no_imagery: 1 << 40 }

  flood.regain_imagery(world)
  expect flood.stages() == [:to_review, :to_trace]
}

test "a square comes back when just the ground that was lost is regained" {
  var flood = project([town])
  flood.lose_imagery(address(18, 32, 32))
  flood.regain_imagery(address(18, 33, 32))
  expect flood.stages() == [:no_imagery]
  flood.regain_imagery(address(18, 32, 32))
  expect flood.stages() == [:to_trace]
}

test "a square that a volunteer can't see comes back a quarter at a time, across a restart" {
  var flood = project([town])
  expect flood.does(nia, :trace, town, :no_imagery) == :no_imagery
  for (x, y) in [(16, 16), (17, 16), (16, 17)] { flood.regain_imagery(address(17, x, y)) }
  expect flood.stages() == [:no_imagery] and flood.progress().no_imagery == 268435456

  flood = Dispatcher.restore(flood.save())
  flood.regain_imagery(address(17, 17, 17))
  expect flood.stages() == [:to_trace] and flood.progress().no_imagery == 0
}

test "ground that's lost again has to be regained again" {
  var flood = project([town])
  flood.lose_imagery(address(17, 16, 16))
  flood.lose_imagery(address(17, 17, 17))
  flood.regain_imagery(address(17, 16, 16))
  flood.lose_imagery(address(18, 32, 32))
  flood.regain_imagery(address(17, 17, 17))
  expect flood.stages() == [:no_imagery]
  flood.regain_imagery(address(17, 16, 16))
  expect flood.stages() == [:to_trace]
}

test "pictures of ground that isn't lost count for nothing later" {
  var flood = project([town])
  flood.lose_imagery(address(17, 16, 16))
  flood.regain_imagery(address(17, 17, 17))
  flood.lose_imagery(address(17, 17, 17))
  flood.regain_imagery(address(17, 16, 16))
  expect flood.stages() == [:no_imagery]
}

test "a void assignment's report of bad imagery adds nothing to what's lost" {
  var flood = project([town])
  ticket = flood.gets(nia, :trace, town)
  flood.lose_imagery(address(18, 32, 32))
  expect flood.report(ticket, :no_imagery, start) == :no_imagery
  flood.regain_imagery(address(18, 32, 32))
  expect flood.stages() == [:to_trace]
}

test "a void assignment can't be counted as skipped or crowded" {
  var flood = project([town, farm])
  ticket = flood.gets(nia, :trace, town)
  flood.lose_imagery(town)
  flood.regain_imagery(town)
  expect flood.report(ticket, each(:skipped, :crowded), start) == :to_trace
  expect flood.next(nia, start) is some(work) and work.ticket.tile == town and not work.is_void
  expect flood.squares().size == 2
}

test "a report of bad imagery is undone only by pictures that come after it" {
  var flood = project([town])
  ticket = flood.gets(nia, :trace, town)
  flood.regain_imagery(town)
  expect flood.report(ticket, :no_imagery, start) == :no_imagery
  expect flood.recall_work(nia) == []
  expect flood.stages() == [:no_imagery]

  flood.regain_imagery(town)
  expect flood.stages() == [:to_trace]
}

test "a crowded square whose corner comes back is split once its void assignment ends" {
  var flood = project([town])
  ticket = flood.gets(nia, :trace, town)
  expect flood.set_features(town, 201) == []
  flood.lose_imagery(address(18, 32, 32))
  flood.regain_imagery(address(18, 32, 32))
  expect flood.squares().map(view => (view.tile, view.assignment?.is_void)) == [(town, true)]

  expect flood.report(ticket, :traced, start) == :to_trace
  expect flood.squares().map(view => (view.tile, view.stage))
    == quarters_of(town).map(quarter => (quarter, Stage.to_trace))
}

test "new pictures leave alone the squares that had good ones" {
  var flood = project(street[..6])
  for x in 0..2 { _ = flood.does(nia, :trace, street[x], :traced) }
  _ = flood.does(ned, :trace, street[2], :traced)
  _ = flood.gets(eva, :review, street[0])
  _ = flood.gets(ned, :trace, street[3])
  flood.lose_imagery(street[5])

  flood.regain_imagery(world)
  expect flood.stages() == [:reviewing, :finished, :to_review, :tracing, :to_trace, :to_trace]
}

type Cloud = while_waiting | under_review | seen_by_reviewer

test "a square that was picked for review still needs one after a cloud has passed" {
  var flood = project(street[..1])
  expect flood.does(nia, :trace, street[0], :traced) == :to_review
  match each(Cloud.all) {
    :while_waiting => flood.lose_imagery(street[0])
    :under_review => {
      _ = flood.gets(eva, :review, street[0])
      flood.lose_imagery(street[0])
    }
    :seen_by_reviewer => _ = flood.does(eva, :review, street[0], :no_imagery)
  }

  flood.regain_imagery(street[0])
  ticket = flood.gets(nia, :trace, street[0], start + 2h)
  expect flood.report(ticket, :traced, start + 2h) == :to_review
}

test "a crowded square is split when its imagery comes back" {
  var flood = project(street[..1])
  flood.lose_imagery(street[0])
  expect flood.set_features(street[0], 500) == []
  flood.regain_imagery(street[0])
  expect flood.squares().map(view => view.tile) == quarters_of(street[0])
}

test "work that was out when its imagery was lost finishes nothing" {
  var flood = project(street[..1])
  (task, outcome) = each((Task.trace, Outcome.traced), (Task.review, Outcome.approved))
  if task is :review { _ = flood.does(nia, :trace, street[0], :traced) }
  ticket = flood.gets(eva, task, street[0])
  flood.lose_imagery(street[0])

  is_back = each(true, false)
  if is_back { flood.regain_imagery(street[0]) }
  expect flood.next(eli, start) is none
  expect flood.next(eva, start)?.is_void == true
  expect flood.renew(ticket, start) fails :imagery_lost
  expect flood.report(ticket, outcome, start) == if is_back { :to_trace } else { :no_imagery }
}

test "the whole world's area is counted, and a split leaves it alone" {
  var flood = Dispatcher([world], Settings {})
  expect flood.progress().total == 1 << 60
  expect flood.set_features(world, 999).size == 4
  expect flood.progress().total == 1 << 60
}

// Nia has traced all but the wood, and just the town was picked for review.
fn valley() -> Dispatcher {
  var flood = project([town, farm, mill, wood])
  for tile in [town, farm, mill] { _ = flood.does(nia, :trace, tile, :traced) }
  expect flood.stages() == [:to_review, :finished, :finished, :to_trace]
  flood
}

// The same, once Eva has approved the town.
fn approved_valley() -> Dispatcher {
  var flood = valley()
  expect flood.does(eva, :review, town, :approved) == :finished
  flood
}

fn Dispatcher.tracers(self) -> List<VolunteerId?> { @squares().map(view => view.tracer) }
fn Dispatcher.approvers(self) -> List<VolunteerId?> { @squares().map(view => view.approver) }

test "the list gives each square's tracer and approver, even after a restart" {
  var flood = approved_valley()
  if each(true, false) { flood = Dispatcher.restore(flood.save()) }
  expect flood.tracers() == [nia, nia, nia, none]
  expect flood.approvers() == [eva, none, none, none]
  expect flood.progress()
    == Progress { total: 1073741824, finished: 805306368, approved: 268435456 }
}

test "lost imagery ends an approval, and the tracer lasts until a report that isn't void" {
  var flood = approved_valley()
  flood.lose_imagery(town)
  expect flood.tracers()[0] == nia and flood.approvers()[0] is none
  expect flood.progress().approved == 0

  flood.regain_imagery(town)
  ticket = flood.gets(ned, :trace, town)
  flood.lose_imagery(town)
  flood.regain_imagery(town)
  _ = flood.report(ticket, :traced, start)
  expect flood.tracers()[0] == nia

  _ = flood.does(ned, :trace, town, :traced)
  expect flood.tracers()[0] == ned
}

test "recalling a region sends its finished squares for review, and lists the most urgent first" {
  var flood = approved_valley()
  flood.set_priorities([PriorityArea { tile: mill, urgency: 1 }])
  expect flood.recall_region(world) == [mill, farm, town]
  expect flood.progress() == Progress { total: 1073741824 }
  expect flood.recall_region(world) == []

  flood.set_priorities([])
  _ = flood.gets(eva, :review, town)
}

test "a region recalls all of a square that it's part of, and none that it only borders" {
  var flood = approved_valley()
  expect flood.recall_region(address(16, 9, 8)) == []
  expect flood.recall_region(address(18, 40, 32)) == [farm]
  expect flood.stages() == [:finished, :to_review, :finished, :to_trace]
  expect flood.review_percent(nia) == 25
  expect flood.does(nia, :trace, wood, :traced) == :finished
}

test "a rejection recalls the tracer's unapproved work, and they answer for its review" {
  var flood = valley()
  expect flood.does(eva, :review, town, :rejected) == :to_trace
  expect flood.stages() == [:to_trace, :to_review, :to_review, :to_trace]
  expect flood.progress().finished == 0 and flood.review_percent(nia) == 55

  expect flood.does(eva, :review, farm, :approved) == :finished
  expect flood.approvers() == [none, eva, none, none] and flood.review_percent(nia) == 45
}

test "a rejection recalls an experienced tracer's work too" {
  var flood = valley()
  flood.set_volunteer(nia, :experienced)
  _ = flood.does(eva, :review, town, :rejected)
  expect flood.stages() == [:to_trace, :to_review, :to_review, :to_trace]
}

test "a void rejection recalls nothing" {
  var flood = valley()
  ticket = flood.gets(eva, :review, town)
  flood.lose_imagery(town)
  _ = flood.report(ticket, :rejected, start)
  expect flood.stages() == [:no_imagery, :finished, :finished, :to_trace]
}

test "a rejection spares a square that someone else has traced since" {
  var flood = valley()
  for tile in [farm, mill] {
    flood.lose_imagery(tile)
    flood.regain_imagery(tile)
  }

  ticket = flood.gets(eva, :review, town)
  expect flood.does(eli, :trace, farm, :traced) == :to_review
  expect flood.does(eli, :trace, mill, :traced) == :finished
  _ = flood.report(ticket, :rejected, start)
  expect flood.stages()[2] == :finished and flood.tracers() == [nia, eli, eli, none]
}

test "rejecting a recalled square recalls more, but nothing that's approved" {
  var flood = approved_valley()
  expect flood.recall_region(address(18, 40, 32)) == [farm]
  _ = flood.does(eva, :review, farm, :rejected)
  expect flood.stages() == [:finished, :to_trace, :to_review, :to_trace]
  expect flood.approvers() == [eva, none, none, none]
}

test "a recall leaves assignments alone" {
  var flood = valley()
  review = flood.gets(eva, :review, town)
  tracing = flood.gets(nia, :trace, wood)
  expect flood.recall_region(world) == [farm, mill]
  expect flood.report(review, :approved, start) == :finished
  expect flood.report(tracing, :traced, start) == :finished
}

test "a recall that's refused changes nothing" {
  var flood = valley()
  expect flood.recall_region(address(31, 0, 0)) fails :invalid_tile
  expect flood.recall_work(9) fails :unknown_volunteer
  expect flood == valley()
}

test "recalling a volunteer's work spares what someone else approved" {
  var flood = approved_valley()
  expect flood.recall_work(eli) == []
  expect flood.recall_work(nia) == [farm, mill]
  expect flood.approvers() == [eva, none, none, none] and flood.review_percent(nia) == 25
}

test "a review that someone holds while their work is recalled still counts" {
  var flood = project([town, farm])
  _ = flood.does(nia, :trace, town, :traced)
  _ = flood.does(ned, :trace, farm, :traced)
  _ = flood.does(eva, :review, town, :approved)
  ticket = flood.gets(eva, :review, farm)
  expect flood.recall_work(eva) == [town]

  expect flood.report(ticket, :approved, start) == :finished
  expect flood.next(eva, start) is none
  expect flood.recall_work(eva) == [farm]
}

test "whoever's approval was recalled may trace its quarters, but not review them" {
  var flood = approved_valley()
  expect flood.recall_work(eva) == [town]
  flood = Dispatcher.restore(flood.save())
  _ = flood.does(eva, :trace, wood, :traced)
  _ = flood.does(eli, :review, town, :rejected)
  _ = flood.does(nia, :trace, town, :crowded)
  _ = flood.does(nia, :trace, address(17, 16, 16), :traced)
  _ = flood.gets(eva, :trace, address(17, 17, 16))
  _ = flood.gets(eli, :review, address(17, 16, 16))
}

test "a bar outlasts another's approval, lost imagery and a change of experience" {
  var flood = approved_valley()
  _ = flood.recall_work(eva)
  _ = flood.does(eli, :review, town, :approved)
  flood.lose_imagery(town)
  flood.regain_imagery(town)
  for experience in Experience.all { flood.set_volunteer(eva, experience) }
  expect flood.does(ned, :trace, town, :traced) == :to_review

  _ = flood.recall_region(farm)
  _ = flood.gets(eva, :review, farm)
}

test "a square waits if every reviewer is barred from it" {
  var flood = project([town])
  _ = flood.does(nia, :trace, town, :traced)
  for id in [eva, eli] {
    _ = flood.does(id, :review, town, :approved)
    expect flood.recall_work(id) == [town]
  }

  for id in [nia, ned, eva, eli] { expect flood.next(id, start) is none }
  flood.set_volunteer(ned, :experienced)
  _ = flood.gets(ned, :review, town)
}

test "a recall of someone's work doesn't bar them where their approval had gone already" {
  var flood = approved_valley()
  expect flood.recall_region(town) == [town]
  expect flood.recall_work(eva) == []
  _ = flood.gets(eva, :review, town)
}

test "a crowded square is recalled whole, and its quarters are still owed their reviews" {
  var flood = valley()
  expect flood.set_features(farm, 201) == []
  expect flood.recall_work(nia) == [farm, mill]
  expect flood.stages() == [:to_review, :to_review, :to_review, :to_trace]

  flood.lose_imagery(farm)
  flood.regain_imagery(farm)
  quarters = flood.squares().filter(view => view.tile.zoom == 17)
  expect quarters.map(view => view.tile) == quarters_of(farm)
  expect quarters.all(view => view.stage is :to_trace and view.tracer == nia)
  expect flood.does(nia, :trace, address(17, 20, 16), :traced) == :to_review
}

// Nothing is traced yet, and the town is urgent, so the wood would be handed out last.
fn untouched_valley() -> Dispatcher {
  var flood = project([town, farm, mill, wood])
  flood.set_priorities([PriorityArea { tile: town, urgency: 1 }])
  flood
}

// Chooses a square, and expects to be handed it for this task, with the usual time.
fn Dispatcher.picks(
  edit self,
  id: VolunteerId,
  task: Task,
  tile: Address,
  now: Moment = start,
) -> Assignment {
  given = @choose(id, tile, now) else panic("the square should be free")
  expect (given.ticket.volunteer, given.task, given.ticket.tile) == (id, task, tile)
  expect given.due == now + 2h and not given.is_void
  given
}

test "a volunteer may choose the least urgent square, and others still get the most urgent" {
  var flood = untouched_valley()
  work = flood.picks(nia, :trace, wood)
  _ = flood.gets(ned, :trace, town)
  expect flood.next(nia, start) == work
}

test "a chosen square is traced or reviewed, whichever it's waiting for" {
  var flood = untouched_valley()
  tracing = flood.picks(nia, :trace, wood)
  expect flood.report(tracing.ticket, :traced, start) == :to_review
  expect flood.choose(ned, wood, start) is none

  review = flood.picks(eva, :review, wood)
  expect flood.report(review.ticket, :approved, start) == :finished
  expect flood.squares()[3]
    == SquareView { tile: wood, stage: :finished, assignment: none, tracer: nia, approver: eva }
  expect flood.choose(ned, wood, start) is none
}

test "choosing again gives no more time, and no second square" {
  var flood = untouched_valley()
  work = flood.picks(nia, :trace, wood)
  expect flood.choose(nia, wood, start + 1h) == work
  expect flood.choose(nia, farm, start + 1h) is none
  expect flood.stages() == [:to_trace, :to_trace, :to_trace, :tracing]
  expect flood.squares()[3].assignment == work
}

test "someone else's square can be chosen only once their time is up, even after a restart" {
  var flood = untouched_valley()
  work = flood.picks(nia, :trace, wood)
  flood = Dispatcher.restore(flood.save())
  expect flood.choose(ned, wood, start + 2h - each(1m, 1us)) is none
  _ = flood.picks(ned, :trace, wood, start + 2h)
  expect flood.report(work.ticket, :traced, start + 2h) fails :not_held
}

test "a skipped square can be chosen, with a new ticket, and still counts as skipped" {
  var flood = untouched_valley()
  first = flood.gets(nia, :trace, town)
  _ = flood.report(first, :skipped, start)
  expect flood.picks(nia, :trace, town).ticket != first
  expect flood.report(first, :traced, start) fails :not_held
  _ = flood.gets(nia, :trace, farm, start + 2h)
}

test "choosing a square that's set aside doesn't queue for it" {
  var flood = untouched_valley()
  flood.lose_imagery(wood)
  expect flood.choose(nia, wood, start) is none
  flood.regain_imagery(wood)
  _ = flood.gets(nia, :trace, town)
  _ = flood.picks(ned, :trace, wood)
}

test "a choice that's refused takes nothing back" {
  var flood = untouched_valley()
  _ = flood.set_features(wood, 201)
  quarter = address(17, 29, 17)
  _ = flood.picks(nia, :trace, quarter)

  later = start + 2h
  for tile in [wood, address(17, 16, 16), address(16, 20, 8)] {
    expect flood.choose(ned, tile, later) fails :unknown_square
  }

  expect flood.choose(ned, address(31, 0, 0), later) fails :invalid_tile
  expect flood.choose(9, address(31, 0, 0), later) fails :unknown_volunteer
  expect flood.squares().any(view => view.tile == quarter and view.stage is :tracing)

  _ = flood.picks(ned, :trace, farm, later)
  expect flood.squares().any(view => view.tile == quarter and view.stage is :to_trace)
}

test "a chosen square that's split as it's taken back gives no assignment, and no error" {
  var flood = project([town])
  _ = flood.picks(nia, :trace, town)
  expect flood.set_features(town, 201) == []
  expect flood.choose(each(nia, ned), town, start + 2h) is none
  expect flood.stages() == [:to_trace, :to_trace, :to_trace, :to_trace]
  expect flood.choose(ned, town, start + 2h) fails :unknown_square
}

test "a chosen square can be renewed, and its holder may choose afresh once it runs out" {
  var flood = untouched_valley()
  work = flood.picks(nia, :trace, wood)
  expect flood.renew(work.ticket, start + 1h) == start + 3h
  expect flood.choose(ned, wood, start + 2h) is none
  _ = flood.picks(nia, :trace, each(wood, farm), start + 3h)
  expect flood.report(work.ticket, :traced, start + 3h) fails :not_held
}

test "a square can't be chosen beside one that's being traced, even in a void assignment" {
  var flood = project(street[..2])
  work = flood.picks(nia, :trace, street[0])
  expect flood.choose(ned, street[1], start) is none

  flood.lose_imagery(street[0])
  flood.regain_imagery(street[0])
  expect flood.choose(nia, street[0], start) == Assignment { ..work, is_void: true }
  expect flood.choose(ned, street[each(0, 1)], start) is none
  _ = flood.picks(ned, :trace, street[1], start + 2h)
}

test "tracing holds back a square across the 180th meridian, but not at a corner or the other pole" {
  (first, across) = (address(16, 65535, 0), address(17, 0, 1))
  (at_corner, at_other_pole) = (address(17, 0, 2), address(16, 65535, 65535))
  var flood = project([first, across, at_corner, at_other_pole])
  _ = flood.picks(nia, :trace, first)
  expect flood.choose(ned, across, start) is none
  _ = flood.picks(ned, :trace, at_corner)
  _ = flood.picks(eva, :trace, at_other_pole)
}

test "nobody can choose to review their own work" {
  var flood = valley()
  flood.set_volunteer(nia, :experienced)
  expect flood.choose(nia, town, start) is none
}

test "whoever rejected a square can't choose its repair" {
  var flood = rejected_town()
  expect flood.choose(eva, town, start) is none
  _ = flood.picks(eli, :trace, town)
}

test "whoever's approval was recalled can't choose that review" {
  var flood = approved_valley()
  expect flood.recall_work(eva) == [town]
  expect flood.choose(eva, town, start) is none
  _ = flood.picks(eli, :review, town)
}

test "someone who's made a newcomer gets back the review that they hold by choosing it" {
  var flood = valley()
  work = flood.picks(eva, :review, town)
  flood.set_volunteer(eva, :newcomer)
  expect flood.choose(eva, town, start) == work
}

// Along the street, one square is being reviewed, one is being traced, one waits and one is split.
fn busy_project() -> Dispatcher {
  var flood = project(street[..4])
  flood.set_priorities([PriorityArea { tile: street[0], urgency: 3 }])
  _ = flood.set_features(street[3], 500)
  _ = flood.does(nia, :trace, street[0], :traced)
  _ = flood.gets(eva, :review, street[0])
  _ = flood.gets(ned, :trace, street[1])
  flood
}

test "a saved project comes back as it was" {
  flood = busy_project()
  expect Dispatcher.restore(flood.save()) == flood
}

fn Dispatcher.saved(self) -> Saved {
  bytes.try_decode<Saved>(@save()) else panic("it was just saved")
}

fn restore_hex(lines: Str) -> Dispatcher {
  Dispatcher.restore(codec.from_hex(lines.replace("\n", "")) else panic("it's hex"))
}

const first_release_save = """
  87f1060e13822e2c2fc3534bbaf4e86483a03d8badf8b20a00008577120c4bba4ca255c9dfc00c4142010200010183a0
  3d8badf8b20a01008577120c4bba4ca255c9dfc042db4101000001830c3b895867f91c004827ad011418c8680184d861
  8a9199cbb3fcc05132181e6018630284d8618a9199cbb3fcc05132006018630384d8618a9199cbb3fcc0d59d00601863
  0484d8618a9199cbb3fcc0d59d00601863606283a03d8badf8b20a000084b416247c26a604fb04c093f4021c004827ad
  01a203a03d8badf8b20a00000a010004
  """

test "a save from the first release is still read" {
  var flood = project(street[..2])
  for x in 0..2 { _ = flood.does(nia, :trace, street[x], :traced) }
  _ = flood.does(eva, :review, street[0], :rejected)
  _ = flood.gets(ned, :trace, street[0])

  // That release didn't record who rejected a square, or recall the tracer's other work.
  var known = flood.saved()
  known.squares[checked_tile(street[0])].rejected_by = none
  known.squares[checked_tile(street[1])].stage = :finished
  expect restore_hex(first_release_save) == Dispatcher.restore(bytes.encode(known))
}

// Eva has rejected street[0], and the north-west quarter of street[1] has lost its imagery.
const save_without_rejecters_or_lost_ground = """
  87f1060e13822e2c2fc3534bbaf4e86483a03d8badf8b20a00008577120c4bba4ca255c9dfc0fc8b410100010183a03d
  8badf8b20a01008577120c4bba4ca255c9dfc0b97f400000e0830c3b895867f91c004827ad011418c8680184d8618a91
  99cbb3fcc05132181e6018630284d8618a9199cbb3fcc05132006018630384d8618a9199cbb3fcc0d59d006018630484
  d8618a9199cbb3fcc0d59d006018636060a203a03d8badf8b20a00000a010002
  """

test "anyone may repair a square that was rejected in an older save" {
  var flood = restore_hex(save_without_rejecters_or_lost_ground)
  expect flood.does(each(nia, eva), :trace, street[0], :traced) == :to_review
}

test "a square that's set aside in an older save lacks pictures everywhere" {
  var flood = restore_hex(save_without_rejecters_or_lost_ground)
  for quarter in quarters_of(street[1]) {
    expect flood.stages() == [:to_trace, :no_imagery]
    flood.regain_imagery(quarter)
  }

  expect flood.stages() == [:to_trace, :to_trace]
}

// This is approved_valley(), as the release before approvers saved it.
const save_without_approvers = """
  87f1060e13822e2c2fc3534bbaf4e86883a03d8badf8b2100808877712c7160c4bba4ca2550f91c9dfc042dbe0410100
  0081dca1600183a03d8badf8b2100a08877712c7160c4bba4ca2550f91c9dfc042dbe04101000081dca1600183a03d8b
  adf8b2100c08877712c7160c4bba4ca2550f91c9dfc042dbe04101000081dca1600183a03d8badf8b2100e08877712c7
  160c4bba4ca2550f91c9dfc0fc8be040000081dca160e0830c3b895867f91c004827ad011418c8680184d8618a9199cb
  b3fcc051320060184a0284d8618a9199cbb3fcc05132006018630384d8618a9199cbb3fcc0d59d006018630484d8618a
  9199cbb3fcc0d59d006018636060a403a03d8badf8b2100808100a08100c08100e0804
  """

test "an older save's finished squares have their tracers, and no approver" {
  var flood = restore_hex(save_without_approvers)
  expect flood.tracers() == [nia, nia, nia, none]
  expect flood.approvers() == [none, none, none, none]
  expect flood.progress() == Progress { total: 1073741824, finished: 805306368 }
  expect flood.recall_work(eva) == [] and flood.recall_work(nia) == [town, farm, mill]
}

// As the release that kept lost ground in a list saved it. street[0] lacks all but 12/1/1, and
// street[1] lost its quarters one by one, out of order.
const save_with_listed_ground = """
  87f1060e13822e2c2fc3534bbaf4e86483a03d8badf8b20a0000897712c7160c4bba4ca25505830f911dc3c9dfc0b97f
  e04000004081dca1a603a03d8badf8b20c00000c01000c00010b01000b00010b0101e0e083a03d8badf8b20a01008977
  12c7160c4bba4ca25505830f911dc3c9dfc0b97fe04000004081dca1a403a03d8badf8b20b03010b02000b02010b0300
  e0e0830c3b895867f91c004827ad011418c8680184d8618a9199cbb3fcc05132006018630284d8618a9199cbb3fcc051
  32006018630384d8618a9199cbb3fcc0d59d006018630484d8618a9199cbb3fcc0d59d006018636060a203a03d8badf8
  b20a00000a010000
  """

test "an older save lacks just the pictures that it listed" {
  var flood = project(street[..2])
  for x in 0..2 { flood.lose_imagery(street[x]) }
  flood.regain_imagery(address(12, 1, 1))
  expect restore_hex(save_with_listed_ground) == flood
}

test "a save that's cut short is refused" {
  saved = busy_project().save()
  for size in 0..saved.size { expect Dispatcher.restore(saved[..size]) fails :damaged_save }
}

type Damage =
  | bad_settings
  | hole
  | overlap
  | outside
  | shared_border
  | own_review
  | two_squares_held
  | finished_unapproved
  | finished_while_out
  | tracer_not_an_author
  | review_of_nobody
  | finished_by_nobody
  | repair_by_rejecter
  | rejected_but_not_owed_review
  | approved_but_unfinished
  | approved_by_author
  | review_by_barred
  | approved_by_barred
  | rejected_by_barred
  | lost_ground_not_set_aside
  | lost_ground_outside_square
  | left_crowded
  | lost_lease
  | lost_tracer
  | lost_holder
  | future_serial
  | last_possible_serial

test "a save that breaks a rule is refused" {
  var saved = busy_project().saved()
  tiles = street.map(square => checked_tile(square))
  match each(Damage.all) {
    :bad_settings => saved.settings.max_zoom = 31
    :hole => { saved.squares.swap_remove(tiles[3].quarters()[2]) }
    :overlap => saved.squares[tiles[3]] = Square {}
    :outside => saved.squares[tiles[4]] = Square {}
    :shared_border => {
      saved.squares[tiles[2]] = Square { stage: :tracing, authors: [eli] }
      saved.leases[tiles[2]] = Lease { ..saved.leases[tiles[1]], volunteer: eli }
    }
    :own_review => saved.leases[tiles[0]].volunteer = nia
    :two_squares_held => saved.leases[tiles[0]].volunteer = ned
    :finished_unapproved => saved.squares[tiles[2]] = Square {
      stage: :finished,
      is_owed_review: true,
    }
    :finished_while_out => saved.squares[tiles[1]].stage = :finished
    :tracer_not_an_author => saved.squares[tiles[0]].traced_by = eva
    :review_of_nobody => saved.squares[tiles[0]].traced_by = none
    :finished_by_nobody => saved.squares[tiles[2]].stage = :finished
    :repair_by_rejecter => {
      saved.squares[tiles[1]].rejected_by = ned
      saved.squares[tiles[1]].is_owed_review = true
    }
    :rejected_but_not_owed_review => saved.squares[tiles[2]].rejected_by = eva
    :approved_but_unfinished => saved.squares[tiles[2]].approved_by = eva
    :approved_by_author => saved.squares[tiles[2]] = Square {
      stage: :finished,
      authors: [eva],
      traced_by: eva,
      approved_by: eva,
    }
    :review_by_barred => saved.squares[tiles[0]].barred.push(eva)
    :approved_by_barred => saved.squares[tiles[2]] = Square {
      stage: :finished,
      authors: [nia],
      traced_by: nia,
      approved_by: eva,
      barred: [eva],
    }
    :rejected_by_barred => saved.squares[tiles[2]] = Square {
      is_owed_review: true,
      rejected_by: eva,
      barred: [eva],
    }
    :lost_ground_not_set_aside => saved.squares[tiles[2]].lost.add(tiles[2].quarters()[0])
    :lost_ground_outside_square => {
      saved.squares[tiles[2]].stage = :no_imagery
      saved.squares[tiles[2]].lost.add(tiles[4])
    }
    :left_crowded => saved.squares[tiles[2]].is_crowded = true
    :lost_lease => saved.leases.clear()
    :lost_tracer => { saved.volunteers.swap_remove(nia) }
    :lost_holder => { saved.volunteers.swap_remove(eva) }
    :future_serial => saved.last_serial -= 1
    :last_possible_serial => saved.last_serial = Int.max_value()
  }

  expect Dispatcher.restore(bytes.encode(saved)) fails :damaged_save
}
