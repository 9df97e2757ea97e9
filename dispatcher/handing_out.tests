// Which square a volunteer is handed, when they ask for the next one or choose their own.

// Nothing is traced yet, and the town is urgent, so the wood would be handed out last.
fn untouched_valley() -> Dispatcher {
  var flood = project([town, farm, mill, wood])
  flood.set_priorities([PriorityArea { tile: town, urgency: 1 }])
  flood
}

test "tracers spread out from the urgent place, a square apart" {
  var flood = project(street[..5])
  flood.set_priorities([PriorityArea { tile: street[2], urgency: 1 }])
  for (id, x) in [(nia, 2), (ned, 0), (eva, 4)] { _ = flood.gets(id, :trace, street[x]) }
  expect flood.next(eli, start) is none
}

test "asking again returns the same assignment" {
  var flood = project(street[..5])
  first = flood.next(nia, start)
  flood.set_priorities([PriorityArea { tile: street[4], urgency: 1 }])
  expect flood.next(nia, start + 1h) == first
}

test "a review goes to an experienced volunteer who didn't trace the square" {
  var flood = project(street[..1])
  expect flood.does(eva, :trace, street[0], :traced) == :to_review
  expect flood.next(eva, start) is none
  expect flood.next(nia, start) is none
  expect flood.does(eli, :review, street[0], :approved) == :finished
}

test "a skipped square comes back to the same person only as a last resort" {
  var flood = project(street[..2])
  expect flood.does(nia, :trace, street[0], :skipped) == :to_trace
  expect flood.does(nia, :trace, street[1], :traced) == :to_review
  expect flood.does(nia, :trace, street[0], :traced) == :finished
  expect flood.does(eva, :review, street[1], :skipped) == :to_review
}

test "someone who has skipped everything gets the most urgent square again" {
  var flood = project(street[..3])
  flood.set_priorities([PriorityArea { tile: street[1], urgency: 1 }])
  for x in [1, 0, 2, 1] { _ = flood.does(nia, :trace, street[x], :skipped) }
}

test "the quarters of a skipped square don't count as skipped" {
  var flood = project([town, farm])
  _ = flood.does(nia, :trace, town, :skipped)
  _ = flood.set_features(town, 201)
  _ = flood.gets(nia, :trace, address(17, 16, 16))
}

test "a volunteer may choose the least urgent square, and others still get the most urgent" {
  var flood = untouched_valley()
  work = flood.picks(nia, :trace, wood)
  _ = flood.gets(ned, :trace, town)
  expect flood.next(nia, start) == work
}

test "a chosen square is traced or reviewed, whichever it's waiting for" {
  var flood = untouched_valley()
  tracing = flood.picks(nia, :trace, wood)
  expect flood.report(tracing.ticket, :traced, start) == :to_review
  expect flood.choose(ned, wood, start) is none

  review = flood.picks(eva, :review, wood)
  expect flood.report(review.ticket, :approved, start) == :finished
  expect flood.squares()[3]
    == SquareView { tile: wood, stage: :finished, assignment: none, tracer: nia, approver: eva }
  expect flood.choose(ned, wood, start) is none
}

test "choosing again gives no more time, and no second square" {
  var flood = untouched_valley()
  work = flood.picks(nia, :trace, wood)
  expect flood.choose(nia, wood, start + 1h) == work
  expect flood.choose(nia, farm, start + 1h) is none
  expect flood.stages() == [:to_trace, :to_trace, :to_trace, :tracing]
  expect flood.squares()[3].assignment == work
}

test "someone else's square can be chosen only once their time is up, even after a restart" {
  var flood = untouched_valley()
  work = flood.picks(nia, :trace, wood)
  flood = Dispatcher.restore(flood.save())
  expect flood.choose(ned, wood, start + 2h - each(1m, 1us)) is none
  _ = flood.picks(ned, :trace, wood, start + 2h)
  expect flood.report(work.ticket, :traced, start + 2h) fails :not_held
}

test "a skipped square can be chosen, with a new ticket, and still counts as skipped" {
  var flood = untouched_valley()
  first = flood.gets(nia, :trace, town)
  _ = flood.report(first, :skipped, start)
  expect flood.picks(nia, :trace, town).ticket != first
  expect flood.report(first, :traced, start) fails :not_held
  _ = flood.gets(nia, :trace, farm, start + 2h)
}

test "choosing a square that's set aside doesn't queue for it" {
  var flood = untouched_valley()
  flood.lose_imagery(wood)
  expect flood.choose(nia, wood, start) is none
  flood.regain_imagery(wood)
  _ = flood.gets(nia, :trace, town)
  _ = flood.picks(ned, :trace, wood)
}

test "a choice that's refused takes nothing back" {
  var flood = untouched_valley()
  _ = flood.set_features(wood, 201)
  quarter = address(17, 29, 17)
  _ = flood.picks(nia, :trace, quarter)

  later = start + 2h
  for tile in [wood, address(17, 16, 16), address(16, 20, 8)] {
    expect flood.choose(ned, tile, later) fails :unknown_square
  }

  expect flood.choose(ned, address(31, 0, 0), later) fails :invalid_tile
  expect flood.choose(9, address(31, 0, 0), later) fails :unknown_volunteer
  expect flood.squares().any(view => view.tile == quarter and view.stage is :tracing)

  _ = flood.picks(ned, :trace, farm, later)
  expect flood.squares().any(view => view.tile == quarter and view.stage is :to_trace)
}

test "a chosen square that's split as it's taken back gives no assignment, and no error" {
  var flood = project([town])
  _ = flood.picks(nia, :trace, town)
  expect flood.set_features(town, 201) == []
  expect flood.choose(each(nia, ned), town, start + 2h) is none
  expect flood.stages() == [:to_trace, :to_trace, :to_trace, :to_trace]
  expect flood.choose(ned, town, start + 2h) fails :unknown_square
}

test "a chosen square can be renewed, and its holder may choose afresh once it runs out" {
  var flood = untouched_valley()
  work = flood.picks(nia, :trace, wood)
  expect flood.renew(work.ticket, start + 1h) == start + 3h
  expect flood.choose(ned, wood, start + 2h) is none
  _ = flood.picks(nia, :trace, each(wood, farm), start + 3h)
  expect flood.report(work.ticket, :traced, start + 3h) fails :not_held
}

test "a square can't be chosen beside one that's being traced, even in a void assignment" {
  var flood = project(street[..2])
  work = flood.picks(nia, :trace, street[0])
  expect flood.choose(ned, street[1], start) is none

  flood.lose_imagery(street[0])
  flood.regain_imagery(street[0])
  expect flood.choose(nia, street[0], start) == Assignment { ..work, is_void: true }
  expect flood.choose(ned, street[each(0, 1)], start) is none
  _ = flood.picks(ned, :trace, street[1], start + 2h)
}

test "tracing holds back a square across the 180th meridian, but not at a corner or the other pole" {
  (first, across) = (address(16, 65535, 0), address(17, 0, 1))
  (at_corner, at_other_pole) = (address(17, 0, 2), address(16, 65535, 65535))
  var flood = project([first, across, at_corner, at_other_pole])
  _ = flood.picks(nia, :trace, first)
  expect flood.choose(ned, across, start) is none
  _ = flood.picks(ned, :trace, at_corner)
  _ = flood.picks(eva, :trace, at_other_pole)
}

test "nobody can choose to review their own work" {
  var flood = valley()
  flood.set_volunteer(nia, :experienced)
  expect flood.choose(nia, town, start) is none
}

test "whoever rejected a square can't choose its repair" {
  var flood = rejected_town()
  expect flood.choose(eva, town, start) is none
  _ = flood.picks(eli, :trace, town)
}

test "whoever's approval was recalled can't choose that review" {
  var flood = approved_valley()
  expect flood.recall_work(eva) == [town]
  expect flood.choose(eva, town, start) is none
  _ = flood.picks(eli, :review, town)
}

test "someone who's made a newcomer gets back the review that they hold by choosing it" {
  var flood = valley()
  work = flood.picks(eva, :review, town)
  flood.set_volunteer(eva, :newcomer)
  expect flood.choose(eva, town, start) == work
}
