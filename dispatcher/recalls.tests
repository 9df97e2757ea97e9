// Recalls of a region, of a volunteer's work, and after a rejection.

test "recalling a region sends its finished squares for review, and lists the most urgent first" {
  var flood = approved_valley()
  flood.set_priorities([PriorityArea { tile: mill, urgency: 1 }])
  expect flood.recall_region(world) == [mill, farm, town]
  expect flood.progress() == Progress { total: 1073741824 }
  expect flood.recall_region(world) == []

  flood.set_priorities([])
  _ = flood.gets(eva, :review, town)
}

test "a region recalls all of a square that it's part of, and none that it only borders" {
  var flood = approved_valley()
  expect flood.recall_region(address(16, 9, 8)) == []
  expect flood.recall_region(address(18, 40, 32)) == [farm]
  expect flood.stages() == [:finished, :to_review, :finished, :to_trace]
  expect flood.review_percent(nia) == 25
  expect flood.does(nia, :trace, wood, :traced) == :finished
}

test "a rejection recalls the tracer's unapproved work, and they answer for its review" {
  var flood = valley()
  expect flood.does(eva, :review, town, :rejected) == :to_trace
  expect flood.stages() == [:to_trace, :to_review, :to_review, :to_trace]
  expect flood.progress().finished == 0 and flood.review_percent(nia) == 55

  expect flood.does(eva, :review, farm, :approved) == :finished
  expect flood.approvers() == [none, eva, none, none] and flood.review_percent(nia) == 45
}

test "a rejection recalls an experienced tracer's work too" {
  var flood = valley()
  flood.set_volunteer(nia, :experienced)
  _ = flood.does(eva, :review, town, :rejected)
  expect flood.stages() == [:to_trace, :to_review, :to_review, :to_trace]
}

test "a void rejection recalls nothing" {
  var flood = valley()
  ticket = flood.gets(eva, :review, town)
  flood.lose_imagery(town)
  _ = flood.report(ticket, :rejected, start)
  expect flood.stages() == [:no_imagery, :finished, :finished, :to_trace]
}

test "a rejection spares a square that someone else has traced since" {
  var flood = valley()
  for tile in [farm, mill] {
    flood.lose_imagery(tile)
    flood.regain_imagery(tile)
  }

  ticket = flood.gets(eva, :review, town)
  expect flood.does(eli, :trace, farm, :traced) == :to_review
  expect flood.does(eli, :trace, mill, :traced) == :finished
  _ = flood.report(ticket, :rejected, start)
  expect flood.stages()[2] == :finished and flood.tracers() == [nia, eli, eli, none]
}

test "rejecting a recalled square recalls more, but nothing that's approved" {
  var flood = approved_valley()
  expect flood.recall_region(address(18, 40, 32)) == [farm]
  _ = flood.does(eva, :review, farm, :rejected)
  expect flood.stages() == [:finished, :to_trace, :to_review, :to_trace]
  expect flood.approvers() == [eva, none, none, none]
}

test "a recall leaves assignments alone" {
  var flood = valley()
  review = flood.gets(eva, :review, town)
  tracing = flood.gets(nia, :trace, wood)
  expect flood.recall_region(world) == [farm, mill]
  expect flood.report(review, :approved, start) == :finished
  expect flood.report(tracing, :traced, start) == :finished
}

test "a recall that's refused changes nothing" {
  var flood = valley()
  expect flood.recall_region(address(31, 0, 0)) fails :invalid_tile
  expect flood.recall_work(9) fails :unknown_volunteer
  expect flood == valley()
}

test "recalling a volunteer's work spares what someone else approved" {
  var flood = approved_valley()
  expect flood.recall_work(eli) == []
  expect flood.recall_work(nia) == [farm, mill]
  expect flood.approvers() == [eva, none, none, none] and flood.review_percent(nia) == 25
}

test "a review that someone holds while their work is recalled still counts" {
  var flood = project([town, farm])
  _ = flood.does(nia, :trace, town, :traced)
  _ = flood.does(ned, :trace, farm, :traced)
  _ = flood.does(eva, :review, town, :approved)
  ticket = flood.gets(eva, :review, farm)
  expect flood.recall_work(eva) == [town]

  expect flood.report(ticket, :approved, start) == :finished
  expect flood.next(eva, start) is none
  expect flood.recall_work(eva) == [farm]
}

test "whoever's approval was recalled may trace its quarters, but not review them" {
  var flood = approved_valley()
  expect flood.recall_work(eva) == [town]
  flood = Dispatcher.restore(flood.save())
  _ = flood.does(eva, :trace, wood, :traced)
  _ = flood.does(eli, :review, town, :rejected)
  _ = flood.does(nia, :trace, town, :crowded)
  _ = flood.does(nia, :trace, address(17, 16, 16), :traced)
  _ = flood.gets(eva, :trace, address(17, 17, 16))
  _ = flood.gets(eli, :review, address(17, 16, 16))
}

test "a bar outlasts another's approval, lost imagery and a change of experience" {
  var flood = approved_valley()
  _ = flood.recall_work(eva)
  _ = flood.does(eli, :review, town, :approved)
  flood.lose_imagery(town)
  flood.regain_imagery(town)
  for experience in Experience.all { flood.set_volunteer(eva, experience) }
  expect flood.does(ned, :trace, town, :traced) == :to_review

  _ = flood.recall_region(farm)
  _ = flood.gets(eva, :review, farm)
}

test "a square waits if every reviewer is barred from it" {
  var flood = project([town])
  _ = flood.does(nia, :trace, town, :traced)
  for id in [eva, eli] {
    _ = flood.does(id, :review, town, :approved)
    expect flood.recall_work(id) == [town]
  }

  for id in [nia, ned, eva, eli] { expect flood.next(id, start) is none }
  flood.set_volunteer(ned, :experienced)
  _ = flood.gets(ned, :review, town)
}

test "a recall of someone's work doesn't bar them where their approval had gone already" {
  var flood = approved_valley()
  expect flood.recall_region(town) == [town]
  expect flood.recall_work(eva) == []
  _ = flood.gets(eva, :review, town)
}

test "a crowded square is recalled whole, and its quarters are still owed their reviews" {
  var flood = valley()
  expect flood.set_features(farm, 201) == []
  expect flood.recall_work(nia) == [farm, mill]
  expect flood.stages() == [:to_review, :to_review, :to_review, :to_trace]

  flood.lose_imagery(farm)
  flood.regain_imagery(farm)
  quarters = flood.squares().filter(view => view.tile.zoom == 17)
  expect quarters.map(view => view.tile) == quarters_of(farm)
  expect quarters.all(view => view.stage is :to_trace and view.tracer == nia)
  expect flood.does(nia, :trace, address(17, 20, 16), :traced) == :to_review
}
