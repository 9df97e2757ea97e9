// Losing and regaining pictures, and the assignments that are made void.

test "a square that a volunteer can't see waits for new imagery" {
  var flood = project(street[..1])
  task = each(Task.all)
  if task is :review { _ = flood.does(nia, :trace, street[0], :traced) }
  expect flood.does(eva, task, street[0], :no_imagery) == :no_imagery
  expect flood.next(eli, start) is none
  expect flood.review_percent(nia) == 25

  flood.regain_imagery(street[0])
  _ = flood.gets(eli, :trace, street[0])
}

test "a cloud over part of a finished square unfinishes it, until all of it is clear" {
  var flood = project(street[..2])
  _ = flood.does(nia, :trace, street[0], :traced)
  _ = flood.does(nia, :trace, street[1], :traced)
  expect flood.progress() == Progress { total: 2 << 40, finished: 1 << 40 }

  flood.lose_imagery(quarters_of(street[1])[0])
  flood.regain_imagery(quarters_of(street[1])[1])
  expect flood.progress() == Progress { total: 2 << 40, no_imagery: 1 << 40 }

  flood.regain_imagery(world)
  expect flood.stages() == [:to_review, :to_trace]
}

test "a square comes back when just the ground that was lost is regained" {
  var flood = project([town])
  flood.lose_imagery(address(18, 32, 32))
  flood.regain_imagery(address(18, 33, 32))
  expect flood.stages() == [:no_imagery]
  flood.regain_imagery(address(18, 32, 32))
  expect flood.stages() == [:to_trace]
}

test "a square that a volunteer can't see comes back a quarter at a time, across a restart" {
  var flood = project([town])
  expect flood.does(nia, :trace, town, :no_imagery) == :no_imagery
  for (x, y) in [(16, 16), (17, 16), (16, 17)] { flood.regain_imagery(address(17, x, y)) }
  expect flood.stages() == [:no_imagery] and flood.progress().no_imagery == 268435456

  flood = Dispatcher.restore(flood.save())
  flood.regain_imagery(address(17, 17, 17))
  expect flood.stages() == [:to_trace] and flood.progress().no_imagery == 0
}

test "ground that's lost again has to be regained again" {
  var flood = project([town])
  flood.lose_imagery(address(17, 16, 16))
  flood.lose_imagery(address(17, 17, 17))
  flood.regain_imagery(address(17, 16, 16))
  flood.lose_imagery(address(18, 32, 32))
  flood.regain_imagery(address(17, 17, 17))
  expect flood.stages() == [:no_imagery]
  flood.regain_imagery(address(17, 16, 16))
  expect flood.stages() == [:to_trace]
}

test "pictures of ground that isn't lost count for nothing later" {
  var flood = project([town])
  flood.lose_imagery(address(17, 16, 16))
  flood.regain_imagery(address(17, 17, 17))
  flood.lose_imagery(address(17, 17, 17))
  flood.regain_imagery(address(17, 16, 16))
  expect flood.stages() == [:no_imagery]
}

test "a void assignment's report of bad imagery adds nothing to what's lost" {
  var flood = project([town])
  ticket = flood.gets(nia, :trace, town)
  flood.lose_imagery(address(18, 32, 32))
  expect flood.report(ticket, :no_imagery, start) == :no_imagery
  flood.regain_imagery(address(18, 32, 32))
  expect flood.stages() == [:to_trace]
}

test "a void assignment can't be counted as skipped or crowded" {
  var flood = project([town, farm])
  ticket = flood.gets(nia, :trace, town)
  flood.lose_imagery(town)
  flood.regain_imagery(town)
  expect flood.report(ticket, each(:skipped, :crowded), start) == :to_trace
  expect flood.next(nia, start) is some(work) and work.ticket.tile == town and not work.is_void
  expect flood.squares().size == 2
}

test "a report of bad imagery is undone only by pictures that come after it" {
  var flood = project([town])
  ticket = flood.gets(nia, :trace, town)
  flood.regain_imagery(town)
  expect flood.report(ticket, :no_imagery, start) == :no_imagery
  expect flood.recall_work(nia) == []
  expect flood.stages() == [:no_imagery]

  flood.regain_imagery(town)
  expect flood.stages() == [:to_trace]
}

test "a crowded square whose corner comes back is split once its void assignment ends" {
  var flood = project([town])
  ticket = flood.gets(nia, :trace, town)
  expect flood.set_features(town, 201) == []
  flood.lose_imagery(address(18, 32, 32))
  flood.regain_imagery(address(18, 32, 32))
  expect flood.squares().map(view => (view.tile, view.assignment?.is_void)) == [(town, true)]

  expect flood.report(ticket, :traced, start) == :to_trace
  expect flood.squares().map(view => (view.tile, view.stage))
    == quarters_of(town).map(quarter => (quarter, Stage.to_trace))
}

test "new pictures leave alone the squares that had good ones" {
  var flood = project(street[..6])
  for x in 0..2 { _ = flood.does(nia, :trace, street[x], :traced) }
  _ = flood.does(ned, :trace, street[2], :traced)
  _ = flood.gets(eva, :review, street[0])
  _ = flood.gets(ned, :trace, street[3])
  flood.lose_imagery(street[5])

  flood.regain_imagery(world)
  expect flood.stages() == [:reviewing, :finished, :to_review, :tracing, :to_trace, :to_trace]
}

type Cloud = while_waiting | under_review | seen_by_reviewer

test "a square that was picked for review still needs one after a cloud has passed" {
  var flood = project(street[..1])
  expect flood.does(nia, :trace, street[0], :traced) == :to_review
  match each(Cloud.all) {
    :while_waiting => flood.lose_imagery(street[0])
    :under_review => {
      _ = flood.gets(eva, :review, street[0])
      flood.lose_imagery(street[0])
    }
    :seen_by_reviewer => _ = flood.does(eva, :review, street[0], :no_imagery)
  }

  flood.regain_imagery(street[0])
  ticket = flood.gets(nia, :trace, street[0], start + 2h)
  expect flood.report(ticket, :traced, start + 2h) == :to_review
}

test "a crowded square is split when its imagery comes back" {
  var flood = project(street[..1])
  flood.lose_imagery(street[0])
  expect flood.set_features(street[0], 500) == []
  flood.regain_imagery(street[0])
  expect flood.squares().map(view => view.tile) == quarters_of(street[0])
}

test "work that was out when its imagery was lost finishes nothing" {
  var flood = project(street[..1])
  (task, outcome) = each((Task.trace, Outcome.traced), (Task.review, Outcome.approved))
  if task is :review { _ = flood.does(nia, :trace, street[0], :traced) }
  ticket = flood.gets(eva, task, street[0])
  flood.lose_imagery(street[0])

  is_back = each(true, false)
  if is_back { flood.regain_imagery(street[0]) }
  expect flood.next(eli, start) is none
  expect flood.next(eva, start)?.is_void == true
  expect flood.renew(ticket, start) fails :imagery_lost
  expect flood.report(ticket, outcome, start) == if is_back { :to_trace } else { :no_imagery }
}
