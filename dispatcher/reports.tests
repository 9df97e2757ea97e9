// Reports, and the reviews and repairs that they lead to.

test "a report counts once, from the holder, and has to fit the task" {
  var flood = project(street[..1])
  ticket = flood.gets(eva, :trace, street[0])
  expect flood.report(ticket, each(:approved, :rejected), start) fails :wrong_outcome
  expect flood.report(Ticket { ..ticket, volunteer: eli }, :traced, start) fails :not_held
  expect flood.report(ticket, :traced, start) == :to_review
  expect flood.report(ticket, :traced, start) fails :not_held
  expect flood.does(eli, :review, street[0], :traced) fails :wrong_outcome
}

test "a mistake sends more of a newcomer's work for review, and the repair too" {
  var flood = project(street[..4])
  expect flood.does(nia, :trace, street[0], :traced) == :to_review
  expect flood.does(ned, :trace, street[1], :traced) == :to_review
  expect flood.does(eva, :review, street[0], :rejected) == :to_trace
  flood.set_volunteer(nia, :newcomer)
  expect [nia, ned, eva].map(id => flood.review_percent(id)) == [55, 25, 10]

  expect flood.does(ned, :trace, street[0], :traced) == :to_review
  expect flood.does(ned, :trace, street[2], :traced) == :finished
  expect flood.does(nia, :trace, street[3], :traced) == :to_review
}

test "approvals of older work use up a mistake's extra share, but the next square is reviewed" {
  older = [town, farm, mill, wood, address(16, 16, 8)]
  newer = address(16, 18, 8)
  var flood = project(older + [newer])
  for tile in older { _ = flood.does(nia, :trace, tile, :traced) }
  expect flood.stages() == [:to_review, :finished, :finished, :finished, :to_review, :to_trace]
  _ = flood.does(eva, :review, town, :rejected)
  expect flood.review_percent(nia) == 55

  for tile in [farm, mill, wood] {
    review = flood.picks(eva, :review, tile)
    _ = flood.report(review.ticket, :approved, start)
  }

  expect flood.review_percent(nia) == 25
  tracing = flood.picks(nia, :trace, newer)
  expect flood.report(tracing.ticket, :traced, start) == :to_review
}

test "whoever rejected a square isn't handed its repair, and so can review that" {
  var flood = rejected_town()
  expect flood.next(eva, start) is none
  expect flood.does(nia, :trace, town, :traced) == :to_review
  expect flood.does(eva, :review, town, :approved) == :finished
}

test "whoever rejected a square gets other work" {
  var flood = rejected_town([town, address(16, 10, 8)])
  _ = flood.gets(eva, :trace, address(16, 10, 8))
}

test "whoever rejected a square isn't handed its quarters, even after a restart" {
  var flood = rejected_town()
  expect flood.does(nia, :trace, town, :crowded) == :to_trace
  flood = Dispatcher.restore(flood.save())
  expect flood.next(eva, start) is none
  _ = flood.gets(eli, :trace, address(17, 16, 16))
}

test "a repair is closed just to the last reviewer who rejected it, until it's approved" {
  var flood = rejected_town()
  expect flood.does(nia, :trace, town, :traced) == :to_review
  expect flood.does(eli, :review, town, :rejected) == :to_trace
  expect flood.next(eli, start) is none
  expect flood.does(eva, :trace, town, :traced) == :to_review
  expect flood.does(eli, :review, town, :approved) == :finished

  flood.lose_imagery(town)
  flood.regain_imagery(town)
  _ = flood.gets(eli, :trace, town)
}

type Setback = skip | expiry | cloud | demotion | void_verdict

test "a repair stays closed to its rejecter, and open to others, whatever befalls it" {
  var flood = rejected_town()
  match each(Setback.all) {
    :skip => _ = flood.does(nia, :trace, town, :skipped)
    :expiry => _ = flood.gets(nia, :trace, town)
    :cloud => flood.lose_imagery(town)
    :demotion => flood.set_volunteer(eva, :newcomer)
    :void_verdict => {
      _ = flood.does(nia, :trace, town, :traced)
      ticket = flood.gets(eli, :review, town)
      flood.lose_imagery(town)
      _ = flood.report(ticket, each(:rejected, :approved), start)
    }
  }

  flood.regain_imagery(town)
  expect flood.next(eva, start + 2h) is none
  _ = flood.gets(each(nia, ned, eli), :trace, town, start + 2h)
}

test "an approved repair isn't held against the square later" {
  var flood = project(street[..1])
  expect flood.does(nia, :trace, street[0], :traced) == :to_review
  expect flood.does(eva, :review, street[0], :rejected) == :to_trace
  expect flood.does(ned, :trace, street[0], :traced) == :to_review
  expect flood.does(eva, :review, street[0], :approved) == :finished

  flood.lose_imagery(street[0])
  flood.regain_imagery(street[0])
  expect flood.does(ned, :trace, street[0], :traced) == :finished
}
