// How long an assignment lasts.

test "a square is taken back when its time is up, and its ticket is no good afterward" {
  var flood = project(street[..1])
  ticket = flood.gets(nia, :trace, street[0])
  expect flood.next(ned, start + 2h - 1us) is none
  expect flood.report(ticket, :traced, start + 2h) fails :not_held

  _ = flood.gets(each(nia, ned), :trace, street[0], start + 2h)
  expect flood.report(ticket, :traced, start + 2h) fails :not_held
  expect flood.renew(ticket, start + 2h) fails :not_held
}

test "renewing extends a lease, and never shortens it" {
  var flood = project(street[..1])
  ticket = flood.gets(nia, :trace, street[0])
  expect flood.renew(ticket, start + 1h) == start + 3h
  expect flood.renew(ticket, start - 9h) == start + 3h
  expect flood.next(ned, start + 2h) is none
}

test "someone who's made a newcomer may renew the review that they hold, and their verdict counts" {
  var flood = project([town])
  _ = flood.does(nia, :trace, town, :traced)
  ticket = flood.gets(eva, :review, town)
  flood.set_volunteer(eva, :newcomer)
  expect flood.renew(ticket, start + 1h) == start + 3h
  expect flood.report(ticket, :approved, start + 150m) == :finished
  expect flood.tracers() == [nia] and flood.approvers() == [eva]
}
