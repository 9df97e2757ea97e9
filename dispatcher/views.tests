// What the list of squares and the progress show.

test "the whole world's area is counted, and a split leaves it alone" {
  var flood = Dispatcher([world], Settings {})
  expect flood.progress().total == 1 << 60
  expect flood.set_features(world, 999).size == 4
  expect flood.progress().total == 1 << 60
}

test "the list gives each square's tracer and approver, even after a restart" {
  var flood = approved_valley()
  if each(true, false) { flood = Dispatcher.restore(flood.save()) }
  expect flood.tracers() == [nia, nia, nia, none]
  expect flood.approvers() == [eva, none, none, none]
  expect flood.progress()
    == Progress { total: 1073741824, finished: 805306368, approved: 268435456 }
}

test "lost imagery ends an approval, and the tracer lasts until a report that isn't void" {
  var flood = approved_valley()
  flood.lose_imagery(town)
  expect flood.tracers()[0] == nia and flood.approvers()[0] is none
  expect flood.progress().approved == 0

  flood.regain_imagery(town)
  ticket = flood.gets(ned, :trace, town)
  flood.lose_imagery(town)
  flood.regain_imagery(town)
  _ = flood.report(ticket, :traced, start)
  expect flood.tracers()[0] == nia

  _ = flood.does(ned, :trace, town, :traced)
  expect flood.tracers()[0] == ned
}
