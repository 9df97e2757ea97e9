// When crowded squares are split, and what their quarters inherit.

test "a count over the limit splits a waiting square" {
  var flood = project(street[..1])
  expect flood.set_features(street[0], 200) == []
  expect flood.set_features(street[0], each(201, u64.max_value())) == quarters_of(street[0])
  expect flood.set_features(street[0], 201) fails :unknown_square
}

test "a tracer can call a square crowded, and its most urgent quarter goes first" {
  var flood = project(street[..1])
  flood.set_priorities([PriorityArea { tile: address(10, 1, 1), urgency: 1 }])
  expect flood.does(nia, :trace, street[0], :crowded) == :to_trace
  _ = flood.gets(nia, :trace, quarters_of(street[0])[3])
  _ = flood.gets(ned, :trace, quarters_of(street[0])[0])
  expect flood.next(eva, start) is none
}

test "a crowded square isn't split under its tracer, but when it comes back" {
  var flood = project(street[..1])
  ticket = flood.gets(nia, :trace, street[0])
  expect flood.set_features(street[0], 500) == []
  if each(true, false) {
    _ = flood.report(ticket, :skipped, start)
  } else {
    flood.expire(start + 2h)
  }

  _ = flood.gets(ned, :trace, quarters_of(street[0])[0])
}

test "a lower count takes back a square's crowding" {
  var flood = project(street[..1])
  ticket = flood.gets(nia, :trace, street[0])
  for count in [500, 200] { expect flood.set_features(street[0], u64(count)) == [] }
  expect flood.report(ticket, :skipped, start) == :to_trace
  _ = flood.gets(ned, :trace, street[0])
}

test "every quarter of a rejected square is reviewed" {
  var flood = project(street[..1])
  expect flood.does(nia, :trace, street[0], :traced) == :to_review
  expect flood.set_features(street[0], 500) == []
  expect flood.does(eva, :review, street[0], :rejected) == :to_trace
  for quarter in quarters_of(street[0]) {
    expect flood.does(ned, :trace, quarter, :traced) == :to_review
  }
}

test "the smallest squares are traced whole" {
  var flood = project(street[..1], Settings { max_zoom: 10 })
  expect flood.set_features(street[0], 500) == []
  expect flood.does(nia, :trace, street[0], :crowded) fails :too_small_to_split
  expect flood.does(nia, :trace, street[0], :traced) == :to_review
}
