// The order of work, as a server sees it.

fn grid(zoom: Int, width: Size, height: Size) -> List<Address> {
  List.filled_by(width * height, i => address(zoom, i % width, i / width))
}

fn row(from: Int, to: Int) -> List<Address> {
  List.filled_by(to - from + 1, i => address(16, from + i, 11))
}

// A new project with these priority areas, each given as its tile and its urgency.
fn prioritized(area: [Address], priorities: [(Address, Int)]) -> Dispatcher {
  var flood = project(area)
  flood.set_priorities(priorities.map(((tile, urgency)) => PriorityArea { tile, urgency }))
  flood
}

fn columns(flood: Dispatcher) -> List<Int> { flood.squares().map(view => view.tile.x) }

fn welcome(edit flood: Dispatcher, id: Int) -> Address {
  flood.set_volunteer(id, :newcomer)
  work = flood.next(id, Moment.epoch()) else panic("there should be work")
  work.ticket.tile
}

const quintillion = 1_000_000_000_000_000_000

fn two_towns(unit: Int) -> List<(Address, Int)> {
  [(address(18, 50, 50), 10 * unit), (address(18, 150, 50), 9 * unit)]
}

test "a square beside one town goes before one far from another, however large the towns" {
  towns = two_towns(each(1, 10_000, quintillion / 10))
  var flood = prioritized([address(18, 62, 50), address(18, 151, 50)], towns)
  expect welcome(edit flood, 1) == address(18, 151, 50)
}

test "two towns share the volunteers by the ratio of their urgencies" {
  set_time_limit(120s)
  var flood = prioritized(grid(18, 200, 100), two_towns(each(1, 10_000, quintillion / 10)))
  handed = List.filled_by(300, id => welcome(edit flood, id))
  expect handed.count(tile => tile.x < 100) == 163
}

test "the last digit of a huge urgency breaks a tie" {
  (urgency, order) = each((3 * quintillion, [12, 21]), (3 * quintillion - 1, [21, 12]))
  priorities = [(address(16, 10, 8), urgency), (address(16, 20, 8), quintillion)]
  expect columns(prioritized([address(16, 12, 8), address(16, 21, 8)], priorities)) == order
}

test "coverage grows from a hospital inside a flood zone, even after a restart" {
  flood = prioritized(grid(16, 64, 64), [(address(10, 0, 0), 1), (address(16, 5, 5), 100)])
  order = each(flood, Dispatcher.restore(flood.save())).squares().map(view => view.tile)
  expect order[..5].map(tile => (tile.x, tile.y)) == [(5, 5), (5, 4), (4, 5), (6, 5), (5, 6)]
}

test "an area is covered from both its middle and a more urgent place, before what's outside" {
  flood = prioritized(row(7, 16), [(address(13, 1, 1), 1), (address(16, 8, 11), 2)])
  expect columns(flood) == [8, 9, 11, 12, 10, 13, 14, 15, 7, 16]
}

test "a more urgent place that's far away leaves an area's order alone" {
  flood = prioritized(row(8, 15), [(address(13, 1, 1), 1), (address(16, 100, 11), 2)])
  expect columns(flood) == [11, 12, 10, 13, 9, 14, 8, 15]
}

test "of the areas that give a square its least value, the most urgent settles a tie" {
  area = [address(16, 10, 8), address(16, 20, 8)]
  priorities = [(address(16, 19, 8), 1), (address(16, 22, 8), 3), (address(16, 9, 8), 1)]
  expect columns(prioritized(area, priorities)) == [20, 10]
  expect columns(prioritized(area, priorities.reversed())) == [20, 10]
  expect columns(prioritized(area, [priorities[0], priorities[2]])) == [10, 20]
}
