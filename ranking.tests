import big { Integer }
import random
import ./helpers { at }

// A row of squares that each border the next.
fn street(size: Size) -> List<Tile> { List.filled_by(size, x => at(10, x, 0)) }

fn columns(tiles: [Tile], areas: [PriorityArea]) -> List<Int> {
  Ranking(tiles, areas).list().map(tile => tile.x)
}

fn area(tile: Tile, urgency: Urgency = 1) -> PriorityArea { PriorityArea { tile, urgency } }

test "with no urgent place, squares go in reading order" {
  expect Ranking([at(3, 0, 1), at(3, 5, 0), at(3, 2, 0)], []).list()
    == [at(3, 2, 0), at(3, 5, 0), at(3, 0, 1)]
}

test "coverage grows outward from an urgent place" {
  expect columns(street(6), [area(at(10, 3, 0))]) == [3, 2, 4, 1, 5, 0]
}

test "it grows twice as fast from a place that's twice as urgent" {
  // Columns 1 and 2 count as 0.5 and 1.5 squares away, and 6 to 3 as 0.25, 0.75, 1.25 and 1.75.
  expect columns(street(8), [area(at(10, 0, 0)), area(at(10, 7, 0), 2)]) == [7, 0, 6, 1, 5, 4, 2, 3]
}

test "a large place is covered from its middle, before anything outside it" {
  expect columns(street(9), [area(at(8, 1, 0))]) == [5, 6, 4, 7, 3, 8, 2, 1, 0]
}

test "a square that holds a tiny place comes before the surroundings of the most urgent one" {
  areas = [area(at(30, 4 << 20, 0)), area(at(10, 0, 0), Int.max_value())]
  expect columns(street(5), areas)[..2] == [0, 4]
}

test "distance is measured across the 180th meridian" {
  expect columns([at(10, 2, 0), at(10, 1023, 0)], [area(at(10, 0, 0))]) == [1023, 2]
}

test "quarters go where a fresh ranking would put them" (
  areas: List<PriorityArea>,
  picks: List<u8>,
) {
  var ranking = Ranking(at(0, 0, 0).quarters(), areas)
  for pick in picks {
    tile = ranking.list()[pick % ranking.list().size]
    if tile.zoom < deepest_zoom { ranking.split(tile) }
  }

  expect ranking.list() == Ranking(ranking.list().reversed(), areas).list()
}

// A plain version of the order, by measuring to every point of a map that's 16 half cells wide.
// The map is the north-west tile of some zoom, so at zoom 0 it's the world.
type Model { zoom: Int, areas: List<PriorityArea> = [] }
type Point = (Int, Int)

fn Model.corner_and_side(self, tile: Tile) -> (Point, Int) {
  side = 16 >> (tile.zoom - @zoom)
  ((tile.x * side, tile.y * side), side)
}

fn Model.middle(self, tile: Tile) -> Point {
  ((x, y), side) = @corner_and_side(tile)
  (x + side / 2, y + side / 2)
}

fn Model.points(self, tile: Tile) -> List<Point> {
  ((x, y), side) = @corner_and_side(tile)
  List.filled_by((side + 1) * (side + 1), i => (x + i % (side + 1), y + i / (side + 1)))
}

fn Model.squared_distance(self, a: Point, b: Point) -> Int {
  world = 16 << @zoom
  across = min((a.0 - b.0).floor_mod(world), (b.0 - a.0).floor_mod(world))
  across.pow(2) + (a.1 - b.1).pow(2)
}

// The numerator over the product of all the urgencies, squared, as digits that sort like it.
fn Model.divided(self, squared_distance: Int, urgency: Int) -> Text {
  var numerator = Integer.from_int(squared_distance)
  for other in Set.of(@areas.map(area => area.urgency)) {
    if other != urgency { numerator = numerator.mul_int(other).mul_int(other) }
  }

  numerator.decimal().pad_start(200, '0')
}

// The value that an area gives a square of this urgency, if any, and what settles a tie.
fn Model.value(self, tile: Tile, urgency: Int, area: PriorityArea) -> (Text, Int, Int)? {
  to_middle = @squared_distance(@middle(tile), @middle(area.tile))
  distance = if area.urgency > urgency {
    try @points(area.tile).map(point => @squared_distance(@middle(tile), point)).min()
  } else if area.urgency == urgency and tile.overlaps(area.tile) {
    to_middle
  } else {
    return none
  }

  (@divided(distance, area.urgency), -area.urgency, to_middle)
}

fn Model.order(self, tiles: [Tile]) -> List<Tile> {
  keys = tiles.map(tile => {
    ((west, north), _) = @corner_and_side(tile)
    overlapped = @areas.filter(area => tile.overlaps(area.tile))
    urgency = overlapped.map(area => Int(area.urgency)).max() else 0
    least = @areas.filter_map(area => @value(tile, urgency, area)).min() else ("", 0, 0)
    (-urgency, least, north, west, tile)
  })

  keys.sorted().map(key => key.4)
}

// Urgencies are multiples of one unit, or next to those, so that squares tie or very nearly do.
test "squares and urgencies of every size are ranked as the plain version ranks them" (seed: u64) {
  var rng = random.new(seed)
  var model = Model { zoom: [0, rng.below(28), 27][rng.below(3)] }
  largest = Int.max_value() / 3
  unit = [1, 1 + rng.below(largest >> rng.below(61)), largest][rng.below(3)]
  for _ in 0..rng.below(5) {
    depth = rng.below(4)
    tile = at(model.zoom + depth, rng.below(1 << depth), rng.below(1 << depth))
    model.areas.push(area(tile, unit * (1 + rng.below(3)) + rng.below(2)))
  }

  var ranking = Ranking([at(model.zoom, 0, 0)], model.areas)
  for _ in 0..20 {
    tile = ranking.list()[rng.below(ranking.list().size)]
    if tile.zoom < model.zoom + 3 { ranking.split(tile) }
  }

  expect ranking.list() == model.order(ranking.list().reversed())
}
