import random
import ./helpers { at, street }

fn columns(tiles: [Tile], places: [Place]) -> List<Int> {
  Ranking(tiles, places).list().map(tile => tile.x)
}

fn place(tile: Tile, urgency: Urgency = 1) -> Place { Place { tile, urgency } }

test "with no urgent place, squares go in reading order" {
  expect Ranking([at(3, 0, 1), at(3, 5, 0), at(3, 2, 0)], []).list()
    == [at(3, 2, 0), at(3, 5, 0), at(3, 0, 1)]
}

test "coverage grows outward from an urgent place" {
  expect columns(street(6), [place(at(10, 3, 0))]) == [3, 2, 4, 1, 5, 0]
}

test "it grows twice as fast from a place that's twice as urgent" {
  // Columns 1 and 2 count as 0.5 and 1.5 squares away, and 6 to 3 as 0.25, 0.75, 1.25 and 1.75.
  expect columns(street(8), [place(at(10, 0, 0)), place(at(10, 7, 0), 2)])
    == [7, 0, 6, 1, 5, 4, 2, 3]
}

test "a large place is covered from its middle, before anything outside it" {
  expect columns(street(9), [place(at(8, 1, 0))]) == [5, 6, 4, 7, 3, 8, 2, 1, 0]
}

test "a square that holds a tiny place comes before the surroundings of the most urgent one" {
  places = [place(at(30, 4 << 20, 0)), place(at(10, 0, 0), Int.max_value())]
  expect columns(street(5), places)[..2] == [0, 4]
}

test "distance is measured across the 180th meridian" {
  expect columns([at(10, 2, 0), at(10, 1023, 0)], [place(at(10, 0, 0))]) == [1023, 2]
}

test "quarters go where a fresh ranking would put them" (places: List<Place>, picks: List<u8>) {
  var ranking = Ranking(at(0, 0, 0).quarters(), places)
  for pick in picks {
    tile = ranking.list()[pick % ranking.list().size]
    if tile.zoom < deepest_zoom { ranking.split(tile) }
  }

  expect ranking.list() == Ranking(ranking.list().reversed(), places).list()
}

// A plain version of the order, by measuring to every point of a map that's 16 half cells wide.
type Point = (Int, Int)

fn corner_and_side(tile: Tile) -> (Point, Int) {
  side = 16 >> tile.zoom
  ((tile.x * side, tile.y * side), side)
}

fn middle(tile: Tile) -> Point {
  ((x, y), side) = corner_and_side(tile)
  (x + side / 2, y + side / 2)
}

fn points(tile: Tile) -> List<Point> {
  ((x, y), side) = corner_and_side(tile)
  List.filled_by((side + 1) * (side + 1), i => (x + i % (side + 1), y + i / (side + 1)))
}

fn squared_distance(a: Point, b: Point) -> Int {
  across = min((a.0 - b.0).floor_mod(16), (b.0 - a.0).floor_mod(16))
  across.pow(2) + (a.1 - b.1).pow(2)
}

// Urgencies are 1 to 3 here, so 36 divides by the square of each.
fn plain_rank(tile: Tile, place: Place) -> (Int, Int, Int) {
  nearest = points(place.tile).map(point => squared_distance(middle(tile), point)).min()
  distance = if tile.overlaps(place.tile) { 0 } else { nearest else panic("a tile has points") }
  (
    distance * 36 / place.urgency.pow(2),
    -place.urgency,
    squared_distance(middle(tile), middle(place.tile)),
  )
}

fn plain_order(tiles: [Tile], places: [Place]) -> List<Tile> {
  tiles.sorted_by(tile => {
    ((west, north), _) = corner_and_side(tile)
    (places.map(place => plain_rank(tile, place)).min() else (0, 0, 0), north, west)
  })
}

test "squares and places of mixed sizes are ranked as the plain version ranks them" (seed: u64) {
  var rng = random.new(seed), places = List<Place>()
  for _ in 0..rng.below(4) {
    zoom = rng.below(4)
    places.push(place(at(zoom, rng.below(1 << zoom), rng.below(1 << zoom)), 1 + rng.below(3)))
  }

  var ranking = Ranking([at(0, 0, 0)], places)
  for _ in 0..20 {
    tile = ranking.list()[rng.below(ranking.list().size)]
    if tile.zoom < 3 { ranking.split(tile) }
  }

  expect ranking.list() == plain_order(ranking.list().reversed(), places)
}
