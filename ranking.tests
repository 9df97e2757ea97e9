import ./helpers { at, street }

fn columns(tiles: [Tile], places: [Place]) -> List<Int> {
  Ranking(tiles, places).tiles.map(tile => tile.x)
}

fn place(tile: Tile, urgency: Urgency = 1) -> Place { Place { tile, urgency } }

test "with no urgent place, squares go in reading order" {
  expect Ranking([at(3, 0, 1), at(3, 5, 0), at(3, 2, 0)], []).tiles
    == [at(3, 2, 0), at(3, 5, 0), at(3, 0, 1)]
}

test "coverage grows outward from an urgent place" {
  expect columns(street(6), [place(at(10, 3, 0))]) == [3, 2, 4, 1, 5, 0]
}

test "it grows twice as fast from a place that's twice as urgent" {
  // Columns 1 and 2 count as 0.5 and 1.5 squares away, and 6 to 3 as 0.25, 0.75, 1.25 and 1.75.
  expect columns(street(8), [place(at(10, 0, 0)), place(at(10, 7, 0), 2)])
    == [7, 0, 6, 1, 5, 4, 2, 3]
}

test "a large place is covered from its middle, before anything outside it" {
  expect columns(street(9), [place(at(8, 1, 0))]) == [5, 6, 4, 7, 3, 8, 2, 1, 0]
}

test "a square that holds a tiny place comes before the surroundings of the most urgent one" {
  places = [place(at(30, 4 << 20, 0)), place(at(10, 0, 0), Int.max_value())]
  expect columns(street(5), places)[..2] == [0, 4]
}

test "distance is measured across the 180th meridian" {
  expect columns([at(10, 2, 0), at(10, 1023, 0)], [place(at(10, 0, 0))]) == [1023, 2]
}

test "quarters go where a fresh ranking would put them" (places: List<Place>, picks: List<u8>) {
  var ranking = Ranking(at(0, 0, 0).quarters(), places)
  for pick in picks {
    tile = ranking.tiles[pick % ranking.tiles.size]
    if tile.zoom < deepest_zoom { ranking.split(tile) }
  }

  expect ranking.tiles == Ranking(ranking.tiles.reversed(), places).tiles
}
