import ./helpers { at }

test "numbers off the map name no tile" {
  (zoom, x, y) = each((-1, 0, 0), (31, 0, 0), (2, 4, 0), (2, 0, 4), (2, -1, 0), (2, 0, -1))
  expect Address { zoom, x, y }.tile() is none
}

expect at(1, 1, 0).quarters() == [at(2, 2, 0), at(2, 3, 0), at(2, 2, 1), at(2, 3, 1)]

test "the map joins at the 180th meridian, and not at the poles" {
  expect at(3, 7, 4).shares_edge(at(3, 0, 4))
  expect at(30, world_side - 1, 0).shares_edge(at(1, 0, 0))
  expect not at(3, 4, 7).shares_edge(at(3, 4, 0))
}

// The cells that a tile takes up on a map of 8 by 8.
fn cells(tile: Tile) -> List<(Int, Int)> {
  var found = List<(Int, Int)>()
  for x in 0..8 {
    for y in 0..8 {
      if (x >> (3 - tile.zoom), y >> (3 - tile.zoom)) == (tile.x, tile.y) { found.push((x, y)) }
    }
  }

  found
}

fn are_beside(a: (Int, Int), b: (Int, Int)) -> Bool {
  ((a.0 - b.0).abs(), (a.1 - b.1).abs()) is (1, 0) | (7, 0) | (0, 1)
}

test "every two tiles of a small map compare as their cells do" {
  var tiles = List<Tile>()
  for zoom in 0..=3 {
    for x in 0..(1 << zoom) {
      for y in 0..(1 << zoom) { tiles.push(at(zoom, x, y)) }
    }
  }

  for a in tiles {
    for b in tiles {
      (ours, theirs) = (cells(a), cells(b))
      overlap = ours.any(cell => theirs.has(cell))
      touch = ours.any(cell => theirs.any(other => are_beside(cell, other)))
      expect a.overlaps(b) == overlap
      expect a.contains(b) == theirs.all(cell => ours.has(cell))
      expect a.shares_edge(b) == (touch and not overlap)
    }
  }
}
