// The terms that tile.stet's claims are written in.

part of tile

pub spec fn Tile.covers(self, spot: Spot) -> Bool {
  opaque

  bounds = @bounds()
  bounds.west <= spot.x < bounds.east and bounds.north <= spot.y < bounds.south
}

pub spec fn Tile.corner(self) -> Spot {
  claim @covers(result)

  Spot { x: @bounds().west, y: @bounds().north }
}

pub spec fn is_covered(tiles: [Tile], spot: Spot) -> Bool {
  any tile in tiles { tile.covers(spot) }
}

pub spec fn are_distinct(tiles: [Tile]) -> Bool {
  every i in 0..tiles.size {
    every j in 0..i { tiles[i] != tiles[j] }
  }
}

// Whether one step east or south leads from one spot to the other. The map's east side joins its
// west side, at the 180th meridian.
spec fn is_step(from: Spot, to: Spot) -> Bool {
  (to.y == from.y and to.x == (from.x + 1) % world_side) or (to.x == from.x and to.y == from.y + 1)
}

spec fn is_a_step_from(a: Tile, b: Tile) -> Bool {
  any from: Spot {
    any to: Spot { a.covers(from) and b.covers(to) and is_step(from, to) }
  }
}
