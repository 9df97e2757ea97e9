// The geometry of map tiles, numbered as on web maps: at zoom z the world is 2^z tiles each way,
// with x growing eastward and y southward.

part terms/tile, proofs/tile

must only panic explicitly

// A tile at this zoom is under 4 cm wide.
pub const deepest_zoom = 30

// The world's width and height in spots. A spot is a tile at the deepest zoom.
pub const world_side = 1 << deepest_zoom

pub type Zoom = Int where 0 <= it <= deepest_zoom

// A tile's numbers as a caller gives them, which may name no tile.
pub data Address { zoom: Int, x: Int, y: Int }

pub data Tile { zoom: Zoom, x: Int, y: Int } where 0 <= x < (1 << zoom), 0 <= y < (1 << zoom)

// This order only lets a tile be part of a sorted key.
pub Tile is Ordered

pub const world = Tile { zoom: 0, x: 0, y: 0 }

pub data Spot { x: Int, y: Int } where 0 <= x < world_side, 0 <= y < world_side

// The spots that a tile takes up, not including `east` and `south`.
pub data Bounds { west: Int, north: Int, east: Int, south: Int }
  where 0 <= west < east <= world_side, 0 <= north < south <= world_side

pub fn Address.tile(self) -> Tile? {
  claim if result is some(tile) { tile.zoom == @zoom and tile.x == @x and tile.y == @y }

  zoom = try Zoom.of(@zoom)
  if not (0 <= @x < (1 << zoom) and 0 <= @y < (1 << zoom)) { return none }
  Tile { zoom, x: @x, y: @y }
}

pub fn Tile.address(self) -> Address {
  claim result.tile() == self

  Address { zoom: @zoom, x: @x, y: @y }
}

pub fn Tile.bounds(self) -> Bounds {
  side = 1 << (deepest_zoom - @zoom)
  Bounds { west: @x * side, north: @y * side, east: (@x + 1) * side, south: (@y + 1) * side }
}

pub fn Tile.spot_count(self) -> Int {
  spec bounds = @bounds()
  claim result == (bounds.east - bounds.west) * (bounds.south - bounds.north)

  1 << (2 * (deepest_zoom - @zoom))
}

// Returns the north-west, north-east, south-west and south-east quarters.
pub fn Tile.quarters(self) -> [Tile; 4] {
  require @zoom < deepest_zoom
  claim every spot: Spot {
    @covers(spot) == any quarter in result { quarter.covers(spot) }
  }

  claim every spot: Spot {
    every a in result {
      every b in result {
        if a.covers(spot) and b.covers(spot) { a == b }
      }
    }
  }

  [@quarter(0, 0), @quarter(1, 0), @quarter(0, 1), @quarter(1, 1)]
}

fn Tile.quarter(self, column: Int, row: Int) -> Tile {
  require @zoom < deepest_zoom, 0 <= column <= 1, 0 <= row <= 1

  Tile { zoom: @zoom + 1, x: 2 * @x + column, y: 2 * @y + row }
}

// Returns the tile at a shallower zoom, or the same one, that this tile lies in.
pub fn Tile.ancestor(self, zoom: Zoom) -> Tile {
  require zoom <= @zoom

  claim result.zoom == zoom and result.contains(self)

  Tile { zoom, x: @x >> (@zoom - zoom), y: @y >> (@zoom - zoom) }
}

pub fn Tile.contains(self, other: Tile) -> Bool {
  claim result == every spot: Spot {
    if other.covers(spot) { @covers(spot) }
  }

  // If any spot of the other tile is outside this one, one of these two is.
  spec last = Spot { x: other.bounds().east - 1, y: other.bounds().south - 1 }
  prove other.covers(other.corner()) and other.covers(last)

  (a, b) = (@bounds(), other.bounds())
  a.west <= b.west and b.east <= a.east and a.north <= b.north and b.south <= a.south
}

pub fn Tile.overlaps(self, other: Tile) -> Bool {
  claim result == any spot: Spot { @covers(spot) and other.covers(spot) }

  (a, b) = (@bounds(), other.bounds())
  spec first = Spot { x: max(a.west, b.west), y: max(a.north, b.north) }
  prove (@covers(first) and other.covers(first)) == (share_columns(a, b) and share_rows(a, b))
  share_columns(a, b) and share_rows(a, b)
}

// Returns the ground that two tiles have in common, which is the smaller of them.
pub fn Tile.intersection(self, other: Tile) -> Tile {
  require @overlaps(other)
  claim every spot: Spot {
    result.covers(spot) == (@covers(spot) and other.covers(spot))
  }

  prove every spot: Spot {
    if @covers(spot) and other.covers(spot) and @zoom <= other.zoom { @contains(other) }
  } by {
    tiles_nest(self, other, spot)
  }

  prove every spot: Spot {
    if @covers(spot) and other.covers(spot) and other.zoom <= @zoom { other.contains(self) }
  } by {
    tiles_nest(other, self, spot)
  }

  if @zoom <= other.zoom { other } else { self }
}

// Tiles that overlap, or meet only at a corner, share no edge.
pub fn Tile.shares_edge(self, other: Tile) -> Bool {
  (a, b) = (@bounds(), other.bounds())
  (is_west_or_north_of(a, b) or is_west_or_north_of(b, a)) and not @overlaps(other)
}

// The tiles of the same size to its west, east, north and south. Both ways wrap around, so at a
// pole one of them shares no edge with it.
pub fn Tile.neighbors(self) -> [Tile; 4] {
  last = (1 << @zoom) - 1
  [
    Tile { ..self, x: if @x == 0 { last } else { @x - 1 } },
    Tile { ..self, x: if @x == last { 0 } else { @x + 1 } },
    Tile { ..self, y: if @y == 0 { last } else { @y - 1 } },
    Tile { ..self, y: if @y == last { 0 } else { @y + 1 } },
  ]
}

fn is_west_or_north_of(a: Bounds, b: Bounds) -> Bool {
  (a.east % world_side == b.west and share_rows(a, b))
    or (a.south == b.north and share_columns(a, b))
}

fn share_columns(a: Bounds, b: Bounds) -> Bool { a.west < b.east and b.west < a.east }
fn share_rows(a: Bounds, b: Bounds) -> Bool { a.north < b.south and b.north < a.south }

// The bounds agree with the usual rule, that zooming out by one halves a tile's numbers.
pub proof fn bounds_follow_the_numbering(tile: Tile, spot: Spot) {
  spec levels = deepest_zoom - tile.zoom
  claim tile.covers(spot) == ((spot.x >> levels) == tile.x and (spot.y >> levels) == tile.y)
}

// No border is missed, whatever the sizes of the two tiles.
pub proof fn a_step_crosses_an_edge(a: Tile, b: Tile, from: Spot, to: Spot) {
  require a.covers(from), b.covers(to), is_step(from, to), not a.overlaps(b)
  claim a.shares_edge(b) and b.shares_edge(a)
}

// No border is made up either, which would keep volunteers from squares that they could trace.
pub proof fn an_edge_is_crossed_by_a_step(a: Tile, b: Tile) {
  require a.shares_edge(b)
  claim is_a_step_from(a, b) or is_a_step_from(b, a)

  step_over_border(a, b)

  // Or else it's b that lies to the west or north.
  step_over_border(b, a)
}
