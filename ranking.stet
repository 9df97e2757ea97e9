// The order in which squares are offered: outward from the urgent places.

must only panic explicitly

import ./tile { Bounds, Tile, deepest_zoom, world_side }

// Coverage spreads twice as fast from a place that's twice as urgent.
pub type Urgency = Int where it >= 1

pub data Place { tile: Tile, urgency: Urgency }

// Lower ranks go first. Distances are squared, and in half spots, so that centers are exact.
data Rank {
  // From the square's center to the place, scaled down by its urgency. It's 0 only if they overlap.
  distance: Int = 0,
  negated_urgency: Int = 0,
  distance_to_center: Int = 0,
}

Rank is Ordered

pub type Ranking { pub readonly places: List<Place>, pub readonly tiles: List<Tile> }

pub fn Ranking.new(tiles: [Tile], places: [Place]) -> Ranking {
  claim every tile: Tile { result.tiles.has(tile) == tiles.has(tile) }

  // A key costs a pass over the places, so each is worked out once.
  var keyed = tiles.map(tile => (sort_key(tile, places), tile))
  keyed.sort_by(entry => entry.0)
  Ranking { places, tiles: keyed.map(entry => entry.1) }
}

pub fn Ranking.split(edit self, tile: Tile) {
  require tile.zoom < deepest_zoom
  claim every other: Tile {
    @tiles.has(other) == (tile.quarters().has(other) or (other != tile and (old @tiles).has(other)))
  }

  @tiles.retain(other => other != tile)
  for quarter in tile.quarters() { @insert(quarter) }
}

fn Ranking.insert(edit self, tile: Tile) {
  claim every other: Tile {
    @tiles.has(other) == (other == tile or (old @tiles).has(other))
  }

  key = sort_key(tile, @places)
  @tiles.insert(@tiles.partition_point(other => sort_key(other, @places) < key), tile)
}

// Squares that tie go from north to south, and then from west to east.
fn sort_key(tile: Tile, places: [Place]) -> (Rank, Int, Int) {
  ranks = places.map(place => rank(tile, place))
  bounds = tile.bounds()
  (ranks.min() else Rank {}, bounds.north, bounds.west)
}

fn rank(tile: Tile, place: Place) -> Rank {
  bounds = place.tile.bounds()
  (across, down) = between_centers(tile.bounds(), bounds)
  radius = bounds.east - bounds.west
  to_edge = squared_length(max(across - radius, 0), max(down - radius, 0))
  Rank {
    distance: if tile.overlaps(place.tile) {
      0
    } else {
      to_edge.ceil_div(place.urgency).ceil_div(place.urgency)
    },
    negated_urgency: -place.urgency,
    distance_to_center: squared_length(across, down),
  }
}

// In half spots. Across is the shorter way around the world.
type Across = Int where 0 <= it <= world_side
type Down = Int where 0 <= it <= 2 * world_side

fn between_centers(a: Bounds, b: Bounds) -> (Across, Down) {
  across = (a.west + a.east - b.west - b.east).abs()
  (min(across, 2 * world_side - across), (a.north + a.south - b.north - b.south).abs())
}

fn squared_length(across: Across, down: Down) -> Int { across * across + down * down }
