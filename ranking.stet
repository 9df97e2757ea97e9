// The order in which squares are offered: outward from the urgent places.

must only panic explicitly

import ./tile { Bounds, Tile, deepest_zoom, world_side }

// Coverage spreads twice as fast from a place that's twice as urgent.
pub type Urgency = Int where it >= 1

pub data Place { tile: Tile, urgency: Urgency }

// Lower ranks go first. Distances are squared, and in half spots, so that centers are exact.
data Rank {
  // From the square's center to the place, scaled down by its urgency. It's 0 only if they overlap.
  distance: Int = 0,
  negated_urgency: Int = 0,
  distance_to_center: Int = 0,
}

Rank is Ordered

pub type Ranking { pub readonly places: List<Place>, pub readonly tiles: List<Tile> }
  // Each square is listed once, and after all that are more urgent.
  claim @tiles.all_distinct(tile => tile)
  claim is_in_order(@tiles, @places)
  claim every method { @places == old @places }

pub spec fn is_more_urgent(a: Tile, b: Tile, places: List<Place>) -> Bool {
  sort_key(a, places) < sort_key(b, places)
}

spec fn is_in_order(tiles: [Tile], places: List<Place>) -> Bool {
  tiles.sorted((a, b) => is_more_urgent(a, b, places))
}

pub fn Ranking.new(tiles: [Tile], places: [Place]) -> Ranking {
  proved require tiles.all_distinct(tile => tile)
  claim result.places == places
  claim every tile: Tile { result.tiles.has(tile) == tiles.has(tile) }

  // A key costs a pass over the places, so each is worked out once.
  var keyed = tiles.map(tile => (sort_key(tile, places), tile))
  keyed.sort_by(entry => entry.0)
  Ranking { places, tiles: keyed.map(entry => entry.1) }
}

pub fn Ranking.split(edit self, tile: Tile) {
  require tile.zoom < deepest_zoom
  proved require every quarter in tile.quarters() { not @tiles.has(quarter) }
  claim every other: Tile {
    @tiles.has(other) == (tile.quarters().has(other) or (other != tile and (old @tiles).has(other)))
  }

  @tiles.retain(other => other != tile)
  for quarter in tile.quarters() { @insert(quarter) }
}

fn Ranking.insert(edit self, tile: Tile) {
  proved require not @tiles.has(tile)
  claim every other: Tile {
    @tiles.has(other) == (other == tile or (old @tiles).has(other))
  }

  key = sort_key(tile, @places)
  @tiles.insert(@tiles.partition_point(other => sort_key(other, @places) < key), tile)
}

spec fn is_urgent(tile: Tile, places: List<Place>, urgency: Int) -> Bool {
  any place in places { tile.overlaps(place.tile) and place.urgency >= urgency }
}

// A square in an urgent place goes before every square that's in no place as urgent.
pub proof fn urgent_places_go_first(a: Tile, b: Tile, places: List<Place>, urgency: Int) {
  require is_urgent(a, places, urgency), not is_urgent(b, places, urgency)
  claim is_more_urgent(a, b, places)
}

// Squares that tie go from north to south, and then from west to east.
fn sort_key(tile: Tile, places: [Place]) -> (Rank, Int, Int) {
  claim every place in places { result.0 <= rank(tile, place) }
  claim places.is_empty() or any place in places { result.0 == rank(tile, place) }

  ranks = places.map(place => rank(tile, place))
  bounds = tile.bounds()
  (ranks.min() else Rank {}, bounds.north, bounds.west)
}

fn rank(tile: Tile, place: Place) -> Rank {
  claim result.distance >= 0 and (result.distance == 0) == tile.overlaps(place.tile)
  claim result.negated_urgency == -place.urgency

  bounds = place.tile.bounds()
  (across, down) = between_centers(tile.bounds(), bounds)
  radius = bounds.east - bounds.west
  to_edge = squared_length(max(across - radius, 0), max(down - radius, 0))
  Rank {
    distance: if tile.overlaps(place.tile) {
      0
    } else {
      to_edge.ceil_div(place.urgency).ceil_div(place.urgency)
    },
    negated_urgency: -place.urgency,
    distance_to_center: squared_length(across, down),
  }
}

// In half spots. Across is the shorter way around the world.
type Across = Int where 0 <= it <= world_side
type Down = Int where 0 <= it <= 2 * world_side

fn between_centers(a: Bounds, b: Bounds) -> (Across, Down) {
  across = (a.west + a.east - b.west - b.east).abs()
  (min(across, 2 * world_side - across), (a.north + a.south - b.north - b.south).abs())
}

fn squared_length(across: Across, down: Down) -> Int { across * across + down * down }
