// The order in which squares are offered: outward from the urgent places.

must only panic explicitly

import sorted { SortedMap }
import ./tile { Bounds, Tile, deepest_zoom, world_side }

// Coverage spreads twice as fast from a place that's twice as urgent.
pub type Urgency = Int where it >= 1

pub data Place { tile: Tile, urgency: Urgency }

// Lower ranks go first. Distances are squared, and in half spots, so that centers are exact.
data Rank {
  // From the square's center to the place, scaled down by its urgency. It's 0 only if they overlap.
  distance: Int = 0,
  negated_urgency: Int = 0,
  distance_to_center: Int = 0,
}

Rank is Ordered

// Squares that tie go from north to south, and then from west to east.
pub data SortKey { rank: Rank, north: Int, west: Int, tile: Tile }

pub SortKey is Ordered

// It's a sorted map so that a split needs no pass over the squares, since one call may split them
// all.
pub type Ranking { pub readonly places: List<Place>, pub readonly order: SortedMap<SortKey, ()> }
  claim @order.is_valid()
  claim every entry in @order.entries() { entry.key == sort_key(entry.key.tile, @places) }
  claim every method { @places == old @places }

pub spec fn is_more_urgent(a: Tile, b: Tile, places: List<Place>) -> Bool {
  sort_key(a, places) < sort_key(b, places)
}

pub spec fn Ranking.has(self, tile: Tile) -> Bool { @order.has(sort_key(tile, @places)) }

pub spec fn Ranking.tiles(self) -> List<Tile> {
  // Each square is listed once, and after all that are more urgent.
  claim every tile: Tile { result.has(tile) == @has(tile) }
  claim every i in 0..result.size {
    every j in 0..i { is_more_urgent(result[j], result[i], @places) }
  }

  @order.entries().map(entry => entry.key.tile)
}

pub fn Ranking.list(self) -> List<Tile> {
  claim result == @tiles()

  @order.iter().map((key, _) => key.tile)
}

// Puts some of the squares in order, without a pass over the rest.
pub fn Ranking.sorted(self, tiles: Set<Tile>) -> List<Tile> {
  claim every tile: Tile { result.has(tile) == tiles.has(tile) }
  claim every i in 0..result.size {
    every j in 0..i { is_more_urgent(result[j], result[i], @places) }
  }

  tiles.keys().map(tile => sort_key(tile, @places)).sorted().map(key => key.tile)
}

pub fn Ranking.new(tiles: [Tile], places: [Place]) -> Ranking {
  claim result.places == places
  claim every tile: Tile { result.has(tile) == tiles.has(tile) }

  var ranking = Ranking { places, order: SortedMap() }
  for tile in tiles { ranking.insert(tile) }
  ranking
}

pub fn Ranking.split(edit self, tile: Tile) {
  require tile.zoom < deepest_zoom
  claim every other: Tile {
    @has(other) == (tile.quarters().has(other) or (other != tile and (old self).has(other)))
  }

  _ = @order.remove(sort_key(tile, @places))
  for quarter in tile.quarters() { @insert(quarter) }
}

fn Ranking.insert(edit self, tile: Tile) {
  claim every other: Tile { @has(other) == (other == tile or (old self).has(other)) }

  _ = @order.put(sort_key(tile, @places), ())
}

spec fn is_urgent(tile: Tile, places: List<Place>, urgency: Int) -> Bool {
  any place in places { tile.overlaps(place.tile) and place.urgency >= urgency }
}

// A square in an urgent place goes before every square that's in no place as urgent.
pub proof fn urgent_places_go_first(a: Tile, b: Tile, places: List<Place>, urgency: Int) {
  require is_urgent(a, places, urgency), not is_urgent(b, places, urgency)
  claim is_more_urgent(a, b, places)
}

// Only the ratios of the urgencies matter, so a server may count them in any unit.
pub proof fn urgencies_have_no_unit(
  a: Tile,
  b: Tile,
  places: List<Place>,
  multiplied: List<Place>,
  factor: Urgency,
) {
  require multiplied.size == places.size
  require every i, place in places {
    multiplied[i].tile == place.tile and multiplied[i].urgency == place.urgency * factor
  }

  claim is_more_urgent(a, b, multiplied) == is_more_urgent(a, b, places)
}

fn sort_key(tile: Tile, places: [Place]) -> SortKey {
  claim result.tile == tile
  claim every place in places { result.rank <= rank(tile, place) }
  claim places.is_empty() or any place in places { result.rank == rank(tile, place) }

  ranks = places.map(place => rank(tile, place))
  bounds = tile.bounds()
  SortKey { rank: ranks.min() else Rank {}, north: bounds.north, west: bounds.west, tile }
}

fn rank(tile: Tile, place: Place) -> Rank {
  claim result.distance >= 0 and (result.distance == 0) == tile.overlaps(place.tile)
  claim result.negated_urgency == -place.urgency

  bounds = place.tile.bounds()
  (across, down) = between_centers(tile.bounds(), bounds)
  radius = bounds.east - bounds.west
  to_edge = squared_length(max(across - radius, 0), max(down - radius, 0))
  Rank {
    distance: if tile.overlaps(place.tile) {
      0
    } else {
      to_edge.ceil_div(place.urgency).ceil_div(place.urgency)
    },
    negated_urgency: -place.urgency,
    distance_to_center: squared_length(across, down),
  }
}

// In half spots. Across is the shorter way around the world.
type Across = Int where 0 <= it <= world_side
type Down = Int where 0 <= it <= 2 * world_side

fn between_centers(a: Bounds, b: Bounds) -> (Across, Down) {
  across = (a.west + a.east - b.west - b.east).abs()
  (min(across, 2 * world_side - across), (a.north + a.south - b.north - b.south).abs())
}

fn squared_length(across: Across, down: Down) -> Int { across * across + down * down }
