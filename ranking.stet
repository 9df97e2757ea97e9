// The order in which squares are offered: outward from the priority areas, as NOTES.md gives it.
//
// A square is as urgent as the most urgent area that it overlaps. Each area that draws the square
// gives it a Pull, and only the strongest counts. Its SortKey holds that urgency, and that pull as
// a PullKey. A Ranking keeps the squares in the order of their SortKeys.

part terms/ranking, proofs/ranking

must only panic explicitly

import sorted { SortedMap }
import ./distance { Digits, Distance, digits_keep_the_order }
import ./tile { Bounds, Tile, deepest_zoom, world_side }

// Coverage spreads twice as fast from an area that's twice as urgent.
pub type Urgency = Int where it >= 1

pub data PriorityArea { tile: Tile, urgency: Urgency }

// --- The rule ---

// Squares go in the order of their keys, which are compared a field at a time.
pub data SortKey {
  // The more urgent square goes first,
  negated_urgency: Int,
  // then the one whose strongest pull is stronger,
  pull: PullKey,
  // and then from north to south, and from west to east.
  north: Int,
  west: Int,
  tile: Tile,
}

pub SortKey is Ordered

fn sort_key(tile: Tile, areas: [PriorityArea]) -> SortKey {
  claim result.tile == tile

  bounds = tile.bounds()
  SortKey {
    negated_urgency: -urgency_of(tile, areas),
    pull: strongest_pull(tile, areas).map(pull => pull.key()) else PullKey {},
    north: bounds.north,
    west: bounds.west,
    tile,
  }
}

// That of the most urgent area that a square overlaps, or 0 if there's none.
fn urgency_of(tile: Tile, areas: [PriorityArea]) -> Int {
  claim result >= 0
    and every area in areas { not tile.overlaps(area.tile) or area.urgency <= result }
  claim result == 0 or any area in areas { tile.overlaps(area.tile) and area.urgency == result }

  var urgency = 0
  for area in areas {
    if area.urgency > urgency and tile.overlaps(area.tile) { urgency = area.urgency }
  }

  urgency
}

// A square is drawn by the most urgent areas that it overlaps, and by all that are more urgent.
fn PriorityArea.draws(self, tile: Tile, its_urgency: Int) -> Bool {
  @urgency > its_urgency or (@urgency == its_urgency and @tile.overlaps(tile))
}

// How an area draws a square. Lengths are in half spots, so that middles are exact.
data Pull {
  // From the square's middle to the area's middle if they overlap, and otherwise to the area's
  // nearest point. It's divided by the area's urgency.
  distance: Distance,
  squared_distance_to_middle: Int,
}

inline fn pull(tile: Tile, area: PriorityArea) -> Pull {
  bounds = area.tile.bounds()
  (across, down) = between_middles(tile.bounds(), bounds)
  radius = bounds.east - bounds.west
  to_middle = squared_length(across, down)
  to_edge = squared_length(max(across - radius, 0), max(down - radius, 0))
  Pull {
    distance: Distance {
      squared: if tile.overlaps(area.tile) { to_middle } else { to_edge },
      divisor: area.urgency,
    },
    squared_distance_to_middle: to_middle,
  }
}

fn strongest_pull(tile: Tile, areas: [PriorityArea]) -> Pull? {
  claim match result {
    some(best) => is_strongest(best, tile, urgency_of(tile, areas), areas)
    none => areas.is_empty()
  }

  urgency = urgency_of(tile, areas)
  var strongest: Pull? = none
  for at, area in areas {
    invariant match strongest {
      some(best) => is_strongest(best, tile, urgency, areas[..at])
      none => every seen in areas[..at] { not seen.draws(tile, urgency) }
    }

    if not area.draws(tile, urgency) { continue }
    next = pull(tile, area)
    prove every seen in areas[..at] {
      if strongest is some(best) and next.is_stronger_by_rule(best) and seen.draws(tile, urgency) {
        not pull(tile, seen).is_stronger_by_rule(next)
      }
    } by {
      if strongest is some(best) { pulls_are_ordered(pull(tile, seen), next, best) }
    }

    if strongest is not some(best) or next.is_stronger(best) { strongest = next }
  }

  strongest
}

// Works out `is_stronger_by_rule`: the shorter distance wins, and then the lesser tie break.
fn Pull.is_stronger(self, other: Pull) -> Bool {
  claim result == @is_stronger_by_rule(other)

  not other.distance.is_shorter(@distance)
    and (@distance.is_shorter(other.distance) or @tie_break() < other.tie_break())
}

// A tie goes to the more urgent area, and then to the square that's nearer its middle.
fn Pull.tie_break(self) -> (Int, Int) { (-@distance.divisor, @squared_distance_to_middle) }

// A Pull in a form that sorts, strongest first. A sorted map compares fields as they stand, so the
// distance has to be divided out, into digits.
data PullKey { distance: Digits = [0; 5], tie_break: (Int, Int) = (0, 0) }

PullKey is Ordered

fn Pull.key(self) -> PullKey {
  PullKey { distance: @distance.digits(), tie_break: @tie_break() }
}

// In half spots. Across is the shorter way around the world.
type Across = Int where 0 <= it <= world_side
type Down = Int where 0 <= it <= 2 * world_side

fn between_middles(a: Bounds, b: Bounds) -> (Across, Down) {
  across = (a.west + a.east - b.west - b.east).abs()
  (min(across, 2 * world_side - across), (a.north + a.south - b.north - b.south).abs())
}

fn squared_length(across: Across, down: Down) -> Int { across * across + down * down }

// --- The squares, kept in that order ---

// It's a sorted map so that a split needs no pass over the squares, since one call may split them
// all.
pub type Ranking {
  pub readonly priority_areas: List<PriorityArea>,
  pub readonly order: SortedMap<SortKey, ()>,
}
  claim @order.is_valid()
  claim every entry in @order.entries() { is_right(entry.key, @priority_areas) }
  claim every method { @priority_areas == old @priority_areas }

pub fn Ranking.new(tiles: [Tile], areas: [PriorityArea]) -> Ranking {
  claim result.priority_areas == areas
  claim every tile: Tile { result.has(tile) == tiles.has(tile) }

  var ranking = Ranking { priority_areas: areas, order: SortedMap() }
  for tile in tiles { ranking.insert(tile) }
  ranking
}

fn Ranking.insert(edit self, tile: Tile) {
  claim every other: Tile { @has(other) == (other == tile or (old self).has(other)) }

  _ = @order.put(sort_key(tile, @priority_areas), ())
}

pub fn Ranking.split(edit self, tile: Tile) {
  require tile.zoom < deepest_zoom
  claim every other: Tile {
    @has(other) == (tile.quarters().has(other) or (other != tile and (old self).has(other)))
  }

  _ = @order.remove(sort_key(tile, @priority_areas))
  for quarter in tile.quarters() { @insert(quarter) }
}

pub fn Ranking.list(self) -> List<Tile> {
  claim result == @tiles()

  @order.iter().map((key, _) => key.tile)
}

// Puts some of the squares in order, without a pass over the rest.
pub fn Ranking.sorted(self, tiles: Set<Tile>) -> List<Tile> {
  claim every tile: Tile { result.has(tile) == tiles.has(tile) }
  claim every i in 0..result.size {
    every j in 0..i { is_more_urgent(result[j], result[i], @priority_areas) }
  }

  spec unsorted = tiles.keys().map(tile => sort_key(tile, @priority_areas))
  prove every i, tile in tiles.keys() { unsorted[i].tile == tile }
  keys = tiles.keys().map(tile => sort_key(tile, @priority_areas)).sorted()
  prove every key in unsorted {
    tiles.has(key.tile) and key == sort_key(key.tile, @priority_areas)
  }

  prove every key in keys { unsorted.has(key) }
  prove every key in unsorted { keys.has(key) }
  prove every i in 0..keys.size {
    every j in 0..i { keys[j] <= keys[i] }
  }

  prove every i in 0..keys.size {
    every j in 0..i { keys[j] != keys[i] }
  }

  keys.map(key => key.tile)
}

// --- What the rule promises ---

// A square in an urgent area goes before every square that's in no area as urgent.
pub proof fn urgent_areas_go_first(a: Tile, b: Tile, areas: List<PriorityArea>, urgency: Int) {
  require is_urgent(a, areas, urgency), not is_urgent(b, areas, urgency)
  claim is_more_urgent(a, b, areas)
}

// Squares of the same urgency go by their strongest pulls, with nothing rounded.
pub proof fn the_strongest_pull_goes_first(a: Tile, b: Tile, areas: List<PriorityArea>) {
  require urgency_of(a, areas) == urgency_of(b, areas)
  claim if strongest_pull(a, areas) is some(ours) and strongest_pull(b, areas) is some(theirs) {
    (here, there) = (a.bounds(), b.bounds())
    is_more_urgent(a, b, areas)
      == if ours == theirs {
        (here.north, here.west, a) < (there.north, there.west, b)
      } else {
        ours.is_stronger_by_rule(theirs)
      }
  }

  if strongest_pull(a, areas) is some(ours) and strongest_pull(b, areas) is some(theirs) {
    pull_keys_are_exact(ours, theirs)
    pull_keys_are_exact(theirs, ours)
    only_equal_pulls_tie(ours, theirs)
  }
}

// Only the ratios of the urgencies matter, so a server may count them in any unit.
pub proof fn urgencies_have_no_unit(
  a: Tile,
  b: Tile,
  areas: List<PriorityArea>,
  multiplied: List<PriorityArea>,
  factor: Urgency,
) {
  require are_multiplied(multiplied, areas, factor)
  claim is_more_urgent(a, b, multiplied) == is_more_urgent(a, b, areas)

  prove (urgency_of(a, multiplied) < urgency_of(b, multiplied))
      == (urgency_of(a, areas) < urgency_of(b, areas))
    and (urgency_of(a, multiplied) > urgency_of(b, multiplied))
      == (urgency_of(a, areas) > urgency_of(b, areas))

  the_same_area_pulls_hardest(a, areas, multiplied, factor)

  // The same goes for the other square.
  the_same_area_pulls_hardest(b, areas, multiplied, factor)
  if strongest_pull(a, areas) is some(a1)
      and strongest_pull(b, areas) is some(b1)
      and strongest_pull(a, multiplied) is some(a2)
      and strongest_pull(b, multiplied) is some(b2) {
    multiples_compare_alike(a1, b1, a2, b2, factor)
    multiples_compare_alike(b1, a1, b2, a2, factor)
    pull_keys_are_exact(a1, b1)
    pull_keys_are_exact(b1, a1)
    pull_keys_are_exact(a2, b2)
    pull_keys_are_exact(b2, a2)
  }
}
