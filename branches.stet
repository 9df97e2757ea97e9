// The tiles that have squares inside them. They make a tree that leads from the world down to each
// square, so the squares in some place can be found without a pass over the rest.

part terms/branches, proofs/branches

must only panic explicitly

import ./square { Lease, Square }
import ./tile {
  Tile, a_larger_tile_shares_the_edge, an_edge_is_shared_through_a_neighbor, are_distinct,
  deepest_zoom, quarters_divide_what_is_inside, tiles_nest, world,
}

pub type Branches { tiles: Set<Tile> = Set() }
  claim every tile in @tiles { @lead_to(tile) }

pub fn Branches.new(squares: [Tile]) -> Branches {
  claim every tile in squares { result.lead_to(tile) }

  var branches = Branches {}
  for tile in squares { branches.grow_to(tile) }
  branches
}

pub fn Branches.split(edit self, tile: Tile) {
  require tile.zoom < deepest_zoom
  claim every quarter in tile.quarters() { @lead_to(quarter) }
  claim every other: Tile {
    if (old self).lead_to(other) { @lead_to(other) }
  }

  for quarter in tile.quarters() { @grow_to(quarter) }
}

fn Branches.grow_to(edit self, tile: Tile) {
  claim @lead_to(tile)
  claim every other: Tile {
    if (old self).lead_to(other) { @lead_to(other) }
  }

  if tile.zoom == 0 { return }
  parent = tile.ancestor(tile.zoom - 1)
  prove every outer: Tile {
    if outer.zoom < tile.zoom and outer.contains(tile) {
      outer == parent or (outer.zoom < parent.zoom and outer.contains(parent))
    }
  } by {
    tiles_nest(outer, parent, tile.corner())
  }

  if not @tiles.has(parent) {
    @grow_to(parent)
    @tiles.add(parent)
  }
}

// Returns the squares that a region overlaps, once each.
pub fn Branches.find(self, squares: Map<Tile, Square>, region: Tile) -> List<Tile> {
  proved require every tile, _ in squares { @lead_to(tile) }
  claim every tile: Tile {
    result.has(tile) == (squares.has(tile) and region.overlaps(tile))
  }

  claim are_distinct(result)

  var found = List<Tile>()
  @find_in(world, squares, region, edit found) catch TooMany(_) {
    return squares.keys().filter(tile => region.overlaps(tile))
  }

  found
}

// So many squares have been found that it's quicker to pass over them all than to go on.
type TooMany {}

// Following the branches to one square costs roughly as much as passing over this many. So once
// a 32nd of the squares have been found, the search has cost as much as a whole pass would.
const cost_of_following = 32

// Adds the squares in `outer` that the region overlaps. If it fails, `found` is incomplete.
fn Branches.find_in(
  self,
  outer: Tile,
  squares: Map<Tile, Square>,
  region: Tile,
  edit found: List<Tile>,
) fails TooMany {
  proved require every tile, _ in squares { @lead_to(tile) }
  proved require are_distinct(found) and every tile in found { not outer.contains(tile) }
  claim if succeeds {
    are_distinct(found) and every tile: Tile {
      found.has(tile)
        == ((old found).has(tile)
          or (squares.has(tile) and outer.contains(tile) and region.overlaps(tile)))
    }
  }

  if not region.overlaps(outer) { return }
  if squares.has(outer) { found.push(outer) }
  if found.size > squares.size / cost_of_following { fail TooMany {} }

  prove every tile, _ in squares {
    if outer.contains(tile) and tile != outer { outer.zoom < deepest_zoom and @tiles.has(outer) }
  }

  if outer.zoom == deepest_zoom or not @tiles.has(outer) { return }
  quarters = outer.quarters()
  prove every tile: Tile {
    outer.contains(tile) == (tile == outer or any quarter in quarters { quarter.contains(tile) })
  } by {
    quarters_divide_what_is_inside(outer, tile)
  }

  prove every tile: Tile {
    every i in 0..4 {
      if quarters[i].contains(tile) {
        tile != outer and every j in 0..i { not quarters[j].contains(tile) }
      }
    }
  }

  spec before = found
  for at, quarter in quarters {
    invariant are_distinct(found) and every tile: Tile {
      found.has(tile)
        == (before.has(tile)
          or (squares.has(tile)
            and region.overlaps(tile)
            and any i in 0..at { quarters[i].contains(tile) }))
    }

    @find_in(quarter, squares, region, edit found)
  }
}

// Whether a square that shares an edge with this tile is out for tracing. It looks only along the
// tile's edges, so it costs no more when thousands are out.
pub fn Branches.borders_tracing(self, tile: Tile, leases: Map<Tile, Lease>) -> Bool {
  proved require every other, _ in leases { @lead_to(other) }
  claim result == any other, lease in leases { lease.task is :trace and other.shares_edge(tile) }

  proof the_neighbors_are_enough(tile, leases)
  for next in tile.neighbors() {
    if @borders_tracing_in(next, tile, leases) or borders_tracing_around(next, tile, leases) {
      return true
    }
  }

  false
}

// Whether the tile borders a square that's out for tracing, and is `outer` or lies inside it.
fn Branches.borders_tracing_in(self, outer: Tile, tile: Tile, leases: Map<Tile, Lease>) -> Bool {
  proved require every other, _ in leases { @lead_to(other) }
  claim if result { is_held_back(tile, leases) } else { is_clear_in(outer, tile, leases) }
  decreases deepest_zoom - outer.zoom

  // Nothing inside `outer` shares an edge with the tile unless `outer` does.
  prove every other, _ in leases {
    if outer.contains(other) and other.shares_edge(tile) and not outer.overlaps(tile) {
      outer.shares_edge(tile)
    }
  }

  prove every other, _ in leases {
    if outer.contains(other) and other != outer {
      outer.zoom < deepest_zoom
        and @tiles.has(outer)
        and any quarter in outer.quarters() { quarter.contains(other) }
    }
  } by {
    quarters_divide_what_is_inside(outer, other)
  }

  if not outer.shares_edge(tile) { return false }
  if leases.get(outer)?.task == :trace { return true }
  if outer.zoom == deepest_zoom or not @tiles.has(outer) { return false }
  for quarter in outer.quarters() {
    if @borders_tracing_in(quarter, tile, leases) { return true }
  }

  false
}

// Whether the tile borders a square that's out for tracing, and is larger than `inner` and holds
// it.
fn borders_tracing_around(inner: Tile, tile: Tile, leases: Map<Tile, Lease>) -> Bool {
  claim if result { is_held_back(tile, leases) } else { is_clear_around(inner, tile, leases) }
  decreases inner.zoom

  prove every other, _ in leases {
    if other != inner and other.contains(inner) { other.zoom < inner.zoom }
  }

  if inner.zoom == 0 { return false }
  parent = inner.ancestor(inner.zoom - 1)
  prove every other, _ in leases {
    if other != inner and other.contains(inner) { other.contains(parent) }
  } by {
    tiles_nest(other, parent, inner.corner())
  }

  proof a_larger_tile_shares_the_edge(parent, inner, tile)
  parent.shares_edge(tile)
    and (leases.get(parent)?.task == :trace or borders_tracing_around(parent, tile, leases))
}
