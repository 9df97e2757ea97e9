// The lemmas behind tile.stet's claims.

part of tile

// Of two tiles that have a spot in common, the smaller lies in the larger.
pub proof fn tiles_nest(large: Tile, small: Tile, spot: Spot) {
  require large.covers(spot), small.covers(spot), large.zoom <= small.zoom
  claim small.ancestor(large.zoom) == large

  spec ancestor = small.ancestor(large.zoom)
  prove ancestor.covers(spot)
}

pub proof fn quarters_divide_what_is_inside(outer: Tile, tile: Tile) {
  claim if outer.contains(tile) and tile != outer {
    outer.zoom < tile.zoom and any quarter in outer.quarters() { quarter.contains(tile) }
  }

  claim if outer.zoom < deepest_zoom {
    every i, quarter in outer.quarters() {
      if quarter.contains(tile) {
        outer.contains(tile)
          and tile != outer
          and every j in 0..i { not outer.quarters()[j].contains(tile) }
      }
    }
  }

  prove tile.covers(tile.corner())

  if outer.contains(tile) {
    if tile.zoom > outer.zoom {
      prove every quarter in outer.quarters() {
        if quarter.covers(tile.corner()) { quarter.contains(tile) }
      } by {
        tiles_nest(quarter, tile, tile.corner())
      }
    }
  }
}

proof fn step_over_border(a: Tile, b: Tile) {
  claim if is_west_or_north_of(a.bounds(), b.bounds()) { is_a_step_from(a, b) }

  spec (near, far) = (a.bounds(), b.bounds())
  spec (x, y) = (max(near.west, far.west), max(near.north, far.north))
  prove if near.east % world_side == far.west and share_rows(near, far) {
    a.covers(Spot { x: near.east - 1, y }) and b.covers(Spot { x: far.west, y })
  }

  prove if near.south == far.north and share_columns(near, far) {
    a.covers(Spot { x, y: near.south - 1 }) and b.covers(Spot { x, y: far.north })
  }
}

pub proof fn an_edge_is_shared_through_a_neighbor(tile: Tile, other: Tile) {
  require other.shares_edge(tile)
  claim any next in tile.neighbors() {
    next.shares_edge(tile) and (next.contains(other) or other.contains(next))
  }

  an_edge_is_crossed_by_a_step(other, tile)
  prove every inside: Spot {
    every outside: Spot {
      if tile.covers(inside)
          and other.covers(outside)
          and (is_step(inside, outside) or is_step(outside, inside)) {
        any next in tile.neighbors() {
          next.shares_edge(tile) and (next.contains(other) or other.contains(next))
        }
      }
    }
  } by {
    a_step_out_reaches_a_neighbor(tile, inside, outside)
    prove every next in tile.neighbors() {
      if next.covers(outside) {
        next.shares_edge(tile) and (next.contains(other) or other.contains(next))
      }
    } by {
      if next.zoom <= other.zoom {
        tiles_nest(next, other, outside)
      } else {
        tiles_nest(other, next, outside)
      }

      prove not next.overlaps(tile) by {
        prove every spot: Spot { not (next.covers(spot) and tile.covers(spot)) } by {
          if next.covers(spot) and tile.covers(spot) { tiles_nest(next, tile, spot) }
        }
      }

      if is_step(inside, outside) { a_step_crosses_an_edge(tile, next, inside, outside) }
    }
  }
}

proof fn a_step_out_reaches_a_neighbor(tile: Tile, inside: Spot, outside: Spot) {
  require tile.covers(inside),
    not tile.covers(outside),
    is_step(inside, outside) or is_step(outside, inside)
  claim any next in tile.neighbors() { next.covers(outside) }

  spec around = tile.neighbors()
  prove around[0].covers(outside)
    or around[1].covers(outside)
    or around[2].covers(outside)
    or around[3].covers(outside)
}

pub proof fn a_larger_tile_shares_the_edge(large: Tile, small: Tile, tile: Tile) {
  claim if large.contains(small) and small.shares_edge(tile) and not large.overlaps(tile) {
    large.shares_edge(tile)
  }
}
