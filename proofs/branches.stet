// The terms and lemmas behind the search for a tracer in branches.stet.

part of branches

spec fn holds_back(other: Tile, lease: Lease, tile: Tile) -> Bool {
  lease.task is :trace and other.shares_edge(tile)
}

spec fn is_held_back(tile: Tile, leases: Map<Tile, Lease>) -> Bool {
  opaque

  any other, lease in leases { holds_back(other, lease, tile) }
}

spec fn is_clear_in(outer: Tile, tile: Tile, leases: Map<Tile, Lease>) -> Bool {
  opaque

  outer.overlaps(tile) or every other, lease in leases {
    not (outer.contains(other) and holds_back(other, lease, tile))
  }
}

spec fn is_clear_around(inner: Tile, tile: Tile, leases: Map<Tile, Lease>) -> Bool {
  opaque

  not inner.shares_edge(tile) or every other, lease in leases {
    not (other != inner and other.contains(inner) and holds_back(other, lease, tile))
  }
}

proof fn the_neighbors_are_enough(tile: Tile, leases: Map<Tile, Lease>) {
  claim not is_held_back(tile, leases) or any next in tile.neighbors() {
    not (is_clear_in(next, tile, leases) and is_clear_around(next, tile, leases))
  }

  prove every other, _ in leases {
    if other.shares_edge(tile) {
      any next in tile.neighbors() {
        next.shares_edge(tile) and (next.contains(other) or other.contains(next))
      }
    }
  } by {
    an_edge_is_shared_through_a_neighbor(tile, other)
  }
}
