// The lemmas behind branches.stet's claims.

part of branches

proof fn the_neighbors_are_enough(tile: Tile, leases: Map<Tile, Lease>) {
  claim not is_held_back(tile, leases) or any next in tile.neighbors() {
    not (is_clear_in(next, tile, leases) and is_clear_around(next, tile, leases))
  }

  prove every other, _ in leases {
    if other.shares_edge(tile) {
      any next in tile.neighbors() {
        next.shares_edge(tile) and (next.contains(other) or other.contains(next))
      }
    }
  } by {
    an_edge_is_shared_through_a_neighbor(tile, other)
  }
}
