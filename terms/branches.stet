// The terms that branches.stet's claims are written in.

part of branches

// Every larger tile around this one is a branch.
pub spec fn Branches.lead_to(self, tile: Tile) -> Bool {
  opaque

  every outer: Tile {
    if outer.zoom < tile.zoom and outer.contains(tile) { @tiles.has(outer) }
  }
}

spec fn holds_back(other: Tile, lease: Lease, tile: Tile) -> Bool {
  lease.task is :trace and other.shares_edge(tile)
}

spec fn is_held_back(tile: Tile, leases: Map<Tile, Lease>) -> Bool {
  opaque

  any other, lease in leases { holds_back(other, lease, tile) }
}

spec fn is_clear_in(outer: Tile, tile: Tile, leases: Map<Tile, Lease>) -> Bool {
  opaque

  outer.overlaps(tile) or every other, lease in leases {
    not (outer.contains(other) and holds_back(other, lease, tile))
  }
}

spec fn is_clear_around(inner: Tile, tile: Tile, leases: Map<Tile, Lease>) -> Bool {
  opaque

  not inner.shares_edge(tile) or every other, lease in leases {
    not (other != inner and other.contains(inner) and holds_back(other, lease, tile))
  }
}
