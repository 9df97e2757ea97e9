// The terms that ranking.stet's claims are written in.

part of ranking

// The nearer goes first, then the more urgent, then the one nearer its area's middle.
spec fn Pull.is_stronger_by_rule(self, other: Pull) -> Bool {
  @distance.is_shorter_by_rule(other.distance)
    or (not other.distance.is_shorter_by_rule(@distance) and @tie_break() < other.tie_break())
}

spec fn is_right(key: SortKey, areas: List<PriorityArea>) -> Bool {
  opaque

  key == sort_key(key.tile, areas)
}

pub spec fn is_more_urgent(a: Tile, b: Tile, areas: List<PriorityArea>) -> Bool {
  opaque

  sort_key(a, areas) < sort_key(b, areas)
}

pub spec fn Ranking.has(self, tile: Tile) -> Bool {
  opaque

  @order.has(sort_key(tile, @priority_areas))
}

pub spec fn Ranking.tiles(self) -> List<Tile> {
  // Each square is listed once, after all that are more urgent, and before none of them.
  claim every tile: Tile { result.has(tile) == @has(tile) }
  claim every i in 0..result.size {
    every j in 0..i { is_more_urgent(result[j], result[i], @priority_areas) }
  }

  claim every i in 0..result.size {
    every j in 0..=i { not is_more_urgent(result[i], result[j], @priority_areas) }
  }

  prove every i, later in @order.entries() {
    every j in 0..i {
      is_more_urgent(@order.entries()[j].key.tile, later.key.tile, @priority_areas)
        and not is_more_urgent(later.key.tile, @order.entries()[j].key.tile, @priority_areas)
    }
  } by {
    keys_give_the_order(@order.entries()[j].key, later.key, @priority_areas)
  }

  prove every entry in @order.entries() {
    not is_more_urgent(entry.key.tile, entry.key.tile, @priority_areas)
  }

  @order.entries().map(entry => entry.key.tile)
}

spec fn is_urgent(tile: Tile, areas: List<PriorityArea>, urgency: Int) -> Bool {
  any area in areas { tile.overlaps(area.tile) and area.urgency >= urgency }
}

spec fn are_multiplied(multiplied: [PriorityArea], areas: [PriorityArea], factor: Int) -> Bool {
  multiplied.size == areas.size and every i, area in areas {
    multiplied[i].tile == area.tile and multiplied[i].urgency == area.urgency * factor
  }
}

spec fn is_strongest(best: Pull, tile: Tile, urgency: Int, areas: [PriorityArea]) -> Bool {
  (any area in areas { area.draws(tile, urgency) and pull(tile, area) == best })
    and every area in areas {
      not (area.draws(tile, urgency) and pull(tile, area).is_stronger_by_rule(best))
    }
}
