// The terms that ranking.stet's claims are written in.

part of ranking

// The nearer goes first, then the more urgent, then the one nearer its place's center.
spec fn Pull.is_stronger_than(self, other: Pull) -> Bool {
  @distance.is_less_than(other.distance)
    or (not other.distance.is_less_than(@distance) and @tie_break() < other.tie_break())
}

spec fn is_right(key: SortKey, places: List<Place>) -> Bool {
  opaque

  key == sort_key(key.tile, places)
}

pub spec fn is_more_urgent(a: Tile, b: Tile, places: List<Place>) -> Bool {
  opaque

  sort_key(a, places) < sort_key(b, places)
}

pub spec fn Ranking.has(self, tile: Tile) -> Bool {
  opaque

  @order.has(sort_key(tile, @places))
}

pub spec fn Ranking.tiles(self) -> List<Tile> {
  // Each square is listed once, after all that are more urgent, and before none of them.
  claim every tile: Tile { result.has(tile) == @has(tile) }
  claim every i in 0..result.size {
    every j in 0..i { is_more_urgent(result[j], result[i], @places) }
  }

  claim every i in 0..result.size {
    every j in 0..=i { not is_more_urgent(result[i], result[j], @places) }
  }

  prove every i, later in @order.entries() {
    every j in 0..i {
      is_more_urgent(@order.entries()[j].key.tile, later.key.tile, @places)
        and not is_more_urgent(later.key.tile, @order.entries()[j].key.tile, @places)
    }
  } by {
    keys_give_the_order(@order.entries()[j].key, later.key, @places)
  }

  prove every entry in @order.entries() {
    not is_more_urgent(entry.key.tile, entry.key.tile, @places)
  }

  @order.entries().map(entry => entry.key.tile)
}

spec fn is_urgent(tile: Tile, places: List<Place>, urgency: Int) -> Bool {
  any place in places { tile.overlaps(place.tile) and place.urgency >= urgency }
}

spec fn are_multiplied(multiplied: [Place], places: [Place], factor: Int) -> Bool {
  multiplied.size == places.size and every i, place in places {
    multiplied[i].tile == place.tile and multiplied[i].urgency == place.urgency * factor
  }
}

spec fn is_strongest(best: Pull, tile: Tile, urgency: Int, places: [Place]) -> Bool {
  (any place in places { place.draws(tile, urgency) and pull(tile, place) == best })
    and every place in places {
      not (place.draws(tile, urgency) and pull(tile, place).is_stronger_than(best))
    }
}
