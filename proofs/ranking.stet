// The lemmas behind ranking.stet's claims.

part of ranking

proof fn keys_give_the_order(a: SortKey, b: SortKey, places: List<Place>) {
  require a == sort_key(a.tile, places), b == sort_key(b.tile, places), a < b
  claim is_more_urgent(a.tile, b.tile, places) and not is_more_urgent(b.tile, a.tile, places)
}

proof fn ranks_are_exact(a: Pull, b: Pull) {
  claim (a.rank() < b.rank()) == a.is_stronger_than(b)

  digits_keep_the_order(a.distance, b.distance)
}

proof fn pulls_are_ordered(a: Pull, b: Pull, c: Pull) {
  claim if a.is_stronger_than(b) and b.is_stronger_than(c) { a.is_stronger_than(c) }

  ranks_are_exact(a, b)
  ranks_are_exact(b, c)
  ranks_are_exact(a, c)
}

proof fn only_equal_pulls_tie(a: Pull, b: Pull) {
  claim a == b or a.is_stronger_than(b) or b.is_stronger_than(a)
}

spec fn Pull.is_multiple_of(self, other: Pull, factor: Int) -> Bool {
  @distance.squared == other.distance.squared
    and @distance.divisor == other.distance.divisor * factor
    and @squared_distance_to_center == other.squared_distance_to_center
}

proof fn multiples_compare_alike(a: Pull, b: Pull, more_a: Pull, more_b: Pull, factor: Urgency) {
  require more_a.is_multiple_of(a, factor), more_b.is_multiple_of(b, factor)
  claim more_a.is_stronger_than(more_b) == a.is_stronger_than(b)

  spec left = a.distance.squared * (b.distance.divisor * b.distance.divisor)
  spec right = b.distance.squared * (a.distance.divisor * a.distance.divisor)
  prove more_a.distance.squared * (more_b.distance.divisor * more_b.distance.divisor)
    == left * (factor * factor)
  prove more_b.distance.squared * (more_a.distance.divisor * more_a.distance.divisor)
    == right * (factor * factor)
}

proof fn the_same_place_pulls_hardest(
  tile: Tile,
  places: List<Place>,
  multiplied: List<Place>,
  factor: Urgency,
) {
  require are_multiplied(multiplied, places, factor)
  claim match strongest_pull(tile, multiplied) {
    some(more) => strongest_pull(tile, places) is some(best) and more.is_multiple_of(best, factor)
    none => strongest_pull(tile, places) is none
  }

  spec urgency = urgency_of(tile, places)
  prove every i, place in places {
    multiplied[i].draws(tile, urgency_of(tile, multiplied)) == place.draws(tile, urgency)
  }

  prove every i, place in places {
    pull(tile, multiplied[i]).is_multiple_of(pull(tile, place), factor)
  }

  if strongest_pull(tile, multiplied) is some(more) and strongest_pull(tile, places) is some(best) {
    prove every i in 0..places.size {
      every j in 0..places.size {
        if places[i].draws(tile, urgency)
            and places[j].draws(tile, urgency)
            and pull(tile, places[i]) == best
            and pull(tile, multiplied[j]) == more {
          pull(tile, places[j]) == best
        }
      }
    } by {
      spec (x, y) = (pull(tile, places[i]), pull(tile, places[j]))
      multiples_compare_alike(x, y, pull(tile, multiplied[i]), pull(tile, multiplied[j]), factor)
      only_equal_pulls_tie(x, y)
    }
  }
}
