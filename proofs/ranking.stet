// The lemmas behind ranking.stet's claims.

part of ranking

proof fn keys_give_the_order(a: SortKey, b: SortKey, areas: List<PriorityArea>) {
  require a == sort_key(a.tile, areas), b == sort_key(b.tile, areas), a < b
  claim is_more_urgent(a.tile, b.tile, areas) and not is_more_urgent(b.tile, a.tile, areas)
}

proof fn pull_keys_are_exact(a: Pull, b: Pull) {
  claim (a.key() < b.key()) == a.is_stronger_by_rule(b)

  digits_keep_the_order(a.distance, b.distance)
}

proof fn pulls_are_ordered(a: Pull, b: Pull, c: Pull) {
  claim if a.is_stronger_by_rule(b) and b.is_stronger_by_rule(c) { a.is_stronger_by_rule(c) }

  pull_keys_are_exact(a, b)
  pull_keys_are_exact(b, c)
  pull_keys_are_exact(a, c)
}

proof fn only_equal_pulls_tie(a: Pull, b: Pull) {
  claim a == b or a.is_stronger_by_rule(b) or b.is_stronger_by_rule(a)
}

spec fn Pull.is_multiple_of(self, other: Pull, factor: Int) -> Bool {
  @distance.squared == other.distance.squared
    and @distance.divisor == other.distance.divisor * factor
    and @squared_distance_to_middle == other.squared_distance_to_middle
}

proof fn multiples_compare_alike(a: Pull, b: Pull, more_a: Pull, more_b: Pull, factor: Urgency) {
  require more_a.is_multiple_of(a, factor), more_b.is_multiple_of(b, factor)
  claim more_a.is_stronger_by_rule(more_b) == a.is_stronger_by_rule(b)

  spec left = a.distance.squared * (b.distance.divisor * b.distance.divisor)
  spec right = b.distance.squared * (a.distance.divisor * a.distance.divisor)
  prove more_a.distance.squared * (more_b.distance.divisor * more_b.distance.divisor)
    == left * (factor * factor)
  prove more_b.distance.squared * (more_a.distance.divisor * more_a.distance.divisor)
    == right * (factor * factor)
}

proof fn the_same_area_pulls_hardest(
  tile: Tile,
  areas: List<PriorityArea>,
  multiplied: List<PriorityArea>,
  factor: Urgency,
) {
  require are_multiplied(multiplied, areas, factor)
  claim match strongest_pull(tile, multiplied) {
    some(more) => strongest_pull(tile, areas) is some(best) and more.is_multiple_of(best, factor)
    none => strongest_pull(tile, areas) is none
  }

  spec urgency = urgency_of(tile, areas)
  prove every i, area in areas {
    multiplied[i].draws(tile, urgency_of(tile, multiplied)) == area.draws(tile, urgency)
  }

  prove every i, area in areas {
    pull(tile, multiplied[i]).is_multiple_of(pull(tile, area), factor)
  }

  if strongest_pull(tile, multiplied) is some(more) and strongest_pull(tile, areas) is some(best) {
    prove every i in 0..areas.size {
      every j in 0..areas.size {
        if areas[i].draws(tile, urgency)
            and areas[j].draws(tile, urgency)
            and pull(tile, areas[i]) == best
            and pull(tile, multiplied[j]) == more {
          pull(tile, areas[j]) == best
        }
      }
    } by {
      spec (x, y) = (pull(tile, areas[i]), pull(tile, areas[j]))
      multiples_compare_alike(x, y, pull(tile, multiplied[i]), pull(tile, multiplied[j]), factor)
      only_equal_pulls_tie(x, y)
    }
  }
}
