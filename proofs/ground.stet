// The lemmas behind ground.stet's claims.

part of ground

proof fn is_what_it_seems(shape: Shape, tile: Tile) {
  require shape.is_tidy(tile)
  claim (shape is :bare) == every spot: Spot { not shape.covers(tile, spot) }
  claim (shape is :whole) == every spot: Spot { shape.covers(tile, spot) == tile.covers(spot) }
  decreases deepest_zoom - tile.zoom

  prove tile.covers(tile.corner())

  if shape is :mixed(parts) {
    is_what_it_seems(parts[0], tile.quarters()[0])
    is_what_it_seems(parts[1], tile.quarters()[1])
    is_what_it_seems(parts[2], tile.quarters()[2])
    is_what_it_seems(parts[3], tile.quarters()[3])
    quarters_keep_to_themselves(shape, tile)
  }
}

proof fn quarters_keep_to_themselves(shape: Shape, tile: Tile) {
  require tile.zoom < deepest_zoom
  claim if shape is :mixed(parts) {
    every i in 0..4 {
      every spot: Spot {
        quarter = tile.quarters()[i]
        parts[i].covers(quarter, spot) == (quarter.covers(spot) and shape.covers(tile, spot))
      }
    }
  }
}

proof fn shapes_have_one_form(a: Shape, b: Shape, tile: Tile) {
  require a.is_tidy(tile), b.is_tidy(tile)
  require every spot: Spot { a.covers(tile, spot) == b.covers(tile, spot) }
  claim a == b
  decreases deepest_zoom - tile.zoom

  is_what_it_seems(a, tile)
  is_what_it_seems(b, tile)
  if a is :mixed(ours) and b is :mixed(theirs) {
    quarters_keep_to_themselves(a, tile)
    quarters_keep_to_themselves(b, tile)
    prove every i in 0..4 { ours[i] == theirs[i] } by {
      shapes_have_one_form(ours[i], theirs[i], tile.quarters()[i])
    }
  }
}

proof fn the_root_is_smallest(ground: Ground, region: Tile) {
  claim if ground.shape is not :bare and every spot: Spot {
    if ground.covers(spot) { region.covers(spot) }
  } {
    region.contains(ground.root)
  }

  spec root = ground.root
  if ground.shape is :mixed(parts) and every spot: Spot {
    if ground.covers(spot) { region.covers(spot) }
  } {
    quarters_keep_to_themselves(ground.shape, root)
    prove every i in 0..4 { parts[i] is :bare or region.overlaps(root.quarters()[i]) } by {
      is_what_it_seems(parts[i], root.quarters()[i])
    }

    prove every i in 0..4 {
      every j in 0..i {
        parts[i] is :bare or parts[j] is :bare or region.contains(root)
      }
    } by {
      two_quarters_span_a_tile(region, root, i, j)
    }
  }
}

proof fn two_quarters_span_a_tile(region: Tile, tile: Tile, i: Int, j: Int) {
  require tile.zoom < deepest_zoom, 0 <= j < i < 4
  claim if region.overlaps(tile.quarters()[i]) and region.overlaps(tile.quarters()[j]) {
    region.contains(tile)
  }

  spec (a, b) = (tile.quarters()[i], tile.quarters()[j])
  prove every spot: Spot {
    if region.covers(spot) and a.covers(spot) and region.zoom <= tile.zoom { region.contains(tile) }
  } by {
    tiles_nest(region, tile, spot)
  }

  prove every spot: Spot {
    if region.covers(spot) and a.covers(spot) and region.zoom > tile.zoom { a.contains(region) }
  } by {
    tiles_nest(a, region, spot)
  }
}

proof fn ground_has_one_form(a: Ground, b: Ground) {
  require every spot: Spot { a.covers(spot) == b.covers(spot) }
  claim a == b

  is_what_it_seems(a.shape, a.root)
  is_what_it_seems(b.shape, b.root)
  the_root_is_smallest(a, b.root)
  the_root_is_smallest(b, a.root)
  prove a.root == b.root
  shapes_have_one_form(a.shape, b.shape, a.root)
}
