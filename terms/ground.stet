// The terms that ground.stet's claims are written in.

part of ground

pub spec fn Ground.covers(self, spot: Spot) -> Bool {
  opaque

  @shape.covers(@root, spot)
}

spec fn Shape.covers(self, tile: Tile, spot: Spot) -> Bool {
  claim if result { tile.covers(spot) }
  decreases deepest_zoom - tile.zoom

  match self {
    :bare => false
    :whole => tile.covers(spot)
    :mixed(parts) => tile.zoom < deepest_zoom
      and any i in 0..4 { parts[i].covers(tile.quarters()[i], spot) }
  }
}

// Only a tile that's partly ground is cut into quarters.
spec fn Shape.is_tidy(self, tile: Tile) -> Bool {
  opaque

  decreases deepest_zoom - tile.zoom

  :mixed(parts) = self else return true
  tile.zoom < deepest_zoom
    and (any i in 0..4 { parts[i] is not :bare })
    and (any i in 0..4 { parts[i] is not :whole })
    and every i in 0..4 { parts[i].is_tidy(tile.quarters()[i]) }
}

spec fn Pieces.make_up(self, ground: Ground) -> Bool {
  every spot: Spot { ground.covers(spot) == is_covered(@tiles, spot) }
}
