// A part of the map of any shape, which grows and shrinks by tiles of any size.

must only panic explicitly

import ./tile { Spot, Tile }

pub data Ground { tiles: List<Tile> = [] }

pub spec fn Ground.covers(self, spot: Spot) -> Bool {
  any tile in @tiles { tile.covers(spot) }
}

pub fn Ground.is_empty(self) -> Bool {
  claim result == every spot: Spot { not @covers(spot) }

  prove every tile in @tiles { @covers(tile.corner()) }
  @tiles.is_empty()
}

pub fn Ground.lies_in(self, region: Tile) -> Bool {
  claim result == every spot: Spot {
    if @covers(spot) { region.covers(spot) }
  }

  @tiles.all(tile => region.contains(tile))
}

// No tile is kept inside another, so adding the same ground again takes no more room.
pub fn Ground.add(edit self, added: Tile) {
  claim every spot: Spot {
    @covers(spot) == ((old self).covers(spot) or added.covers(spot))
  }

  if @tiles.any(tile => tile.contains(added)) { return }
  @tiles.retain(tile => not added.contains(tile))
  @tiles.push(added)
}

pub fn Ground.remove(edit self, hole: Tile) {
  claim every spot: Spot {
    @covers(spot) == ((old self).covers(spot) and not hole.covers(spot))
  }

  cut = @tiles.filter(tile => tile.overlaps(hole))
  @tiles.retain(tile => not tile.overlaps(hole))
  for tile in cut { @add_around(tile, hole) }
}

// Adds what's left of a tile around a hole, which takes three tiles for each zoom between them.
fn Ground.add_around(edit self, tile: Tile, hole: Tile) {
  claim every spot: Spot {
    @covers(spot) == ((old self).covers(spot) or (tile.covers(spot) and not hole.covers(spot)))
  }

  if not tile.overlaps(hole) {
    @tiles.push(tile)
  } else if not hole.contains(tile) {
    for quarter in tile.quarters() { @add_around(quarter, hole) }
  }
}
