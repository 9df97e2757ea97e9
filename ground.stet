// A part of the map of any shape, which grows and shrinks by tiles of any size. It's a tree of
// quarters, so a change follows one path down, however many pieces there are.

part terms/ground, proofs/ground

must only panic explicitly

import ./tile { Spot, Tile, deepest_zoom, is_covered, tiles_nest, world }

// The root is the smallest tile that holds the ground, so a whole tile takes no tree at all.
pub type Ground { root: Tile = world, shape: Shape = :bare }
  claim @shape.is_tidy(@root)
  claim if @shape is :bare { @root == world } else { @shape.only_quarter() is none }

pub const no_ground = Ground {}

// How much of a tile is ground. The parts are in the order of its quarters.
type Shape = bare | whole | mixed(Box<[Shape; 4]>)

pub fn Ground.is_empty(self) -> Bool {
  claim result == every spot: Spot { not @covers(spot) }

  proof is_what_it_seems(@shape, @root)
  @shape is :bare
}

pub fn Ground.lies_in(self, region: Tile) -> Bool {
  claim result == every spot: Spot {
    if @covers(spot) { region.covers(spot) }
  }

  proof the_root_is_smallest(self, region)
  @shape is :bare or region.contains(@root)
}

pub fn Ground.add(edit self, added: Tile) {
  claim every spot: Spot {
    @covers(spot) == ((old self).covers(spot) or added.covers(spot))
  }

  var root = if @shape is :bare { added } else { @root }, shape = replace(edit @shape, :bare)
  while root.zoom > 0 and not root.contains(added) { (root, shape) = widened(root, shape) }

  shape.paint(root, added, true)
  self = trimmed(root, shape)
}

pub fn Ground.remove(edit self, hole: Tile) {
  claim every spot: Spot {
    @covers(spot) == ((old self).covers(spot) and not hole.covers(spot))
  }

  var shape = replace(edit @shape, :bare)
  shape.paint(@root, hole, false)
  self = trimmed(@root, shape)
}

// Returns the same ground as a shape of the next larger tile.
fn widened(tile: Tile, take shape: Shape) -> (Tile, Shape) {
  proved require shape.is_tidy(tile), shape is not :bare, tile.zoom > 0
  claim result.1.is_tidy(result.0) and result.1 is not :bare
  claim every spot: Spot {
    result.1.covers(result.0, spot) == (old shape).covers(tile, spot)
  }

  parent = tile.ancestor(tile.zoom - 1)
  at = tile.x % 2 + tile.y % 2 * 2
  prove parent.quarters()[at] == tile
  var parts: [Shape; 4] = [:bare, :bare, :bare, :bare]
  parts[at] = shape
  (parent, :mixed(Box.of(parts)))
}

// Moves the root down for as long as one quarter holds all the ground.
fn trimmed(root: Tile, take shape: Shape) -> Ground {
  proved require shape.is_tidy(root)
  claim every spot: Spot { result.covers(spot) == shape.covers(root, spot) }

  if shape is :bare { return Ground {} }
  if shape.only_quarter() is some(i) and edit shape is :mixed(parts) {
    return trimmed(root.quarters()[i], replace(edit parts[i], :bare))
  }

  Ground { root, shape }
}

// Returns which quarter has ground, if just one does.
fn Shape.only_quarter(self) -> Int? {
  :mixed(parts) = self else return none
  match parts {
    [_, :bare, :bare, :bare] => 0
    [:bare, _, :bare, :bare] => 1
    [:bare, :bare, _, :bare] => 2
    [:bare, :bare, :bare, _] => 3
    else => none
  }
}

// Adds or removes the part of a region that lies in this shape's tile.
fn Shape.paint(edit self, tile: Tile, region: Tile, is_ground: Bool) {
  proved require @is_tidy(tile)
  claim @is_tidy(tile)
  claim every spot: Spot {
    @covers(tile, spot)
      == if region.covers(spot) {
        is_ground and tile.covers(spot)
      } else {
        (old self).covers(tile, spot)
      }
  }

  fill: Shape = if is_ground { :whole } else { :bare }
  if self == fill or not region.overlaps(tile) { return }
  if region.contains(tile) {
    self = fill
    return
  }

  if self is not :mixed(_) { self = :mixed(Box.of([self, self, self, self])) }
  if edit self is :mixed(parts) {
    for i, quarter in tile.quarters() { parts[i].paint(quarter, region, is_ground) }
    if parts.all(part => part == fill) { self = fill }
  }
}

// Adds the tiles that are wholly ground to a list.
fn Shape.list(self, tile: Tile, edit tiles: List<Tile>) {
  proved require @is_tidy(tile)
  claim every spot: Spot {
    is_covered(tiles, spot) == (is_covered(old tiles, spot) or @covers(tile, spot))
  }

  match self {
    :bare => {}
    :whole => tiles.push(tile)
    :mixed(parts) => {
      for i, quarter in tile.quarters() { parts[i].list(quarter, edit tiles) }
    }
  }
}

// Ground is saved as a list of tiles, which may be in any order.
pub data Pieces { tiles: List<Tile> = [] }

pub Ground is StandIn {
  is_lossless = true

  fn stand_in(self) -> Pieces {
    claim result.make_up(self)

    var tiles = List<Tile>()
    @shape.list(@root, edit tiles)
    Pieces { tiles }
  }

  fn from_stand_in(take pieces: Pieces) -> Ground? {
    claim result is some(ground) and (old pieces).make_up(ground)
    claim every other: Ground {
      if (old pieces).make_up(other) { result == other }
    }

    var ground = Ground {}
    for at, tile in pieces.tiles {
      invariant every spot: Spot { ground.covers(spot) == is_covered(pieces.tiles[..at], spot) }

      ground.add(tile)
    }

    prove every other: Ground {
      if pieces.make_up(other) { ground == other }
    } by {
      ground_has_one_form(ground, other)
    }

    ground
  }
}
