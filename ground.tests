import random
import ./helpers { at }
import ./tile { world_side }

// The cells that a tile takes up on a map of 16 by 16.
fn cells(tile: Tile) -> List<(Int, Int)> {
  side = 16 >> tile.zoom
  List.filled_by(side * side, i => (tile.x * side + i % side, tile.y * side + i / side))
}

test "ground holds each cell that was added and not removed since, once" (seed: u64) {
  var rng = random.new(seed), ground = Ground {}, expected = Set<(Int, Int)>()
  for _ in 0..60 {
    zoom = rng.below(5)
    tile = at(zoom, rng.below(1 << zoom), rng.below(1 << zoom))
    if rng.below(2) == 0 {
      ground.add(tile)
      expected.extend(cells(tile))
    } else {
      ground.remove(tile)
      for cell in cells(tile) { expected.swap_remove(cell) }
    }

    expect ground.stand_in().tiles.flat_map(piece => cells(piece)).sorted()
      == expected.keys().sorted()
    expect ground.is_empty() == expected.is_empty()
    expect Ground.from_stand_in(Pieces { tiles: expected.keys().map(((x, y)) => at(4, x, y)) })
      == ground
  }
}

test "the smallest hole in the largest tile leaves three tiles at each zoom" {
  var ground = Ground {}
  ground.add(world)
  ground.remove(at(30, world_side - 1, 12345))
  expect ground.stand_in().tiles.size == 90
  expect ground.stand_in().tiles.sum(tile => tile.spot_count()) == world.spot_count() - 1
}
