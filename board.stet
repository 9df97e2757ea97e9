// The squares of a project. The rules that must always hold are claims on Board, so no policy for
// choosing work can break them.

must only panic explicitly

import ./problem { Problem }
import ./tile { Spot, Tile, deepest_zoom, tiles_nest }

pub type Stage = to_trace

pub data Square { stage: Stage = :to_trace }

pub type Board {
  // The project area, as the tiles that it began with.
  pub readonly area: List<Tile>,
  pub readonly squares: Map<Tile, Square>,
}
  // The squares cover the area, and nothing else.
  claim every spot: Spot {
    is_in(@area, spot) == any tile, _ in @squares { tile.covers(spot) }
  }
  // No spot is covered twice.
  claim every spot: Spot {
    every a, _ in @squares {
      every b, _ in @squares {
        if a.covers(spot) and b.covers(spot) { a == b }
      }
    }
  }
  claim every method { @area == old @area }

spec fn is_in(area: [Tile], spot: Spot) -> Bool {
  any tile in area { tile.covers(spot) }
}

// A tile that's listed twice counts once.
pub fn Board.new(area: [Tile]) -> Board fails Problem {
  claim if succeeds { result.area == area }

  if area.is_empty() { fail :empty_area }
  var squares = Map<Tile, Square>()
  for tile in area { squares[tile] = Square {} }
  if squares.any((tile, _) => is_inside_another(tile, squares)) { fail :overlapping_area }

  prove every spot: Spot {
    every a, _ in squares {
      every b, _ in squares {
        if a.covers(spot) and b.covers(spot) and a.zoom <= b.zoom { a == b }
      }
    }
  } by {
    tiles_nest(a, b, spot)
  }

  Board { area, squares }
}

fn is_inside_another(tile: Tile, squares: Map<Tile, Square>) -> Bool {
  claim every other, _ in squares {
    if other.zoom < tile.zoom and tile.ancestor(other.zoom) == other { result }
  }

  for zoom in 0..tile.zoom {
    if squares.has(tile.ancestor(zoom)) { return true }
  }

  false
}

pub fn Board.split(edit self, tile: Tile) {
  require @squares.has(tile), tile.zoom < deepest_zoom

  square = @squares[tile]
  [north_west, north_east, south_west, south_east] = tile.quarters()
  @squares.swap_remove(tile)
  @squares[north_west] = square
  @squares[north_east] = square
  @squares[south_west] = square
  @squares[south_east] = square
}
