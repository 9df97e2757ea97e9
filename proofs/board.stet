// The lemmas behind board.stet's claims.

part of board

// No quarter of a square is a square too, since its corner would be covered twice.
pub proof fn quarters_are_not_squares(board: Board, tile: Tile) {
  require board.squares.has(tile), tile.zoom < deepest_zoom
  claim every quarter in tile.quarters() { not board.squares.has(quarter) }

  prove every quarter in tile.quarters() { tile.covers(quarter.corner()) }
}

pub proof fn a_square_is_no_quarter_of_another(board: Board, tile: Tile) {
  require board.squares.has(tile)
  claim every other, _ in board.squares {
    if other.zoom < deepest_zoom { not other.quarters().has(tile) }
  } by {
    quarters_are_not_squares(board, other)
  }
}

// Each spot's square in `from` has one with the same history in `to`.
spec fn hands_history_on(from: Map<Tile, Square>, to: Map<Tile, Square>) -> Bool {
  opaque

  every spot: Spot {
    every tile, was in from {
      if tile.covers(spot) {
        any heir, square in to {
          heir.covers(spot) and square == Square { ..was, is_crowded: square.is_crowded }
        }
      }
    }
  }
}

proof fn a_split_hands_history_on(before: Map<Tile, Square>, after: Map<Tile, Square>, tile: Tile) {
  require before.has(tile), tile.zoom < deepest_zoom
  require every other, _ in after {
    tile.quarters().has(other) or (other != tile and before.has(other))
  }

  require every quarter in tile.quarters() {
    after.get(quarter) == Square { ..before[tile], is_crowded: false }
  }

  require every other, was in before { other == tile or after.get(other) == was }
  claim hands_history_on(before, after)
  claim hands_history_on(after, before)
}

proof fn history_goes_with_the_ground(before: Board, after: Board) {
  require hands_history_on(before.squares, after.squares),
    hands_history_on(after.squares, before.squares)
  claim after.keeps_authors(before)
  claim after.keeps_rejecters(before)
  claim after.keeps_bars(before)
  claim after.keeps_reviews_due(before)
  claim after.keeps_missing_imagery(before)
  claim after.loses_no_imagery(before)
}
