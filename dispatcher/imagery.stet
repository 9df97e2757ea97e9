// Sets squares aside when their pictures are lost, and brings them back when new ones come.

part of dispatcher

// Says that a region's pictures are unusable. That sets aside every square that it overlaps, even a
// finished one.
export fn Dispatcher.lose_imagery(edit self, region: Address) fails Problem {
  claim if region.tile() is some(lost) {
    every tile, square in @board.squares {
      if lost.overlaps(tile) { square.stage is :no_imagery }
    }
  }

  claim if region.tile() is some(lost) {
    every tile, was in old @board.squares { lost.overlaps(tile) or @board.squares.get(tile) == was }
  }

  // Just the project's ground in the region is added to what's lost.
  claim if region.tile() is some(lost) {
    every spot: Spot {
      @board.lacks_imagery(spot)
        == ((old @board).lacks_imagery(spot)
          or (lost.covers(spot) and is_covered(@board.area, spot)))
    }
  }

  claim succeeds == (region.tile() is not none)

  lost = checked_tile(region)
  tiles = @board.overlapping(lost)
  for at, tile in tiles {
    invariant every spot: Spot {
      @board.lacks_imagery(spot)
        == ((old @board).lacks_imagery(spot)
          or (lost.covers(spot) and is_covered(tiles[..at], spot)))
    }

    @board.lose_imagery(tile, lost)
  }
}

// Says that a region has usable pictures. A square that was set aside is traced afresh once all the
// ground that it lost has been regained, in pieces of any size.
export fn Dispatcher.regain_imagery(edit self, region: Address) fails Problem {
  claim if region.tile() is some(regained) {
    every tile, was in old @board.squares {
      @board.has_reached(tile, was.stage_after_regaining(regained))
    }
  }

  // The same, said of the ground: every spot in the region is cleared, and none outside it.
  claim if region.tile() is some(regained) {
    every spot: Spot {
      @board.lacks_imagery(spot) == ((old @board).lacks_imagery(spot) and not regained.covers(spot))
    }
  }

  claim succeeds == (region.tile() is not none)

  regained = checked_tile(region)
  tiles = @board.overlapping(regained)
  for at, tile in tiles {
    invariant @has_regained_just(old self, tiles[..at], regained)
    invariant @sets_nothing_aside(old self)
    invariant @keeps_uncrowded(old self)
    invariant every spot: Spot {
      @board.lacks_imagery(spot)
        == ((old @board).lacks_imagery(spot)
          and not (regained.covers(spot) and is_covered(tiles[..at], spot)))
    }

    proof a_square_is_no_quarter_of_another(old @board, tile)
    @regain_in(tile, regained)
  }
}

fn Dispatcher.regain_in(edit self, tile: Tile, region: Tile) {
  require @board.squares.has(tile)
  claim @keeps_other_squares(old self, tile)
  claim @board.has_reached(tile, (old @board.squares)[tile].stage_after_regaining(region))
  claim every spot: Spot {
    @board.lacks_imagery(spot)
      == ((old @board).lacks_imagery(spot) and not (tile.covers(spot) and region.covers(spot)))
  }

  claim identical(@board.leases, old @board.leases) and @keeps_void(old self)
  claim if (old self).has_split_all_crowded() { @has_split_all_crowded() }

  @board.regain_imagery(tile, region)
  @split_if_crowded(tile)
}
