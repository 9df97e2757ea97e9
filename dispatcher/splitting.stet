// Splits crowded squares into quarters.

part of dispatcher

// Records how many roads and buildings the server counts in a square. If that splits it, this
// returns the quarters, to be counted in turn. A crowded square that's out, or already traced, is
// split when it next waits for tracing.
export fn Dispatcher.set_features(edit self, square: Address, count: u64) -> List<Address>
    fails Problem {
  claim succeeds == (square.tile() is some(tile) and (old @board.squares).has(tile))
  claim if succeeds and square.tile() is some(tile) {
    is_crowded = count > @settings.max_features
    @keeps_other_squares(old self, tile)
      and if is_crowded and (old self).is_ready_to_split(tile) {
        not @board.squares.has(tile)
          and result.size == 4
          and every i in 0..4 { result[i].tile() == tile.quarters()[i] }
      } else {
        @board.squares.get(tile) == Square { ..(old @board.squares)[tile], is_crowded }
          and result.is_empty()
      }
  }

  tile = checked_tile(square)
  if not @board.squares.has(tile) { fail :unknown_square }

  @board.set_crowded(tile, count > u64(@settings.max_features))
  @split_if_crowded(tile)
  if @board.squares.has(tile) { [] } else { tile.quarters().map(quarter => quarter.address()) }
}

fn Dispatcher.split_if_crowded(edit self, tile: Tile) {
  require @board.squares.has(tile)
  claim @keeps_other_squares(old self, tile)
  claim @board.has_reached(tile, (old @board).squares[tile].stage)
  claim if (old self).has_split_all_crowded_but(tile) { @has_split_all_crowded() }
  claim identical(@board.leases, old @board.leases)
  claim if (old @board).squares[tile].is_crowded and (old self).is_ready_to_split(tile) {
    not @board.squares.has(tile) and every other, square in @board.squares {
      (old @board.squares).has(other) or not square.is_crowded
    }
  } else {
    identical(self, old self)
  }

  if @needs_split(tile) {
    proof quarters_are_not_squares(@board, tile)
    @board.split(tile)
    @ranking.split(tile)

    // For the proof: each square is as it was, or is a quarter with this one's history.
    prove every other, square in @board.squares {
      (old @board.squares).get(other) == square
        or square == Square { ..(old @board.squares)[tile], is_crowded: false }
    }
  }
}

fn Dispatcher.needs_split(self, tile: Tile) -> Bool {
  require @board.squares.has(tile)

  square = @board.squares[tile]
  is_waiting = square.stage is :to_trace and not @board.leases.has(tile)
  square.is_crowded and is_waiting and @can_split(tile)
}

fn Dispatcher.can_split(self, tile: Tile) -> Bool { tile.zoom < @settings.max_zoom }
