// The lemmas behind the dispatcher's claims.

part of dispatcher

// Taking back the squares whose time is up doesn't change which task a square is due for.
proof fn expiry_keeps_the_task(
  before: Dispatcher,
  expired: Dispatcher,
  tile: Tile,
  task: Task,
  now: Moment,
) {
  require expired.is_up_to_date(before, tile, now), expired.is_due_for(tile, task)
  claim before.is_due_for(tile, task)

  // It's still a square, so it wasn't split.
  if tile.zoom < deepest_zoom { quarters_are_not_squares(expired.board, tile) }
}

// Handing out a square that was there before the expiry leaves the others as the expiry left them.
proof fn handing_out_undoes_no_expiry(
  before: Dispatcher,
  expired: Dispatcher,
  after: Dispatcher,
  tile: Tile,
  now: Moment,
) {
  require before.board.squares.has(tile), expired.board.squares.has(tile)
  require every other, _ in before.board.squares { expired.is_up_to_date(before, other, now) }
  require expired.keeps_crowded(before), after.keeps_crowded(expired)
  require after.board.differs_only_at(expired.board, tile)
  claim every other, _ in before.board.squares {
    other == tile or after.is_up_to_date(before, other, now)
  }

  claim after.keeps_crowded(before)

  // It's none of the quarters that the expiry made.
  a_square_is_no_quarter_of_another(before.board, tile)
}
