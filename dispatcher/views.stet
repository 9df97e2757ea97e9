// Shows the server how the project stands.

part of dispatcher

pub data SquareView {
  tile: Address,
  stage: Stage,
  assignment: Assignment?,
  // Who last reported it traced, not counting void reports.
  tracer: VolunteerId?,
  // Whose approval finished it, for as long as it stays finished.
  approver: VolunteerId?,
}

// Lists the squares, most urgent first.
export fn Dispatcher.squares(self) -> List<SquareView> {
  // The ranking has each square once, in order.
  claim result.size == @ranking.tiles().size
  claim every i, view in result { @is_view_of(view, @ranking.tiles()[i]) }

  // No spot without imagery, or that waits for an approval, is shown as finished.
  claim every view in result {
    if view.stage is :finished and view.tile.tile() is some(tile) {
      every spot: Spot {
        if tile.covers(spot) {
          not @board.lacks_imagery(spot) and not @board.awaits_approval(spot)
        }
      }
    }
  }

  @ranking.list().map(tile => @view(tile))
}

fn Dispatcher.view(self, tile: Tile) -> SquareView {
  require @board.squares.has(tile)

  square = @board.squares[tile]
  SquareView {
    tile: tile.address(),
    stage: square.stage,
    assignment: if @board.leases.has(tile) { @assignment(tile) } else { none },
    tracer: square.traced_by,
    approver: square.approved_by,
  }
}

// Areas of the map, in tiles of zoom 30, so that a split changes none of them.
pub data Progress {
  total: Int = 0,
  finished: Int = 0,
  no_imagery: Int = 0,
  // The part of the finished area that has an approver.
  approved: Int = 0,
}

export fn Dispatcher.progress(self) -> Progress {
  claim result.total == @spots_in(Stage.all)
  claim result.finished == @spots_in([:finished])
  claim result.no_imagery == @spots_in([:no_imagery])
  claim result.approved == @approved_spots()

  // What lacks imagery is never counted as finished too, and what's approved always is.
  claim result.finished + result.no_imagery <= result.total
  claim result.approved <= result.finished

  var total = 0, finished = 0, no_imagery = 0, approved = 0
  for tile, square in @board.squares {
    area = tile.spot_count()
    total = total.checked_add(area) else panic("the squares fit in the world")
    if square.stage is :finished { finished += area }
    if square.stage is :no_imagery { no_imagery += area }
    if square.approved_by is not none { approved += area }
  }

  Progress { total, finished, no_imagery, approved }
}

// The share of a volunteer's squares that now go for review.
export fn Dispatcher.review_percent(self, id: VolunteerId) -> Int fails Problem {
  claim if @volunteers.get(id) is some(known) {
    succeeds and result == known.review_percent()
  } else {
    fails
  }

  volunteer = @volunteers.get(id) else fail :unknown_volunteer
  volunteer.review_percent()
}
