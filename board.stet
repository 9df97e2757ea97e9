// The squares of a project. The rules that must always hold are claims on Board, so no policy for
// choosing work can break them.

part terms/board, proofs/board

must only panic explicitly

import ./branches { Branches }
import ./problem { Problem }
import ./recall { Recall }
import ./square { Lease, Square, Stage, Task, VolunteerId }
import ./tile { Spot, Tile, are_distinct, deepest_zoom, is_covered, tiles_nest }

pub type Board {
  // The project area, as the tiles that it began with.
  pub readonly area: List<Tile>,
  pub readonly squares: Map<Tile, Square>,
  // The squares that are out.
  pub readonly leases: Map<Tile, Lease> = Map(),
  branches: Branches,
}
  // No square is missed in a search by place.
  claim every tile, _ in @squares { @branches.lead_to(tile) }
  // The squares cover the area, and nothing else.
  claim every spot: Spot {
    is_covered(@area, spot) == any tile, _ in @squares { tile.covers(spot) }
  }
  // No spot is covered twice.
  claim every spot: Spot {
    every a, _ in @squares {
      every b, _ in @squares {
        if a.covers(spot) and b.covers(spot) { a == b }
      }
    }
  }
  claim every method { @area == old @area }
  // Squares that share an edge are never out for tracing together.
  claim every a, first in @leases {
    every b, second in @leases {
      if first.task is :trace and second.task is :trace { not a.shares_edge(b) }
    }
  }
  // Whoever traces a square is one of its authors, and whoever reviews it isn't.
  claim every tile, lease in @leases {
    @squares.get(tile) is some(square)
      and square.authors.has(lease.volunteer) == (lease.task is :trace)
  }
  // Work that's finished or up for review has a tracer, who is an author and so can't review it.
  claim every _, square in @squares {
    match square.traced_by {
      some(tracer) => square.authors.has(tracer)
      none => square.stage is not :to_review | :reviewing | :finished
    }
  }
  // Whoever last rejected a square is no author of it, so they aren't tracing it and may review it.
  claim every _, square in @squares {
    if square.rejected_by is some(id) { square.is_owed_review and not square.authors.has(id) }
  }
  // Only a finished square has an approver, who is no author of it.
  claim every _, square in @squares {
    if square.approved_by is some(id) { square.stage is :finished and not square.authors.has(id) }
  }
  // Nobody who's barred from a square is reviewing it, or has a verdict that stands there.
  claim every tile, lease in @leases {
    if lease.task is :review {
      @squares.get(tile) is some(square) and not square.barred.has(lease.volunteer)
    }
  }
  claim every _, square in @squares {
    every id in square.barred { square.approved_by != id and square.rejected_by != id }
  }
  // The last tracer goes on answering for a square until it's traced again.
  claim every method except [finish_tracing, split] {
    every tile, was in old @squares {
      @squares.has(tile) and @squares[tile].traced_by == was.traced_by
    }
  }
  // No author of any spot is forgotten, even in a split.
  claim every method { @keeps_authors(old self) }
  // A square is set aside exactly while some of its own ground is lost.
  claim every tile, square in @squares {
    (square.stage is :no_imagery) != square.lost.is_empty() and square.lost.lies_in(tile)
  }
  // Ground without imagery stays that way, and so unfinished, until new imagery is reported.
  claim every method except [regain_imagery] { @keeps_missing_imagery(old self) }
  claim every method except [lose_imagery] { @loses_no_imagery(old self) }
  // Only a review changes who last rejected any spot, so a split doesn't.
  claim every method except [approve, reject] { @keeps_rejecters(old self) }
  // Only a recall changes who's barred from any spot, so a split doesn't.
  claim every method except [recall] { @keeps_bars(old self) }
  // Only tracing or an approval finishes a square, and only lost imagery or a recall undoes that.
  claim every method except [finish_tracing, approve] { @finishes_nothing(old self) }
  claim every method except [lose_imagery, recall] { @keeps_finished(old self) }
  // Ground that was picked for review, rejected or recalled stays unfinished until it's approved.
  claim every method except [approve] { @keeps_reviews_due(old self) }
  claim every _, square in @squares {
    if square.is_owed_review { square.stage is not :finished }
  }
  // A square that's marked as crowded stays so through tracing, review and lost imagery.
  claim every method except [set_crowded, split] {
    every tile, was in old @squares { @squares.get(tile)?.is_crowded == was.is_crowded }
  }
  // A square is never left in progress with nobody on it.
  claim every tile, square in @squares {
    (if square.stage is :tracing { @leases.get(tile) is some(lease) and lease.task is :trace })
      and (if square.stage is :reviewing {
        @leases.get(tile) is some(lease) and lease.task is :review
      })
  }
  // Nor does it count as traced or finished while someone still has it out.
  claim every tile, _ in @leases { @squares[tile].stage is not :to_review | :finished }

// A tile that's listed twice counts once.
pub fn Board.new(area: [Tile]) -> Board fails Problem {
  claim succeeds
    == (not area.is_empty() and every a in area {
      every b in area { a == b or not a.overlaps(b) }
    })

  claim if succeeds { result.area == area and result.is_untouched() }

  if area.is_empty() { fail :empty_area }
  var squares = Map<Tile, Square>()
  for tile in area { squares[tile] = Square {} }
  prove every tile, _ in squares { area.has(tile) }
  if squares.any((tile, _) => is_inside_another(tile, squares)) { fail :overlapping_area }

  prove every spot: Spot {
    every a, _ in squares {
      every b, _ in squares {
        if a.covers(spot) and b.covers(spot) and a.zoom <= b.zoom { a == b }
      }
    }
  } by {
    tiles_nest(a, b, spot)
  }

  Board { area, squares, branches: Branches(area) }
}

fn is_inside_another(tile: Tile, squares: Map<Tile, Square>) -> Bool {
  claim every other, _ in squares {
    if other.zoom < tile.zoom and tile.ancestor(other.zoom) == other { result }
  }

  claim if result {
    any other, _ in squares { other != tile and other.overlaps(tile) }
  }

  for zoom in 0..tile.zoom {
    if squares.has(tile.ancestor(zoom)) { return true }
  }

  false
}

// Rebuilds a board from its saved fields, or returns none if they break a rule.
pub fn Board.restore(
  area: [Tile],
  take squares: Map<Tile, Square>,
  take leases: Map<Tile, Lease>,
) -> Board? {
  claim if result is some(board) {
    board.area == area and identical(board.squares, squares) and identical(board.leases, leases)
  }

  // Squares cover the area exactly once if splitting it can make just those squares.
  var cut = Board(area) catch _ { return none }
  for tile, _ in squares { split_down_to(edit cut, tile) }
  if not squares.all((tile, _) => cut.squares.has(tile)) { return none }
  if not cut.squares.all((tile, _) => squares.has(tile)) { return none }

  if not leases.all((tile, lease) => is_allowed(lease, squares.get(tile))) { return none }
  if leases.any(
    (tile, lease) => lease.task is :trace and cut.branches.borders_tracing(tile, leases)
  ) {
    return none
  }

  if not squares.all((tile, square) => is_attended(square, leases.get(tile))) { return none }
  if not squares.all((_, square) => has_sound_history(square)) { return none }
  if not squares.all((tile, square) => has_sound_imagery(tile, square)) { return none }
  Board { area, squares, leases, branches: cut.branches }
}

fn split_down_to(edit board: Board, tile: Tile) {
  proved require board.is_untouched()
  claim board.is_untouched()

  for zoom in 0..tile.zoom {
    invariant board.is_untouched()

    if board.squares.has(tile.ancestor(zoom)) { board.split(tile.ancestor(zoom)) }
  }
}

fn is_allowed(lease: Lease, held: Square?) -> Bool {
  square = held else return false
  match lease.task {
    :trace => square.authors.has(lease.volunteer)
    :review => not square.authors.has(lease.volunteer) and not square.barred.has(lease.volunteer)
  }
}

// Whether a square has the lease that its stage calls for.
fn is_attended(square: Square, lease: Lease?) -> Bool {
  match square.stage {
    :tracing => lease?.task == :trace
    :reviewing => lease?.task == :review
    :to_review | :finished => lease is none
    :to_trace | :no_imagery => true
  }
}

fn has_sound_history(square: Square) -> Bool {
  if square.is_owed_review and square.stage is :finished { return false }
  if square.rejected_by is some(id) and (square.authors.has(id) or not square.is_owed_review) {
    return false
  }

  if square.approved_by is some(id) and (square.authors.has(id) or square.stage is not :finished) {
    return false
  }

  if square.barred.any(id => square.approved_by == id or square.rejected_by == id) { return false }
  match square.traced_by {
    some(tracer) => square.authors.has(tracer)
    none => square.stage is not :to_review | :reviewing | :finished
  }
}

fn has_sound_imagery(tile: Tile, square: Square) -> Bool {
  (square.stage is :no_imagery) != square.lost.is_empty() and square.lost.lies_in(tile)
}

pub fn Board.overlapping(self, region: Tile) -> List<Tile> {
  claim every tile: Tile {
    result.has(tile) == (@squares.has(tile) and region.overlaps(tile))
  }

  claim are_distinct(result)

  @branches.find(@squares, region)
}

pub fn Board.set_crowded(edit self, tile: Tile, is_crowded: Bool) {
  require @squares.has(tile)
  claim @differs_only_at(old self, tile)
  claim @squares[tile] == Square { ..(old @squares)[tile], is_crowded }

  @squares[tile].is_crowded = is_crowded
}

// The quarters inherit the square's history. Whether they're crowded isn't known yet.
pub fn Board.split(edit self, tile: Tile) {
  require @squares.has(tile), not @leases.has(tile), tile.zoom < deepest_zoom
  require @squares[tile].stage is :to_trace
  claim every other: Tile {
    @squares.has(other)
      == (tile.quarters().has(other) or (other != tile and (old @squares).has(other)))
  }

  claim every quarter in tile.quarters() {
    @squares.get(quarter) == Square { ..(old @squares)[tile], is_crowded: false }
  }

  claim every other, was in old @squares { other == tile or @squares.get(other) == was }

  proof quarters_are_not_squares(self, tile)

  square = Square { ..@squares[tile], is_crowded: false }
  [north_west, north_east, south_west, south_east] = tile.quarters()
  @squares.swap_remove(tile)
  @squares[north_west] = square
  @squares[north_east] = square
  @squares[south_west] = square
  @squares[south_east] = square
  @branches.split(tile)

  prove every quarter in tile.quarters() {
    @squares.get(quarter) == Square { ..(old @squares)[tile], is_crowded: false }
  }

  prove every other, was in old @squares { other == tile or @squares.get(other) == was }
  proof a_split_hands_history_on(old @squares, @squares, tile)
  proof history_goes_with_the_ground(old self, self)
}

// Returns the task that a square waits for, unless its history or a neighbor closes it to this
// volunteer. The board doesn't know who's experienced, so `Dispatcher.task_for` adds that rule.
pub fn Board.task_for(self, volunteer: VolunteerId, tile: Tile) -> Task? {
  claim if result is some(task) {
    not @leases.has(tile)
      and @squares.get(tile)?.stage == if task is :trace { :to_trace } else { :to_review }
  }

  square = try @squares.get(tile)
  match square.stage {
    :to_trace if square.rejected_by == volunteer => none
    :to_trace if not @leases.has(tile) and not @branches.borders_tracing(tile, @leases) => :trace
    :to_review if square.barred.has(volunteer) => none
    :to_review if not @leases.has(tile) and not square.authors.has(volunteer) => :review
    else => none
  }
}

pub fn Board.hand_out(edit self, tile: Tile, lease: Lease) {
  proved require @task_for(lease.volunteer, tile) == lease.task
  claim @differs_only_at(old self, tile)
  claim @leases.get(tile) == lease

  @leases[tile] = lease
  edit square = @squares[tile]
  match lease.task {
    :trace => {
      square.stage = :tracing
      square.authors.push_unique(lease.volunteer)
    }
    :review => square.stage = :reviewing
  }
}

// Whether a square's imagery was lost after it was handed out.
pub fn Board.is_void(self, tile: Tile) -> Bool {
  require @leases.has(tile)
  claim result == (@squares[tile].stage is :no_imagery | :to_trace)

  @squares[tile].stage is not :tracing | :reviewing
}

pub fn Board.set_due(edit self, tile: Tile, due: Moment) {
  require @leases.has(tile)
  claim @differs_only_at(old self, tile)

  @leases[tile].due = due
}

// Ends a lease whose work wasn't done.
pub fn Board.take_back(edit self, tile: Tile) {
  require @leases.has(tile)
  claim @differs_only_at(old self, tile)
  claim not @leases.has(tile)
  claim @squares[tile].stage == match (old @squares)[tile].stage {
    :tracing | :to_trace => :to_trace
    :reviewing => :to_review
    else => :no_imagery
  }

  @leases.swap_remove(tile)
  edit square = @squares[tile]
  match square.stage {
    :tracing => square.stage = :to_trace
    :reviewing => square.stage = :to_review
    :to_trace | :to_review | :finished | :no_imagery => {}
  }
}

pub fn Board.finish_tracing(edit self, tile: Tile, is_picked: Bool) {
  require @squares.has(tile), @squares[tile].stage is :tracing
  claim @differs_only_at(old self, tile)
  claim not @leases.has(tile)
  claim @squares[tile].traced_by == (old @leases)[tile].volunteer
  claim @squares[tile].stage
    == if is_picked or (old @squares)[tile].is_owed_review { :to_review } else { :finished }

  edit square = @squares[tile]
  square.stage = if is_picked or square.is_owed_review { :to_review } else { :finished }
  square.traced_by = @leases[tile].volunteer
  @leases.swap_remove(tile)
}

pub fn Board.approve(edit self, tile: Tile) {
  require @squares.has(tile), @squares[tile].stage is :reviewing
  claim @differs_only_at(old self, tile)
  claim not @leases.has(tile)
  claim @squares[tile].stage is :finished and not @squares[tile].is_owed_review
  claim @squares[tile].approved_by == (old @leases)[tile].volunteer
  claim @squares[tile].rejected_by is none

  edit square = @squares[tile]
  square.stage = :finished
  square.is_owed_review = false
  square.approved_by = @leases[tile].volunteer
  square.rejected_by = none
  @leases.swap_remove(tile)
}

pub fn Board.reject(edit self, tile: Tile) {
  require @squares.has(tile), @squares[tile].stage is :reviewing
  claim @differs_only_at(old self, tile)
  claim not @leases.has(tile)
  claim @squares[tile].stage is :to_trace and @squares[tile].is_owed_review
  claim @squares[tile].rejected_by == (old @leases)[tile].volunteer
  claim @squares[tile].approved_by is none

  edit square = @squares[tile]
  square.stage = :to_trace
  square.is_owed_review = true
  square.rejected_by = @leases[tile].volunteer
  @leases.swap_remove(tile)
}

// Sends finished squares back for review, and returns them.
pub fn Board.recall(edit self, recall: Recall) -> Set<Tile> {
  claim every tile: Tile {
    result.has(tile) == ((old @squares).get(tile) is some(was) and recall.reaches(tile, was))
  }

  claim identical(@leases, old @leases)
  claim recall is :work(_) or @keeps_bars(old self)
  claim every tile: Tile { @squares.has(tile) == (old @squares).has(tile) }
  claim every tile, was in old @squares {
    if result.has(tile) { recall.turns(was, @squares[tile]) } else { @squares[tile] == was }
  }

  tiles = @reached_by(recall)
  for at, tile in tiles {
    invariant every other: Tile { @squares.has(other) == (old @squares).has(other) }
    invariant every other, was in old @squares {
      if tiles[..at].has(other) {
        recall.turns(was, @squares[other])
      } else {
        @squares[other] == was
      }
    }

    edit square = @squares[tile]
    if recall is :work(id) and square.approved_by == id { square.barred.push(id) }
    square.stage = :to_review
    square.approved_by = none
  }

  Set.of(tiles)
}

fn Board.reached_by(self, recall: Recall) -> List<Tile> {
  claim every tile: Tile {
    result.has(tile) == (@squares.get(tile) is some(square) and recall.reaches(tile, square))
  }

  claim are_distinct(result)

  if recall is :region(region) {
    return @overlapping(region).filter(tile => recall.reaches(tile, @squares[tile]))
  }

  @squares.filter_map((tile, square) => if recall.reaches(tile, square) { tile } else { none })
}

// Any lease stays, though its work can no longer count. Its volunteer is still editing, so the
// squares beside it have to wait.
pub fn Board.lose_imagery(edit self, tile: Tile, region: Tile) {
  require @squares.has(tile), region.overlaps(tile)
  claim @differs_only_at(old self, tile)
  claim @squares[tile].stage is :no_imagery
  claim every spot: Spot {
    @lacks_imagery(spot)
      == ((old self).lacks_imagery(spot) or (tile.covers(spot) and region.covers(spot)))
  }

  edit square = @squares[tile]
  square.is_owed_review = square.needs_approval()
  square.stage = :no_imagery
  square.approved_by = none
  square.lost.add(region.intersection(tile))
}

// Once no lost ground is left, whatever was drawn from the bad pictures has to be traced again.
pub fn Board.regain_imagery(edit self, tile: Tile, region: Tile) {
  require @squares.has(tile)
  claim @differs_only_at(old self, tile)
  claim @squares[tile].stage == (old @squares)[tile].stage_after_regaining(region)
  claim every spot: Spot {
    @lacks_imagery(spot)
      == ((old self).lacks_imagery(spot) and not (tile.covers(spot) and region.covers(spot)))
  }

  edit square = @squares[tile]
  square.lost.remove(region)
  if square.stage is :no_imagery and square.lost.is_empty() { square.stage = :to_trace }
}

// The harms that the claims on Board rule out, said of the ground and not of the squares.
pub proof fn ground_is_never_self_reviewed_or_finished_unseen(
  board: Board,
  tile: Tile,
  spot: Spot,
) {
  require tile.covers(spot), board.squares.has(tile)
  claim if board.leases.get(tile) is some(lease) and lease.task is :review {
    not board.is_author(lease.volunteer, spot)
  }

  claim if board.lacks_imagery(spot) { board.squares[tile].stage is not :finished }
  claim if board.awaits_approval(spot) { board.squares[tile].stage is not :finished }
}

// Whoever last rejected a spot has never traced it, and so is left to review its repair.
pub proof fn ground_is_never_repaired_by_its_rejecter(board: Board, id: VolunteerId, spot: Spot) {
  require board.is_rejecter(id, spot)
  claim not board.is_author(id, spot)
  claim every tile, lease in board.leases {
    if tile.covers(spot) and lease.volunteer == id { lease.task is :review }
  }
}

pub proof fn ground_is_never_reviewed_by_the_barred(board: Board, id: VolunteerId, spot: Spot) {
  require board.is_barred(id, spot)
  claim every tile, lease in board.leases {
    if tile.covers(spot) and lease.volunteer == id { lease.task is :trace }
  }

  claim not board.is_approver(id, spot)
}

pub proof fn a_square_is_set_aside_just_for_lost_ground(board: Board, tile: Tile) {
  require board.squares.has(tile)
  claim (board.squares[tile].stage is :no_imagery)
    == any spot: Spot { tile.covers(spot) and board.lacks_imagery(spot) }
}
