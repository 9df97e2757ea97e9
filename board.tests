import random
import ./helpers { at }
import ./square { Stage }

expect Board([]) fails :empty_area
expect Board([at(2, 1, 1), at(2, 1, 1)]).squares.size == 1

test "an area may mix sizes, but no tile may lie inside another" {
  expect Board([at(2, 1, 1), at(5, 16, 8)]).squares.size == 2
  expect Board([at(2, 1, 1), at(5, 15, 8)]) fails :overlapping_area
  expect Board([at(30, 9, 9), at(0, 0, 0)]) fails :overlapping_area
}

test "a split replaces a square with its quarters" {
  var board = Board([at(1, 0, 0), at(1, 1, 0)])
  board.split(at(1, 0, 0))
  expect Set.of(board.squares.keys())
    == Set.of([at(1, 1, 0), at(2, 0, 0), at(2, 1, 0), at(2, 0, 1), at(2, 1, 1)])
}

test "a region finds just the squares that it overlaps, whatever their sizes" (seed: u64) {
  var rng = random.new(seed)
  var board = Board([at(1, 0, 0), at(2, 3, 1), at(4, 9, 9), at(30, 0, 1 << 29)])
  for _ in 0..40 {
    tile = board.squares.keys()[rng.below(board.squares.size)]
    if tile.zoom < deepest_zoom { board.split(tile) }
    zoom = rng.below(8)
    region = at(zoom, rng.below(1 << zoom), rng.below(1 << zoom))
    expect board.overlapping(region).sorted()
      == board.squares.keys().filter(other => region.overlaps(other)).sorted()
  }
}

const west = Tile { zoom: 4, x: 4, y: 4 }
const east = Tile { zoom: 4, x: 5, y: 4 }

fn Board.give(edit self, volunteer: VolunteerId, tile: Tile) {
  task = @task_for(volunteer, tile) else panic("the square should be free")
  @hand_out(tile, Lease { volunteer, task, serial: 1, due: Moment.epoch() })
}

test "a square that's being traced holds back just the quarters along its edge" {
  var board = Board([west, east])
  board.split(east)
  board.give(1, west)
  expect east.quarters().map(tile => board.task_for(2, tile)) == [none, :trace, none, :trace]

  board.take_back(west)
  expect east.quarters().all(tile => board.task_for(2, tile) == :trace)
}

test "a review holds back no neighbor" {
  var board = Board([west, east])
  board.give(1, west)
  board.finish_tracing(west, true)
  board.give(2, west)
  expect board.task_for(3, east) == :trace
}

test "someone who gave up on a square can't review its quarters" {
  var board = Board([west])
  board.give(1, west)
  board.take_back(west)
  board.split(west)

  quarter = west.quarters()[0]
  board.give(2, quarter)
  board.finish_tracing(quarter, true)
  expect [1, 2, 3].map(volunteer => board.task_for(volunteer, quarter)) == [none, none, :review]
}

test "a review finishes a square or sends it back" {
  (is_approved, stage) = each((true, Stage.finished), (false, Stage.to_trace))
  var board = Board([west])
  board.give(1, west)
  board.finish_tracing(west, true)
  board.give(2, west)
  if is_approved { board.approve(west) } else { board.reject(west) }
  expect board.squares[west].stage == stage
}

test "a tracer keeps the square and its borders while imagery goes and comes back" {
  var board = Board([west, east])
  board.give(1, west)
  board.lose_imagery(west, west)
  expect board.task_for(2, east) is none

  board.regain_imagery(west, west)
  expect board.task_for(2, west) is none
  board.take_back(west)
  expect board.task_for(2, west) == :trace
}
