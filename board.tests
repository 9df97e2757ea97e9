import ./helpers { at }

expect Board([]) fails :empty_area
expect Board([at(2, 1, 1), at(2, 1, 1)]).squares.size == 1

test "an area may mix sizes, but no tile may lie inside another" {
  expect Board([at(2, 1, 1), at(5, 16, 8)]).squares.size == 2
  expect Board([at(2, 1, 1), at(5, 15, 8)]) fails :overlapping_area
  expect Board([at(30, 9, 9), at(0, 0, 0)]) fails :overlapping_area
}

test "a split replaces a square with its quarters" {
  var board = Board([at(1, 0, 0), at(1, 1, 0)])
  board.split(at(1, 0, 0))
  expect Set.of(board.squares.keys())
    == Set.of([at(1, 1, 0), at(2, 0, 0), at(2, 1, 0), at(2, 0, 1), at(2, 1, 1)])
}
