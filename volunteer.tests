// Returns which of the next squares go for review.
fn Volunteer.picks(edit self, count: Size) -> List<Int> {
  var picked = List<Int>()
  for index in 0..count {
    if @count_traced() { picked.push(index) }
  }

  picked
}

test "the first square is reviewed, and then a steady share" {
  var newcomer = Volunteer(:newcomer), veteran = Volunteer(:experienced)
  expect newcomer.picks(12) == [0, 4, 8]
  expect veteran.picks(30) == [0, 10, 20]
}

test "after a mistake the next square is reviewed, and more of the rest" {
  (mistakes, reviews) = each((1, 55), (2, 85), (3, 100), (50, 100))
  var newcomer = Volunteer(:newcomer)
  expect newcomer.picks(1) == [0]
  for _ in 0..mistakes { newcomer.count_mistake() }

  picked = newcomer.picks(100)
  expect picked[0] == 0
  expect picked.size == reviews
}

test "three approvals make up for a mistake, and more earn nothing" {
  var newcomer = Volunteer(:newcomer)
  newcomer.count_mistake()
  for percent in [45, 35, 25, 25] {
    newcomer.count_approval()
    expect newcomer.review_percent() == percent
  }
}

test "mistakes add at most 100 points, which ten approvals take back" {
  var veteran = Volunteer(:experienced)
  for _ in 0..9 { veteran.count_mistake() }
  for _ in 0..9 { veteran.count_approval() }
  expect veteran.review_percent() == 20
}
