fn costing(cost: i128) -> Weight { Weight { cost } }

test "nodes are closed in order of promise, until none could improve on the goal" {
  var frontier = Frontier([0, 5, 1, 9])
  for node, cost in [8, 1, 3, 1] { frontier.open(node, costing(cost), none) }
  expect frontier.close_next(0) == 2
  expect frontier.close_next(0) == 1
  expect frontier.close_next(0) is none
}

test "endless repairs don't grow the queue, or lose a node from it" {
  var frontier = Frontier([0, 0, 0])
  frontier.open(1, costing(500), none)
  for cost in 0..1000 {
    frontier.forget(2)
    frontier.open(2, costing(cost), none)
    expect frontier.queue.size <= 6
  }

  expect frontier.close_next(0) == 1
  expect frontier.close_next(0) == 2
  expect frontier.close_next(0) is none
}
