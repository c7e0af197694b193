import ./roadmap { Edge }

// A line from 0 to 3, and a one-way shortcut from its last node to its first.
fn ring() -> Roadmap {
  Roadmap(4, [
    Edge { from: 0, to: 1, optimistic_cost: 10 },
    Edge { from: 1, to: 2, optimistic_cost: 20 },
    Edge { from: 2, to: 3, optimistic_cost: 40 },
    Edge { from: 3, to: 0, optimistic_cost: 1, is_one_way: true },
  ])
}

test "a one-way edge only counts on the way to the goal" {
  expect costs_to_goal(ring(), 0, 3) == [70, 60, 40, 0]
  expect costs_to_goal(ring(), 2, 0) == [0, 10, 30, 1]
}

test "nodes beyond the start get the start's bound" {
  expect costs_to_goal(ring(), 2, 3) == [40, 40, 40, 0]
}

test "answers are left out, since they may be withdrawn" {
  var roadmap = ring()
  roadmap.set_edge_status(1, :answered(:blocked))
  roadmap.set_edge_status(2, :answered(:cost(99)))
  expect costs_to_goal(roadmap, 0, 3) == [70, 60, 40, 0]
}
