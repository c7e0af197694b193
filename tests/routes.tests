// When a route is final, and when the goal is unreachable.

import lazypath { Planner, Question, Route }
import ./helpers { Query, diamond_edges, run }

test "a one-way edge is only crossed its own way, and a question gives ends as they were declared" {
  var edges = diamond_edges
  edges[0].is_one_way = true
  var planner = Planner(4, edges)
  expect planner.next(3, 0, :forward)
    == :check(Question { edge: 3, from: 2, to: 3, optimistic_cost: 15 })
  planner.answer(3, :cost(15))

  expect run(edit planner, Query { start: 3, goal: 0 })
    == ("edge 2", Route { nodes: [3, 2, 0], edges: [3, 2], cost: 30 })
  expect run(edit planner, Query { start: 1, goal: 0 })
    == ("edge 1", Route { nodes: [1, 3, 2, 0], edges: [1, 3, 2], cost: 40 })
  expect run(edit planner, Query { start: 0, goal: 1 })
    == ("edge 0", Route { nodes: [0, 1], edges: [0], cost: 10 })
}
