// With node checks, no edge is asked about until its route's nodes are all clear.

import lazypath { Question, Route, Strategy }
import ./helpers { Query, diamond, line, lower, run, with_nodes }

test "no edge is asked about until every node of the route is clear" {
  strategy = each(Strategy.all)
  var planner = line([10; 6])
  for _ in 0..7 {
    expect planner.next_with_nodes(0, 6, strategy) is :check_node(_)
  }

  expect planner.next_with_nodes(0, 6, strategy) == :waiting([0, 1, 2, 3, 4, 5, 6], [])
  for node in [0, 1, 2, 3, 4, 6] { planner.answer_node(node, :clear) }
  expect planner.next_with_nodes(0, 6, strategy) == :waiting([5], [])

  planner.answer_node(5, :clear)
  expect planner.next_with_nodes(0, 6) is :check_edge(Question { edge: 2, .. })
  expect planner.question_count == 8
}

test "a blocked node saves the checks of its edges" {
  var planner = diamond()
  expect run(edit planner, with_nodes, blocked: [1])
    == ("node 0, node 3, node 1, node 2, edge 2, edge 3", lower)
  expect planner.question_count == 6
  expect planner.status(0) == :unasked and planner.status(1) == :unasked
}

test "a blocked goal ends a query at once, and a route of one node needs that node's check" {
  var planner = diamond()
  expect run(edit planner, with_nodes, blocked: [3]) == ("node 0, node 3", none)
  for goal in [3, 0] {
    expect run(edit planner, Query { ..with_nodes, start: 3, goal }) == ("", none)
    expect run(edit planner, Query { start: 3, goal }) == ("", none)
  }

  alone = Route { nodes: [2], edges: [], cost: 0 }
  expect run(edit planner, Query { start: 2, goal: 2 }) == ("", alone)
  expect run(edit planner, Query { ..with_nodes, start: 2, goal: 2 }) == ("node 2", alone)
}
