// Which node or edge of the best route each strategy asks about.

import ./helpers { Query, ask, diamond, with_nodes }

test "alternate takes its turn from the count of all questions, in any query" {
  var planner = diamond()
  expect ask(edit planner, Query { ..with_nodes, start: 2, goal: 2 }) == "node 2"
  expect ask(edit planner, Query { strategy: :alternate }, 2) == "edge 1, edge 0"
  expect planner.next(0, 3, :alternate) == :waiting([0, 1])
  expect planner.question_count == 3
}
