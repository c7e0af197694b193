// Which node or edge of the best route each strategy asks about.

import lazypath { Question, Strategy }
import ./helpers { Query, ask, clear, diamond, line, run, with_nodes }

const uneven_costs = [3, 1, 4, 1, 5, 9, 2]

fn edge_order(strategy: Strategy) -> Text {
  var planner = line(uneven_costs)
  run(edit planner, Query { goal: 7, strategy }).0
}

test edge_order {
  :forward   => "edge 0, edge 1, edge 2, edge 3, edge 4, edge 5, edge 6"
  :backward  => "edge 6, edge 5, edge 4, edge 3, edge 2, edge 1, edge 0"
  :alternate => "edge 0, edge 6, edge 1, edge 5, edge 2, edge 4, edge 3"
  :bisect    => "edge 3, edge 1, edge 5, edge 0, edge 2, edge 4, edge 6"
  :costliest => "edge 5, edge 4, edge 2, edge 0, edge 6, edge 1, edge 3"
}

fn node_order(strategy: Strategy) -> Text {
  var planner = line([10; 6])
  ask(edit planner, Query { ..with_nodes, goal: 6, strategy }, 7)
}

test node_order {
  :forward   => "node 0, node 6, node 1, node 2, node 3, node 4, node 5"
  :backward  => "node 0, node 6, node 5, node 4, node 3, node 2, node 1"
  :alternate => "node 0, node 6, node 1, node 5, node 2, node 4, node 3"
  :bisect    => "node 0, node 6, node 3, node 1, node 4, node 2, node 5"
  :costliest => "node 0, node 6, node 3, node 1, node 4, node 2, node 5"
}

test "a caller who names no strategy gets bisect" {
  var planner = line(uneven_costs)
  expect planner.next(0, 7) is :check(Question { edge: 3, .. })
  expect planner.find_route(0, 7, _ => :blocked) is none
  expect planner.status(1) == :answered(:blocked)
}

test "a caller who names no strategy for node checks gets bisect" {
  var planner = line([10; 6]), order = List<Int>()
  _ = planner.find_route_with_nodes(0, 6, node => {
    order.push(node)
    :clear
  }, clear)

  expect order == [0, 6, 3, 1, 4, 2, 5]
}

test "alternate takes its turn from the count of all questions, in any query" {
  var planner = diamond()
  expect ask(edit planner, Query { ..with_nodes, start: 2, goal: 2 }) == "node 2"
  expect ask(edit planner, Query { strategy: :alternate }, 2) == "edge 1, edge 0"
  expect planner.next(0, 3, :alternate) == :waiting([0, 1])
  expect planner.question_count == 3
}
