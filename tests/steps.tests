// A step puts each question once, and then waits for those that are open.

import lazypath { Question, UnansweredWithNodes }
import ./helpers { Query, converse, diamond, line, run, upper, with_nodes }

test "a question isn't repeated, and answers can come in any order" {
  var planner = diamond()
  expect planner.next(0, 3) == :check(Question { edge: 0, from: 0, to: 1, optimistic_cost: 10 })
  expect planner.next(0, 3) == :check(Question { edge: 1, from: 1, to: 3, optimistic_cost: 10 })
  expect planner.next(3, 0) == :waiting([1, 0])
  planner.answer(1, :cost(10))
  expect planner.answer(0, :cost(9)) fails :below_optimistic(0, 9, 10)
  expect planner.next(0, 3) == :waiting([0])

  planner.withdraw(0)
  converse(edit planner, [(0, :cost(10))])
  expect planner.next(0, 3) == :found(upper)
}

test "a waiting step lists just the open questions, in the route's order" {
  var planner = line([10; 6])
  for _ in 0..2 { expect planner.next(0, 6) is :check(_) }
  for _ in 0..7 { expect planner.next_with_nodes(6, 0) is :check_node(_) }
  for node in [0, 2, 3, 5, 6] { planner.answer_node(node, :clear) }
  expect planner.next_with_nodes(6, 0) == :waiting([4, 1], [4, 2])
  expect run(edit planner, Query { ..with_nodes, start: 6, goal: 0 }) fails UnansweredWithNodes {
    nodes: [4, 1],
    edges: [4, 2],
  }
}
