// An answer serves every query until it's withdrawn, and changes no other node or edge.

import lazypath { NodeAnswer, Route }
import ./helpers { clear, converse, diamond, lower, run, upper, with_nodes }

test "answers serve other queries, in both directions, until they're withdrawn" {
  var planner = diamond()
  converse(edit planner, [(0, :blocked), (2, :cost(15)), (3, :cost(15))])
  expect planner.next(3, 2) == :found(Route { nodes: [3, 2], edges: [3], cost: 15 })
  expect planner.next(0, 3) == :found(lower)

  planner.withdraw(0)
  converse(edit planner, [(0, :cost(10)), (1, :cost(10))])
  expect planner.next(0, 3) == :found(upper)
}

test "a node's answer can be repeated, but only changed once it's withdrawn" {
  (answer, opposite) = each((NodeAnswer.clear, NodeAnswer.blocked), (:blocked, :clear))
  var planner = diamond()
  planner.answer_node(1, answer)
  planner.answer_node(1, answer)
  expect planner.answer_node(1, opposite) fails :node_already_answered(1)
  expect planner.node_status(1) == :answered(answer)

  planner.withdraw_node(1)
  expect planner.node_status(1) == :unasked
  planner.answer_node(1, opposite)
  expect planner.node_status(1) == :answered(opposite)
}

test "nodes and edges are answered independently" {
  var planner = diamond()
  planner.answer(2, :cost(15))
  expect planner.node_status(2) == :unasked
  planner.answer_node(2, :blocked)
  expect planner.status(2) == :answered(:cost(15)) and planner.status(3) == :unasked
  planner.answer(3, :cost(15))
  expect planner.node_status(2) == :answered(:blocked)
  expect planner.question_count == 0
}

test "a query goes round a blocked node, whose edges' answers serve again once it's withdrawn" {
  var planner = diamond()
  expect planner.find_route(0, 3, clear) == upper
  planner.answer_node(1, :blocked)
  expect planner.tentative_route(0, 3) == lower
  converse(edit planner, [(2, :cost(15)), (3, :cost(15))])
  expect planner.next(0, 3) == :found(lower)

  planner.withdraw_node(1)
  expect planner.next(0, 3) == :found(upper)
}

test "queries with and without node checks share a node's answer until it's withdrawn" {
  var planner = diamond()
  _ = run(edit planner, with_nodes, blocked: [1])
  planner.withdraw_node(1)
  expect run(edit planner, with_nodes) == ("node 1, edge 0, edge 1", upper)

  planner.withdraw_node(1)
  planner.answer_node(1, :blocked)
  expect run(edit planner, with_nodes) == ("", lower)
  expect run(edit planner) == ("", lower)
  expect [0, 1].all(edge => planner.status(edge) == :answered(:cost(10)))

  planner.withdraw_node(1)
  expect run(edit planner) == ("", upper)
  expect run(edit planner, with_nodes) == ("node 1", upper)
}
