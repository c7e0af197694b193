// A revision changes one edge's optimistic cost, and keeps its answer or its open question.

import lazypath { Question, Route }
import ./helpers { Query, ask, clear, diamond, lower, run, upper, with_nodes }

test "a route is dropped unchecked once its edge is revised up" {
  var planner = diamond()
  if each(false, true) { expect planner.tentative_route(0, 3) == upper }
  planner.revise(0, 25)
  expect planner.tentative_route(0, 3) == lower and planner.question_count == 0
  expect run(edit planner) == ("edge 2, edge 3", lower)
  expect planner.status(0) == :unasked
}

test "a query with node checks takes a route whose edge is revised down" {
  var planner = diamond()
  if each(false, true) { expect planner.tentative_route_with_nodes(0, 3) == upper }
  planner.revise(2, 4)

  // Each edge is answered at the cost that its question gives, so edge 2's question gave 4.
  expect run(edit planner, with_nodes)
    == ("node 0, node 3, node 2, edge 2, edge 3", Route { ..lower, cost: 19 })
  expect planner.status(2) == :answered(:cost(4))
}

test "a question stays open through revisions in the middle of a query" {
  var planner = diamond()
  expect planner.next(0, 3, :forward) is :check(Question { edge: 0, .. })
  planner.revise(1, 30)
  expect planner.next(0, 3, :forward) is :check(Question { edge: 2, .. })

  planner.revise(0, 12)
  expect planner.status(0) == :asked and planner.question_count == 2
  expect planner.answer(0, :cost(10)) fails :below_optimistic(0, 10, 12)
  planner.answer(0, :cost(12))
}

test "an answer outlasts a revision, and a revision outlasts a withdrawal" {
  var planner = diamond()
  planner.answer(0, :cost(14))
  planner.answer(1, :blocked)
  planner.revise(0, 5)
  planner.revise(1, 11)
  expect planner.status(0) == :answered(:cost(14)) and planner.status(1) == :answered(:blocked)
  expect run(edit planner, Query { start: 0, goal: 1 })
    == ("", Route { nodes: [0, 1], edges: [0], cost: 14 })

  planner.withdraw(0)
  expect planner.next(0, 1, :forward)
    == :check(Question { edge: 0, from: 0, to: 1, optimistic_cost: 5 })
  planner.answer(0, :cost(6))
}

test "costliest compares a revised cost, and the answer is held to it" {
  var planner = diamond()
  planner.revise(1, 12)
  expect planner.next(0, 3, :costliest) is :check(Question { edge: 1, .. })
  expect planner.answer(1, :cost(11)) fails :below_optimistic(1, 11, 12)
  planner.answer(1, :cost(12))
}

test "an edge can be revised up to its answer, and only further once that's withdrawn" {
  var planner = diamond()
  planner.answer(0, :cost(14))
  expect planner.revise(0, 15) fails :below_optimistic(0, 14, 15)
  expect planner.status(0) == :answered(:cost(14))
  planner.revise(0, 14)

  planner.withdraw(0)
  planner.revise(0, 25)
  expect planner.tentative_route(0, 3) == lower
}

test "a result that's refused after a revision is kept by revising down to it" {
  var planner = diamond()
  expect ask(edit planner) == "edge 0"
  id = planner.question_id(0)
  planner.revise(0, 15)
  expect planner.answer_question(id, :cost(14)) fails :below_optimistic(0, 14, 15)

  planner.revise(0, 14)
  planner.answer_question(id, :cost(14))
  expect run(edit planner) == ("edge 1", Route { ..upper, cost: 24 })
  expect planner.question_count == 2
}

test "revisions to the largest cost add up" {
  most = Int.max_value()
  var planner = diamond()
  for edge in 0..4 { planner.revise(edge, most) }
  planner.revise(3, most - 1)
  expect planner.find_route(0, 3, clear) == Route { ..lower, cost: i128(most) * 2 - 1 }
}
