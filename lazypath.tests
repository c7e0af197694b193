import ./tests/helpers { Query, ask, clear, diamond, lower, run, upper, with_nodes }

test "a query has to name nodes that exist" {
  node = each(-1, 4)
  var planner = diamond()
  expect planner.next(node, 3) fails :unknown_node(_)
  expect planner.next(0, node) fails :unknown_node(_)
  expect planner.find_route(node, 3, clear) fails Refusal.unknown_node(_)
  expect planner.find_route(0, node, clear) fails Refusal.unknown_node(_)
  expect planner.question_count == 0
}

test "the count of questions stops at the largest Int" {
  var planner = Planner { ..diamond(), question_count: Int.max_value() - 1 }
  expect planner.find_route(0, 3, clear) == upper
  expect planner.question_count == Int.max_value()
}

test "a node that doesn't exist is refused" {
  node = each(-1, 4)
  var planner = diamond()
  expect planner.answer_node(node, :clear) fails :unknown_node(named) and named == node
  expect planner.withdraw_node(node) fails :unknown_node(named) and named == node
  expect planner.node_status(node) fails :unknown_node(named) and named == node
}

expect "{Refusal.node_already_answered(1)}"
  == "node 1 has a different answer, so withdraw that first"

test "an unknown goal is refused even if the start is blocked" {
  var planner = diamond()
  planner.answer_node(0, :blocked)
  expect planner.next(0, 4) fails :unknown_node(4)
}

test "a query with node checks has to name nodes that exist" {
  (start, goal) = each((-1, 3), (4, 3), (0, -1), (0, 4))
  var planner = diamond()
  expect planner.tentative_route_with_nodes(start, goal) fails :unknown_node(-1 | 4)
  expect planner.next_with_nodes(start, goal) fails :unknown_node(-1 | 4)
  expect run(edit planner, Query { ..with_nodes, start, goal }) fails Refusal.unknown_node(-1 | 4)
  expect planner.question_count == 0
}

test "a route is dropped unchecked once its edge is revised up" {
  var planner = diamond()
  if each(false, true) { expect planner.tentative_route(0, 3) == upper }
  planner.revise(0, 25)
  expect planner.tentative_route(0, 3) == lower and planner.question_count == 0
  expect run(edit planner) == ("edge 2, edge 3", lower)
  expect planner.status(0) == :unasked
}

test "a query with node checks takes a route whose edge is revised down" {
  var planner = diamond()
  if each(false, true) { expect planner.tentative_route_with_nodes(0, 3) == upper }
  planner.revise(2, 4)

  // Each edge is answered at the cost that its question gives, so edge 2's question gave 4.
  expect run(edit planner, with_nodes)
    == ("node 0, node 3, node 2, edge 2, edge 3", Route { ..lower, cost: 19 })
  expect planner.status(2) == :answered(:cost(4))
}

test "a question stays open through revisions in the middle of a query" {
  var planner = diamond()
  expect planner.next(0, 3, :forward) is :check(Question { edge: 0, .. })
  planner.revise(1, 30)
  expect planner.next(0, 3, :forward) is :check(Question { edge: 2, .. })

  planner.revise(0, 12)
  expect planner.status(0) == :asked and planner.question_count == 2
  expect planner.answer(0, :cost(10)) fails :below_optimistic(0, 10, 12)
  planner.answer(0, :cost(12))
}

test "an answer outlasts a revision, and a revision outlasts a withdrawal" {
  var planner = diamond()
  planner.answer(0, :cost(14))
  planner.answer(1, :blocked)
  planner.revise(0, 5)
  planner.revise(1, 11)
  expect planner.status(0) == :answered(:cost(14)) and planner.status(1) == :answered(:blocked)
  expect run(edit planner, Query { start: 0, goal: 1 })
    == ("", Route { nodes: [0, 1], edges: [0], cost: 14 })

  planner.withdraw(0)
  expect planner.next(0, 1, :forward)
    == :check(Question { edge: 0, from: 0, to: 1, optimistic_cost: 5 })
  planner.answer(0, :cost(6))
}

test "costliest compares a revised cost, and the answer is held to it" {
  var planner = diamond()
  planner.revise(1, 12)
  expect planner.next(0, 3, :costliest) is :check(Question { edge: 1, .. })
  expect planner.answer(1, :cost(11)) fails :below_optimistic(1, 11, 12)
  planner.answer(1, :cost(12))
}

test "a revision needs an edge that exists, and a cost that isn't negative" {
  var planner = diamond()
  expect planner.revise(4, 10) fails :unknown_edge(4)
  expect planner.revise(-1, 10) fails :unknown_edge(-1)
  expect planner.revise(4, -1) fails :unknown_edge(4)
  expect planner.revise(0, -1) fails :negative_cost(0)
  planner.revise(0, 10)
  expect planner.tentative_route(0, 3) == upper

  planner.revise(0, 0)
  expect planner.tentative_route(0, 3) == Route { ..upper, cost: 10 }
}

test "an edge can be revised up to its answer, and only further once that's withdrawn" {
  var planner = diamond()
  planner.answer(0, :cost(14))
  expect planner.revise(0, 15) fails :below_optimistic(0, 14, 15)
  expect planner.status(0) == :answered(:cost(14))
    and planner.roadmap.edges[0].optimistic_cost == 10
  planner.revise(0, 14)

  planner.withdraw(0)
  planner.revise(0, 25)
  expect planner.tentative_route(0, 3) == lower
}

test "a revision that's refused or changes nothing keeps the search" {
  var planner = diamond()
  expect planner.find_route(0, 3, clear) == upper
  planner.revise(0, 10)
  expect planner.revise(0, 11) fails :below_optimistic(0, 10, 11)
  expect planner.search is not none
}

test "revisions to the largest cost add up" {
  most = Int.max_value()
  var planner = diamond()
  for edge in 0..4 { planner.revise(edge, most) }
  planner.revise(3, most - 1)
  expect planner.find_route(0, 3, clear) == Route { ..lower, cost: i128(most) * 2 - 1 }
}

// Expects the next step across the diamond to ask about this edge, and names that question.
fn expect_question(edit planner: Planner, edge: Int) -> QuestionId {
  expect ask(edit planner) == "edge {edge}"
  planner.question_id(edge)
}

fn expect_node_question(edit planner: Planner, node: Int) -> NodeQuestionId {
  expect ask(edit planner, with_nodes) == "node {node}"
  planner.node_question_id(node)
}

test "a late answer to a withdrawn question doesn't put the route through a blocked edge" {
  var planner = diamond()
  first = expect_question(edit planner, 0)
  planner.withdraw(0)
  second = expect_question(edit planner, 0)

  expect planner.answer_question(first, :cost(10)) fails :out_of_date(0)
  expect planner.status(0) == :asked and planner.question_count == 2
  planner.answer_question(second, :blocked)
  expect run(edit planner) == ("edge 2, edge 3", lower)
  expect planner.answer_question(first, each(Answer.cost(10), Answer.blocked)) fails :out_of_date(0)
}

test "a late answer to a withdrawn question doesn't put the route through a blocked node" {
  var planner = diamond()
  for node in [0, 3] { planner.answer_node(node, :clear) }
  first = expect_node_question(edit planner, 1)
  planner.withdraw_node(1)
  second = expect_node_question(edit planner, 1)

  expect planner.answer_node_question(first, :clear) fails :node_out_of_date(1)
  planner.answer_node_question(second, :blocked)
  expect run(edit planner, with_nodes) == ("node 2, edge 2, edge 3", lower)
  expect planner.question_count == 5
}

test "a withdrawn question is out of date, though an answer that names none is accepted" {
  var planner = diamond()
  id = expect_question(edit planner, 0)
  planner.withdraw(0)
  expect planner.answer_question(id, :cost(each(10, 9))) fails :out_of_date(0)
  expect planner.status(0) == :unasked

  planner.answer(0, :cost(10))
  expect planner.answer_question(id, :cost(10)) fails :out_of_date(0)
}

test "an answer that names its question is judged like any other until that's withdrawn" {
  var planner = diamond()
  id = expect_question(edit planner, 0)
  expect planner.answer_question(id, :cost(9)) fails :below_optimistic(0, 9, 10)
  expect planner.status(0) == :asked
  planner.answer_question(id, :cost(10))
  planner.answer_question(id, :cost(10))
  expect planner.answer_question(id, :cost(11)) fails :already_answered(0)

  planner.withdraw(0)
  expect planner.answer_question(id, :cost(10)) fails :out_of_date(0)
}

test "only its own edge's withdrawal puts a question out of date" {
  var planner = diamond()
  first = expect_question(edit planner, 0)
  second = expect_question(edit planner, 1)
  planner.withdraw(1)
  planner.answer_node(0, :clear)
  planner.withdraw_node(0)
  planner.revise(0, 12)
  expect planner.tentative_route(2, 1) == Route { nodes: [2, 3, 1], edges: [3, 1], cost: 25 }

  planner.answer_question(first, :cost(12))
  expect planner.answer_question(second, :cost(10)) fails :out_of_date(1)
}

test "a result that's refused after a revision is kept by revising down to it" {
  var planner = diamond()
  id = expect_question(edit planner, 0)
  planner.revise(0, 15)
  expect planner.answer_question(id, :cost(14)) fails :below_optimistic(0, 14, 15)

  planner.revise(0, 14)
  planner.answer_question(id, :cost(14))
  expect run(edit planner) == ("edge 1", Route { ..upper, cost: 24 })
  expect planner.question_count == 2
}

test "a question that was never put about an edge is refused" {
  var planner = diamond()
  id = expect_question(edit planner, 0)
  planner.answer(1, :cost(10))
  planner.withdraw(1)
  expect planner.question_id(1) fails :unknown_question(1)
  expect planner.question_id(4) fails :unknown_edge(4)
  expect planner.answer_question(QuestionId { ..id, edge: 1 }, :blocked) fails :unknown_question(1)
  expect planner.answer_question(QuestionId { ..id, edge: 4 }, :blocked) fails :unknown_edge(4)

  number = each(Int.min_value(), 0, 2, Int.max_value())
  expect planner.answer_question(QuestionId { ..id, number }, :cost(9)) fails :unknown_question(0)
  expect planner.status(0) == :asked and planner.status(1) == :unasked
}

test "a question that was never put about a node is refused, even if an edge of that number has one" {
  var planner = diamond()
  _ = expect_node_question(edit planner, 0)
  for edge in [0, 1] { _ = expect_question(edit planner, edge) }
  expect planner.node_question_id(1) fails :unknown_node_question(1)
  expect planner.node_question_id(4) fails :unknown_node(4)
  expect planner.answer_node_question(
    NodeQuestionId { node: 4, number: 1 },
    :clear,
  ) fails :unknown_node(4)

  (node, number) = each((1, 1), (0, 0), (0, 2))
  expect planner.answer_node_question(
    NodeQuestionId { node, number },
    :clear,
  ) fails :unknown_node_question(named) and named == node
  expect planner.node_status(0) == :asked and planner.node_status(1) == :unasked
}

expect "{Refusal.unknown_question(1)}" == "no such question was put about edge 1"
expect "{Refusal.unknown_node_question(1)}" == "no such question was put about node 1"
expect "{Refusal.out_of_date(1)}" == "this answer is out of date, since edge 1 has been withdrawn"

expect "{Refusal.node_out_of_date(1)}"
  == "this answer is out of date, since node 1 has been withdrawn"
