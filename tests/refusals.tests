// A call that names something that doesn't exist is refused, and each refusal says what's wrong. A
// refusal that enforces another rule is tested with that rule.

import lazypath { NodeQuestionId, QuestionId, Refusal, Route }
import ./helpers { Query, ask, clear, diamond, run, upper, with_nodes }

test "a query has to name nodes that exist" {
  node = each(-1, 4)
  var planner = diamond()
  expect planner.next(node, 3) fails :unknown_node(_)
  expect planner.next(0, node) fails :unknown_node(_)
  expect planner.find_route(node, 3, clear) fails Refusal.unknown_node(_)
  expect planner.find_route(0, node, clear) fails Refusal.unknown_node(_)
  expect planner.question_count == 0
}

test "a query with node checks has to name nodes that exist" {
  (start, goal) = each((-1, 3), (4, 3), (0, -1), (0, 4))
  var planner = diamond()
  expect planner.tentative_route_with_nodes(start, goal) fails :unknown_node(-1 | 4)
  expect planner.next_with_nodes(start, goal) fails :unknown_node(-1 | 4)
  expect run(edit planner, Query { ..with_nodes, start, goal }) fails Refusal.unknown_node(-1 | 4)
  expect planner.question_count == 0
}

test "a query between two unknown nodes is refused for its start" {
  var planner = diamond()
  text = "there's no node 5"
  expect planner.next(5, 7, :forward) fails refusal and "{refusal}" == text
  expect planner.next_with_nodes(5, 7, :forward) fails refusal and "{refusal}" == text
  expect planner.tentative_route(5, 7) fails refusal and "{refusal}" == text
  expect planner.tentative_route_with_nodes(5, 7) fails refusal and "{refusal}" == text
}

test "an unknown goal is refused even if the start is blocked" {
  var planner = diamond()
  planner.answer_node(0, :blocked)
  expect planner.next(0, 4) fails :unknown_node(4)
}

test "a node that doesn't exist is refused" {
  node = each(-1, 4)
  var planner = diamond()
  expect planner.answer_node(node, :clear) fails :unknown_node(named) and named == node
  expect planner.withdraw_node(node) fails :unknown_node(named) and named == node
  expect planner.node_status(node) fails :unknown_node(named) and named == node
}

test "a revision needs an edge that exists, and a cost that isn't negative" {
  var planner = diamond()
  expect planner.revise(4, 10) fails :unknown_edge(4)
  expect planner.revise(-1, 10) fails :unknown_edge(-1)
  expect planner.revise(4, -1) fails :unknown_edge(4)
  expect planner.revise(0, -1) fails :negative_cost(0)
  planner.revise(0, 10)
  expect planner.tentative_route(0, 3) == upper

  planner.revise(0, 0)
  expect planner.tentative_route(0, 3) == Route { ..upper, cost: 10 }
}

test "a question that was never put about an edge is refused" {
  var planner = diamond()
  expect ask(edit planner) == "edge 0"
  id = planner.question_id(0)
  planner.answer(1, :cost(10))
  planner.withdraw(1)
  expect planner.question_id(1) fails :unknown_question(1)
  expect planner.question_id(4) fails :unknown_edge(4)
  expect planner.answer_question(QuestionId { ..id, edge: 1 }, :blocked) fails :unknown_question(1)
  expect planner.answer_question(QuestionId { ..id, edge: 4 }, :blocked) fails :unknown_edge(4)

  number = each(Int.min_value(), 0, 2, Int.max_value())
  expect planner.answer_question(QuestionId { ..id, number }, :cost(9)) fails :unknown_question(0)
  expect planner.status(0) == :asked and planner.status(1) == :unasked
}

test "a question that was never put about a node is refused, even if an edge of that number has one" {
  var planner = diamond()
  expect ask(edit planner, with_nodes) == "node 0"
  expect ask(edit planner, count: 2) == "edge 0, edge 1"
  expect planner.node_question_id(1) fails :unknown_node_question(1)
  expect planner.node_question_id(4) fails :unknown_node(4)
  expect planner.answer_node_question(
    NodeQuestionId { node: 4, number: 1 },
    :clear,
  ) fails :unknown_node(4)

  (node, number) = each((1, 1), (0, 0), (0, 2))
  expect planner.answer_node_question(
    NodeQuestionId { node, number },
    :clear,
  ) fails :unknown_node_question(named) and named == node
  expect planner.node_status(0) == :asked and planner.node_status(1) == :unasked
}

test "a refusal about an edge says what's wrong" {
  var planner = diamond()
  expect planner.withdraw(4) fails refusal and "{refusal}" == "there's no edge 4"
  expect planner.revise(0, -1) fails refusal
    and "{refusal}" == "edge 0 has a negative optimistic cost"

  planner.answer(0, :cost(12))
  expect planner.answer(0, :cost(9)) fails refusal
    and "{refusal}" == "edge 0 can't cost 9, which is below its optimistic cost of 10"
  expect planner.answer(0, :cost(11)) fails refusal
    and "{refusal}" == "edge 0 has a different answer, so withdraw that first"
}

expect "{Refusal.node_already_answered(1)}"
  == "node 1 has a different answer, so withdraw that first"

expect "{Refusal.unknown_question(1)}" == "no such question was put about edge 1"
expect "{Refusal.unknown_node_question(1)}" == "no such question was put about node 1"
expect "{Refusal.out_of_date(1)}" == "this answer is out of date, since edge 1 has been withdrawn"

expect "{Refusal.node_out_of_date(1)}"
  == "this answer is out of date, since node 1 has been withdrawn"
