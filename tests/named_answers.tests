// An answer that names its question is judged like any other, until that question is withdrawn.

import lazypath { Answer, Route }
import ./helpers { SensorDown, ask, clear, diamond, lower, run, upper, with_nodes }

test "a late answer to a withdrawn question doesn't put the route through a blocked edge" {
  var planner = diamond()
  expect ask(edit planner) == "edge 0"
  first = planner.question_id(0)
  planner.withdraw(0)
  expect ask(edit planner) == "edge 0"
  second = planner.question_id(0)

  expect planner.answer_question(first, :cost(10)) fails :out_of_date(0)
  expect planner.status(0) == :asked and planner.question_count == 2
  planner.answer_question(second, :blocked)
  expect run(edit planner) == ("edge 2, edge 3", lower)
  expect planner.answer_question(first, each(Answer.cost(10), Answer.blocked)) fails :out_of_date(0)
}

test "a late answer to a withdrawn question doesn't put the route through a blocked node" {
  var planner = diamond()
  for node in [0, 3] { planner.answer_node(node, :clear) }
  expect ask(edit planner, with_nodes) == "node 1"
  first = planner.node_question_id(1)
  planner.withdraw_node(1)
  expect ask(edit planner, with_nodes) == "node 1"
  second = planner.node_question_id(1)

  expect planner.answer_node_question(first, :clear) fails :node_out_of_date(1)
  planner.answer_node_question(second, :blocked)
  expect run(edit planner, with_nodes) == ("node 2, edge 2, edge 3", lower)
  expect planner.question_count == 5
}

test "a withdrawn question is out of date, though an answer that names none is accepted" {
  var planner = diamond()
  expect ask(edit planner) == "edge 0"
  id = planner.question_id(0)
  planner.withdraw(0)
  expect planner.answer_question(id, :cost(each(10, 9))) fails :out_of_date(0)
  expect planner.status(0) == :unasked

  planner.answer(0, :cost(10))
  expect planner.answer_question(id, :cost(10)) fails :out_of_date(0)
}

test "an answer that names its question is judged like any other until that's withdrawn" {
  var planner = diamond()
  expect ask(edit planner) == "edge 0"
  id = planner.question_id(0)
  expect planner.answer_question(id, :cost(9)) fails :below_optimistic(0, 9, 10)
  expect planner.status(0) == :asked
  planner.answer_question(id, :cost(10))
  planner.answer_question(id, :cost(10))
  expect planner.answer_question(id, :cost(11)) fails :already_answered(0)

  planner.withdraw(0)
  expect planner.answer_question(id, :cost(10)) fails :out_of_date(0)
}

test "an answer that names a node's question is judged like any other until that's withdrawn" {
  var planner = diamond()
  expect ask(edit planner, with_nodes) == "node 0"
  id = planner.node_question_id(0)
  planner.answer_node(0, :clear)
  planner.answer_node_question(id, :clear)
  expect planner.answer_node_question(id, :blocked) fails :node_already_answered(0)

  planner.withdraw_node(0)
  expect planner.answer_node_question(id, :blocked) fails :node_out_of_date(0)
  expect planner.node_status(0) == :unasked
}

test "only its own edge's withdrawal puts a question out of date" {
  var planner = diamond()
  expect ask(edit planner) == "edge 0"
  first = planner.question_id(0)
  expect ask(edit planner) == "edge 1"
  second = planner.question_id(1)
  planner.withdraw(1)
  planner.answer_node(0, :clear)
  planner.withdraw_node(0)
  planner.revise(0, 12)
  expect planner.tentative_route(2, 1) == Route { nodes: [2, 3, 1], edges: [3, 1], cost: 25 }

  planner.answer_question(first, :cost(12))
  expect planner.answer_question(second, :cost(10)) fails :out_of_date(1)
}

test "a whole query's question can be named, and stays out of date once it's put again" {
  var planner = diamond()
  expect run(edit planner) == ("edge 0, edge 1", upper)
  id = planner.question_id(0)
  planner.answer_question(id, :cost(10))

  planner.withdraw(0)
  expect run(edit planner) == ("edge 0", upper)
  expect planner.answer_question(id, :cost(10)) fails :out_of_date(0)
  expect planner.question_count == 3
}

test "the question whose check failed in a whole query is out of date" {
  var planner = diamond()
  expect planner.find_route(0, 3, question => {
    if question.edge == 1 { fail SensorDown {} }
    clear(question)
  }, :forward) fails SensorDown {}

  expect planner.answer_question(planner.question_id(1), :cost(10)) fails :out_of_date(1)
  expect planner.status(1) == :unasked

  expect ask(edit planner) == "edge 1"
  planner.answer_question(planner.question_id(1), :cost(10))
  expect planner.next(0, 3, :forward) == :found(upper)
  expect planner.question_count == 3
}
