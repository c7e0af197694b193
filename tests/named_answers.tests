// An answer that names its question is judged like any other, until that question is withdrawn.

import ./helpers { SensorDown, ask, clear, diamond, run, upper, with_nodes }

test "a whole query's question can be named, and stays out of date once it's put again" {
  var planner = diamond()
  expect run(edit planner) == ("edge 0, edge 1", upper)
  id = planner.question_id(0)
  planner.answer_question(id, :cost(10))

  planner.withdraw(0)
  expect run(edit planner) == ("edge 0", upper)
  expect planner.answer_question(id, :cost(10)) fails :out_of_date(0)
  expect planner.question_count == 3
}

test "the question whose check failed in a whole query is out of date" {
  var planner = diamond()
  expect planner.find_route(0, 3, question => {
    if question.edge == 1 { fail SensorDown {} }
    clear(question)
  }, :forward) fails SensorDown {}

  expect planner.answer_question(planner.question_id(1), :cost(10)) fails :out_of_date(1)
  expect planner.status(1) == :unasked

  expect ask(edit planner) == "edge 1"
  planner.answer_question(planner.question_id(1), :cost(10))
  expect planner.next(0, 3, :forward) == :found(upper)
  expect planner.question_count == 3
}

test "an answer that names a node's question is judged like any other until that's withdrawn" {
  var planner = diamond()
  expect ask(edit planner, with_nodes) == "node 0"
  id = planner.node_question_id(0)
  planner.answer_node(0, :clear)
  planner.answer_node_question(id, :clear)
  expect planner.answer_node_question(id, :blocked) fails :node_already_answered(0)

  planner.withdraw_node(0)
  expect planner.answer_node_question(id, :blocked) fails :node_out_of_date(0)
  expect planner.node_status(0) == :unasked
}
