// Which calls are refused, which fault a refusal names, and what it says.

import ./helpers { diamond }

test "a query between two unknown nodes is refused for its start" {
  var planner = diamond()
  text = "there's no node 5"
  expect planner.next(5, 7, :forward) fails refusal and "{refusal}" == text
  expect planner.next_with_nodes(5, 7, :forward) fails refusal and "{refusal}" == text
  expect planner.tentative_route(5, 7) fails refusal and "{refusal}" == text
  expect planner.tentative_route_with_nodes(5, 7) fails refusal and "{refusal}" == text
}

test "a refusal about an edge says what's wrong" {
  var planner = diamond()
  expect planner.withdraw(4) fails refusal and "{refusal}" == "there's no edge 4"
  expect planner.revise(0, -1) fails refusal
    and "{refusal}" == "edge 0 has a negative optimistic cost"

  planner.answer(0, :cost(12))
  expect planner.answer(0, :cost(9)) fails refusal
    and "{refusal}" == "edge 0 can't cost 9, which is below its optimistic cost of 10"
  expect planner.answer(0, :cost(11)) fails refusal
    and "{refusal}" == "edge 0 has a different answer, so withdraw that first"
}
