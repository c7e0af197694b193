// This file only has the tests that look inside a Planner. The rest use the package as a caller
// does, and each goes in the file for its rule, in tests/:
//
//   routes           when a route is final, or the goal is unreachable
//   ties             which of the routes that cost the same is chosen
//   strategies       which node or edge of that route is asked about
//   steps            open questions, and waiting for them
//   whole_queries    checks that go wrong, and queries that are held up
//   node_checks      nodes are checked before edges
//   answers          remembering and withdrawing them
//   named_answers    answers that come too late
//   revisions        changes to an optimistic cost
//   refusals         unknown nodes, edges and questions, and each refusal's text
//
// There, model.tests and large.tests try all of those rules together, and helpers.tests has the
// graphs and the ways to follow questions.

import ./tests/helpers { clear, diamond, upper }

test "the count of questions stops at the largest Int" {
  var planner = Planner { ..diamond(), question_count: Int.max_value() - 1 }
  expect planner.find_route(0, 3, clear) == upper
  expect planner.question_count == Int.max_value()
}

test "a revision that's refused or changes nothing keeps the search" {
  var planner = diamond()
  expect planner.find_route(0, 3, clear) == upper
  planner.revise(0, 10)
  expect planner.revise(0, 11) fails :below_optimistic(0, 10, 11)
  expect planner.search is not none
}

test "a revision above an edge's answer leaves its optimistic cost alone" {
  var planner = diamond()
  planner.answer(0, :cost(14))
  expect planner.revise(0, 15) fails :below_optimistic(0, 14, 15)
  expect planner.roadmap.edges[0].optimistic_cost == 10
}
