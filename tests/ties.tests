// Of routes that cost the same, a query keeps to the one that needs the fewest checks.

import lazypath { Planner, Question, Unanswered }
import ./helpers { clear, two_way }

test "a route that only ties with one that's being checked isn't asked about" {
  var planner = Planner(3, two_way([(0, 1, 10), (1, 2, 10), (0, 2, 20)]))

  expect planner.next(0, 1) is :check(Question { edge: 0, .. })
  expect planner.next(1, 2) is :check(Question { edge: 1, .. })
  expect planner.next(0, 2) == :waiting([0, 1])
  expect planner.find_route(0, 2, clear) fails Unanswered { edges: [0, 1] }

  planner.answer(0, :cost(11))
  expect planner.next(0, 2) is :check(Question { edge: 2, .. })
}

test "a node isn't asked about if its route only ties with one that's being checked" {
  var planner = Planner(4, two_way([(0, 1, 10), (1, 3, 10), (0, 2, 10), (2, 3, 10)]))
  for edge in 0..4 { planner.answer(edge, :cost(10)) }
  for node in [0, 3] { planner.answer_node(node, :clear) }
  :check_node(asked) = planner.next_with_nodes(0, 3, :forward) else panic("a node is due")
  expect asked is 1 | 2
  expect planner.next_with_nodes(0, 3, :forward) == :waiting([asked], [])

  other = 3 - asked
  planner.answer_node(other, :clear)
  expect planner.next_with_nodes(0, 3, :forward) is :found(route)
    and route.nodes == [0, other, 3]
    and route.cost == 20
}

test "nodes only count in a tie if the query checks them" {
  // The route by nodes 1 and 2 lacks one edge's answer, and the route by 3 and 4 lacks those
  // nodes'.
  edges = two_way([(0, 1, 2), (1, 2, 2), (2, 5, 2), (0, 3, 2), (3, 4, 2), (4, 5, 2)])
  var planner = Planner(6, edges)
  for edge in 1..6 { planner.answer(edge, :cost(2)) }
  for node in [1, 2] { planner.answer_node(node, :clear) }
  expect planner.tentative_route(0, 5)?.nodes == [0, 3, 4, 5]
  expect planner.tentative_route_with_nodes(0, 5)?.nodes == [0, 1, 2, 5]
  expect planner.tentative_route(0, 5)?.nodes == [0, 3, 4, 5]
  expect planner.question_count == 0
}

test "repeating an answer, or withdrawing nothing, doesn't change a final route" {
  var planner = Planner(3, two_way([(0, 1, 1), (1, 2, 2), (1, 2, 2), (0, 2, 99)]))

  expect planner.next(0, 2, :backward) is :check(Question { edge: 1, .. })
  planner.answer(2, :cost(2))
  planner.answer(1, :cost(2))
  route = planner.find_route(0, 2, clear)
  expect route?.cost == 3

  if each(false, true) { planner.answer(1, :cost(2)) } else { planner.withdraw(3) }
  expect planner.find_route(0, 2, clear) == route
}
