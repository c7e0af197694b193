// When a route is final, and when the goal is unreachable.

import lazypath { Answer, Planner, Question, Route, Strategy }
import ./helpers { Query, clear, converse, diamond, diamond_edges, lower, run, two_way, upper }

test "only the best route is checked if it's clear" {
  var planner = diamond()
  expect planner.tentative_route(0, 3) == upper
  converse(edit planner, [(0, :cost(10)), (1, :cost(10))])
  expect planner.next(0, 3) == :found(upper)
  expect planner.status(2) == :unasked and planner.status(3) == :unasked
}

test "a route is dropped as soon as it's blocked or too costly" {
  var planner = diamond()
  converse(edit planner, [
    (0, each(Answer.blocked, Answer.cost(21))),
    (2, :cost(15)),
    (3, :cost(15)),
  ])
  expect planner.next(0, 3) == :found(lower)
}

test "a checked route isn't final while another could be cheaper" {
  var planner = diamond()
  converse(edit planner, [(0, :cost(10)), (1, :cost(21)), (2, :cost(16))])
  expect planner.next(0, 3) == :found(Route { ..upper, cost: 31 })
}

test "the goal is unreachable once every route is blocked" {
  var planner = diamond()
  converse(edit planner, [(0, :blocked), (2, :blocked)])
  expect planner.next(0, 3) == :unreachable
}

test "a blocked start or goal is unreachable, even from itself" {
  (start, goal) = each((0, 3), (3, 0), (3, 3))
  var planner = diamond()
  route = planner.find_route(start, goal, clear)
  planner.answer_node(3, :blocked)
  expect planner.next(start, goal) == :unreachable

  planner.withdraw_node(3)
  expect route is some(found) and planner.next(start, goal) == :found(found)
}

test "a one-way edge is only crossed its own way, and a question gives ends as they were declared" {
  var edges = diamond_edges
  edges[0].is_one_way = true
  var planner = Planner(4, edges)
  expect planner.next(3, 0, :forward)
    == :check(Question { edge: 3, from: 2, to: 3, optimistic_cost: 15 })
  planner.answer(3, :cost(15))

  expect run(edit planner, Query { start: 3, goal: 0 })
    == ("edge 2", Route { nodes: [3, 2, 0], edges: [3, 2], cost: 30 })
  expect run(edit planner, Query { start: 1, goal: 0 })
    == ("edge 1", Route { nodes: [1, 3, 2, 0], edges: [1, 3, 2], cost: 40 })
  expect run(edit planner, Query { start: 0, goal: 1 })
    == ("edge 0", Route { nodes: [0, 1], edges: [0], cost: 10 })
}

test "a query ends on a cycle that costs nothing, however its edges are answered" {
  strategy = each(Strategy.all)
  blocked = each(0..5)
  var planner = Planner(5, two_way([(0, 1, 0), (1, 2, 0), (2, 3, 0), (3, 1, 0), (3, 4, 0)]))
  for edge in 0..5 { planner.answer(edge, :cost(0)) }
  expect planner.find_route(0, 4, clear, strategy)?.cost == 0

  planner.withdraw(blocked)
  route = planner.find_route(0, 4, _ => :blocked, strategy)
  expect (route is none) == (blocked is 0 | 4)

  planner.withdraw(blocked)
  expect planner.find_route(0, 4, clear, strategy)?.cost == 0
}

test "the largest costs add up, through answers and withdrawals" {
  strategy = each(Strategy.all)
  most = Int.max_value()
  var planner = Planner(4, two_way([(0, 1, most), (1, 2, most), (2, 3, most - 1), (2, 3, most)]))
  expect planner.find_route(0, 3, _ => :cost(most), strategy)?.cost == i128(most) * 3
  expect planner.status(3) == :unasked

  planner.withdraw(2)
  expect planner.answer(2, :cost(Int.min_value())) fails :below_optimistic(2, _, _)
  expect planner.find_route(3, 0, clear, strategy)?.cost == i128(most) * 3 - 1
}
