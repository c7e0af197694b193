// Edges 0 and 1 lead from node 0 to node 3 for a cost of 20, and edges 2 and 3 do for 30.
fn diamond() -> Planner {
  Planner(4, [
    Edge { from: 0, to: 1, optimistic_cost: 10 },
    Edge { from: 1, to: 3, optimistic_cost: 10 },
    Edge { from: 0, to: 2, optimistic_cost: 15 },
    Edge { from: 2, to: 3, optimistic_cost: 15 },
  ])
}

const upper = Route { nodes: [0, 1, 3], edges: [0, 1], cost: 20 }
const lower = Route { nodes: [0, 2, 3], edges: [2, 3], cost: 30 }

// Expects to be asked about these edges in turn on the way from 0 to 3, and answers.
fn converse(edit planner: Planner, exchanges: [(Int, Answer)]) {
  for (edge, answer) in exchanges {
    expect planner.next(0, 3, :forward) is :check(question) and question.edge == edge
    planner.answer(edge, answer)
  }
}

test "only the best route is checked if it's clear" {
  var planner = diamond()
  expect planner.tentative_route(0, 3) == upper
  converse(edit planner, [(0, :cost(10)), (1, :cost(10))])
  expect planner.next(0, 3) == :found(upper)
  expect planner.status(2) == :unasked and planner.status(3) == :unasked
}

test "a route is dropped as soon as it's blocked or too costly" {
  var planner = diamond()
  converse(edit planner, [
    (0, each(Answer.blocked, Answer.cost(21))),
    (2, :cost(15)),
    (3, :cost(15)),
  ])
  expect planner.next(0, 3) == :found(lower)
}

test "a checked route isn't final while another could be cheaper" {
  var planner = diamond()
  converse(edit planner, [(0, :cost(10)), (1, :cost(21)), (2, :cost(16))])
  expect planner.next(0, 3) == :found(Route { ..upper, cost: 31 })
}

test "the goal is unreachable once every route is blocked" {
  var planner = diamond()
  converse(edit planner, [(0, :blocked), (2, :blocked)])
  expect planner.next(0, 3) == :unreachable
}

test "answers serve other queries, in both directions, until they're withdrawn" {
  var planner = diamond()
  converse(edit planner, [(0, :blocked), (2, :cost(15)), (3, :cost(15))])
  expect planner.next(3, 2) == :found(Route { nodes: [3, 2], edges: [3], cost: 15 })
  expect planner.next(0, 3) == :found(lower)

  planner.withdraw(0)
  converse(edit planner, [(0, :cost(10)), (1, :cost(10))])
  expect planner.next(0, 3) == :found(upper)
}

test "a question isn't repeated, and answers can come in any order" {
  var planner = diamond()
  expect planner.next(0, 3) == :check(Question { edge: 0, from: 0, to: 1, optimistic_cost: 10 })
  expect planner.next(0, 3) == :check(Question { edge: 1, from: 1, to: 3, optimistic_cost: 10 })
  expect planner.next(3, 0) == :waiting([1, 0])
  planner.answer(1, :cost(10))
  expect planner.answer(0, :cost(9)) fails :below_optimistic(0, 9, 10)
  expect planner.next(0, 3) == :waiting([0])

  planner.withdraw(0)
  converse(edit planner, [(0, :cost(10))])
  expect planner.next(0, 3) == :found(upper)
}

test "a query has to name nodes that exist" {
  node = each(-1, 4)
  var planner = diamond()
  expect planner.next(node, 3) fails :unknown_node(_)
  expect planner.next(0, node) fails :unknown_node(_)
}
