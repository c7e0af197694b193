import ./roadmap { Edge }

const route = [0, 1, 2, 3, 4, 5, 6]

// A line of seven edges, and an eighth that branches off between edges 4 and 5.
fn line() -> Roadmap {
  var edges = List<Edge>()
  for from, optimistic_cost in [3, 1, 4, 1, 5, 9, 2] {
    edges.push(Edge { from, to: from + 1, optimistic_cost })
  }

  Roadmap(9, edges + [Edge { from: 5, to: 8, optimistic_cost: 99 }])
}

fn asking_order(strategy: Strategy, take roadmap: Roadmap) -> List<Int> {
  var order = List<Int>()
  while choose(strategy, roadmap, route, order.size) is some(edge) {
    roadmap.ask(edge)
    order.push(edge)
  }

  order
}

expect asking_order(:forward, line()) == [0, 1, 2, 3, 4, 5, 6]
expect asking_order(:backward, line()) == [6, 5, 4, 3, 2, 1, 0]
expect asking_order(:alternate, line()) == [0, 6, 1, 5, 2, 4, 3]
expect asking_order(:bisect, line()) == [3, 1, 5, 0, 2, 4, 6]
expect asking_order(:costliest, line()) == [5, 4, 2, 0, 6, 1, 3]
expect asking_order(:near_blocked, line()) == [3, 1, 5, 0, 2, 4, 6]

test "near_blocked starts beside a blocked edge" {
  var roadmap = line()
  roadmap.answer(7, :blocked)
  expect asking_order(:near_blocked, roadmap) == [4, 5, 1, 2, 0, 3, 6]
}

test "a route with no edges has nothing to ask" {
  expect choose(each(Strategy.all), line(), [], 0) is none
}
