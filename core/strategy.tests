import ./roadmap { Edge }

const route = [0, 1, 2, 3, 4, 5, 6]

// A line of seven edges.
fn line() -> Roadmap {
  var edges = List<Edge>()
  for from, optimistic_cost in [3, 1, 4, 1, 5, 9, 2] {
    edges.push(Edge { from, to: from + 1, optimistic_cost })
  }

  Roadmap(8, edges)
}

fn edge_asking_order(strategy: Strategy) -> List<Int> {
  var roadmap = line(), order = List<Int>()
  while choose_edge(strategy, roadmap, route, order.size) is some(edge) {
    roadmap.set_edge_status(edge, :asked)
    order.push(edge)
  }

  order
}

expect edge_asking_order(:forward) == [0, 1, 2, 3, 4, 5, 6]
expect edge_asking_order(:backward) == [6, 5, 4, 3, 2, 1, 0]
expect edge_asking_order(:alternate) == [0, 6, 1, 5, 2, 4, 3]
expect edge_asking_order(:bisect) == [3, 1, 5, 0, 2, 4, 6]
expect edge_asking_order(:costliest) == [5, 4, 2, 0, 6, 1, 3]

test "a route with no edges has nothing to ask" {
  expect choose_edge(each(Strategy.all), line(), [], 0) is none
}

fn node_asking_order(strategy: Strategy) -> List<Int> {
  var roadmap = line(), order = List<Int>()
  while choose_node(strategy, roadmap, [0, 1, 2, 3, 4, 5, 6], order.size) is some(node) {
    roadmap.set_node_status(node, :asked)
    order.push(node)
  }

  order
}

test node_asking_order {
  :forward   => [0, 6, 1, 2, 3, 4, 5]
  :backward  => [0, 6, 5, 4, 3, 2, 1]
  :alternate => [0, 6, 1, 5, 2, 4, 3]
  :bisect    => [0, 6, 3, 1, 4, 2, 5]
  :costliest => [0, 6, 3, 1, 4, 2, 5]
}
