import ./roadmap { Edge, Status }

fn two_way(node_count: Size, edges: [(Int, Int, Int)]) -> Roadmap {
  Roadmap(node_count, edges.map(((from, to, optimistic_cost)) => Edge {
    from,
    to,
    optimistic_cost,
  }))
}

// Edges 0 and 1 lead from node 0 to node 3 for a cost of 20, and edges 2 and 3 do for 30.
fn diamond() -> Roadmap { two_way(4, [(0, 1, 10), (1, 3, 10), (0, 2, 15), (2, 3, 15)]) }

fn best(roadmap: Roadmap, start: Int, goal: Int) -> Route? {
  var search = Search(roadmap, start, goal, :edges)
  search.best_route(roadmap)
}

expect best(diamond(), 0, 3) == Route { nodes: [0, 1, 3], edges: [0, 1], cost: 20 }
expect best(diamond(), 3, 0) == Route { nodes: [3, 1, 0], edges: [1, 0], cost: 20 }
expect best(diamond(), 2, 2) == Route { nodes: [2], edges: [], cost: 0 }
expect best(two_way(3, [(0, 1, 1)]), 0, 2) is none

test "an answer takes the place of the optimistic cost" {
  var roadmap = diamond()
  roadmap.set_edge_status(0, :answered(:cost(19)))
  expect best(roadmap, 0, 3)?.cost == 29
  roadmap.set_edge_status(1, :answered(:blocked))
  expect best(roadmap, 0, 3) == Route { nodes: [0, 2, 3], edges: [2, 3], cost: 30 }
}

test "of two routes that tie, the one that needs fewer checks wins" {
  checked = each(0..4)
  var roadmap = two_way(4, [(0, 1, 5), (1, 3, 5), (0, 2, 5), (2, 3, 5)])
  roadmap.set_edge_status(checked, :answered(:cost(5)))
  expect best(roadmap, 0, 3) is some(route) and route.edges.has(checked)
}

test "a one-way edge isn't crossed backward" {
  roadmap = Roadmap(2, [Edge { from: 0, to: 1, optimistic_cost: 1, is_one_way: true }])
  expect best(roadmap, 0, 1) is not none and best(roadmap, 1, 0) is none
}

test "loops and parallel edges are allowed" {
  roadmap = two_way(2, [(0, 0, 0), (0, 1, 7), (1, 0, 6), (1, 1, 0)])
  expect best(roadmap, 0, 1) == Route { nodes: [0, 1], edges: [2], cost: 6 }
}

test "a route can cost more than an Int holds" {
  most = Int.max_value()
  expect best(two_way(3, [(0, 1, most), (1, 2, most)]), 0, 2)?.cost == i128(most) * 2
}

// Sets an edge's status, and repairs the search.
fn change_edge(edit search: Search, edit roadmap: Roadmap, edge: Int, status: Status) {
  roadmap.set_edge_status(edge, status)
  search.repair_edge(roadmap, edge, proof_only(old roadmap))
}

test "a repair keeps the labels that didn't rely on the edge" {
  var roadmap = two_way(5, [(0, 1, 1), (1, 2, 1), (2, 3, 1), (3, 4, 1), (2, 4, 5)])
  var search = Search(roadmap, 0, 4, :edges)
  expect search.best_route(roadmap)?.cost == 4

  change_edge(edit search, edit roadmap, 2, :answered(:blocked))
  expect [0, 1, 2].all(node => search.frontier.is_closed(node))
  expect search.frontier.labels[3] is none
  expect search.best_route(roadmap)?.cost == 7

  change_edge(edit search, edit roadmap, 2, :unasked)
  expect search.best_route(roadmap)?.cost == 4
}

test "a cycle that costs nothing doesn't keep itself reachable" {
  var roadmap = two_way(5, [(0, 1, 1), (1, 2, 0), (2, 3, 0), (3, 1, 0), (3, 4, 1)])
  for edge in 1..=3 { roadmap.set_edge_status(edge, :answered(:cost(0))) }
  var search = Search(roadmap, 0, 4, :edges)
  expect search.best_route(roadmap)?.cost == 2

  change_edge(edit search, edit roadmap, 0, :answered(:blocked))
  expect search.best_route(roadmap) is none
}

test "confirming the best route's edges needs no more searching" {
  var roadmap = diamond()
  var search = Search(roadmap, 0, 3, :edges)
  route = search.best_route(roadmap)
  change_edge(edit search, edit roadmap, 0, :answered(:cost(10)))
  expect search.route == route

  change_edge(edit search, edit roadmap, 1, :answered(:cost(11)))
  expect search.route is none
}

fn change_node(edit search: Search, edit roadmap: Roadmap, node: Int, status: NodeStatus) {
  earlier = roadmap.node_status(node)
  roadmap.set_node_status(node, status)
  search.repair_node(roadmap, node, earlier, proof_only(old roadmap))
}

test "a repair keeps the labels that didn't rely on the node" {
  var roadmap = two_way(5, [(0, 1, 1), (1, 2, 1), (2, 3, 1), (3, 4, 1), (2, 4, 5)])
  var search = Search(roadmap, 0, 4, :edges)
  expect search.best_route(roadmap)?.cost == 4

  change_node(edit search, edit roadmap, 3, :answered(:blocked))
  expect [0, 1, 2].all(node => search.frontier.is_closed(node))
  expect search.frontier.labels[3] is none
  expect search.best_route(roadmap)?.cost == 7

  change_node(edit search, edit roadmap, 3, :unasked)
  expect search.best_route(roadmap)?.cost == 4
}

test "without node checks, a node that's found clear leaves the search alone" {
  var roadmap = diamond()
  var search = Search(roadmap, 0, 3, :edges)
  route = search.best_route(roadmap)
  change_node(edit search, edit roadmap, each(0..4), :answered(:clear))
  expect search.route == route
}

test "with node checks, confirming the best route's nodes needs no more searching" {
  var roadmap = diamond()
  var search = Search(roadmap, 0, 3, :nodes_and_edges)
  route = search.best_route(roadmap)
  for node in [0, 3, 1] {
    change_node(edit search, edit roadmap, node, :asked)
    change_node(edit search, edit roadmap, node, :answered(:clear))
  }

  expect search.route == route

  change_node(edit search, edit roadmap, 1, :unasked)
  expect search.route is none
}
