// Why the search's route is cheapest, however it has been repaired. Two facts hold between calls:
//
// - Every edge out of a closed node is relaxed. So once no open node looks promising, no route
//   costs less than the goal's label.
// - Every label is supported by the one before it. So the route that's traced costs no more than
//   the goal's label.

part of search

spec fn Search.is_well_formed(self, roadmap: Roadmap) -> Bool {
  estimate.is_consistent(roadmap, @frontier.estimates)
    and roadmap.has_node(@start)
    and roadmap.has_node(@goal)
    and @frontier.labels[@start] is some(root)
    and root.via is none
    and root.weight.cost == 0
    and root.weight.unchecked == 0
    and every label in @frontier.labels {
      if label is some(Label { weight, .. }) { weight.cost >= 0 and weight.unchecked >= 0 }
    }
}

spec fn Search.is_relaxed(self, roadmap: Roadmap, edge: Int, from: Int) -> Bool {
  link = roadmap.edges.get(edge) else return true
  if @frontier.labels.get(from) is some(some(label))
      and not label.is_open
      and link.leads(from, link.other_end(from))
      and roadmap.best_case(edge) is some(cost) {
    @frontier.labels.get(link.other_end(from)) is some(some(next))
      and next.weight.cost <= label.weight.cost + cost
  } else {
    true
  }
}

spec fn Search.is_supported(self, roadmap: Roadmap, node: Int) -> Bool {
  if @frontier.labels.get(node) is some(some(label)) and label.via is some(edge) {
    roadmap.edges.get(edge) is some(link)
      and link.leads(link.other_end(node), node)
      and roadmap.best_case(edge) is some(cost)
      and @frontier.labels.get(link.other_end(node)) is some(some(parent))
      and parent.weight.cost + cost <= label.weight.cost
  } else {
    true
  }
}

// Whether any label that lacks support is an earlier one that already did.
spec fn Search.keeps_support(self, earlier: Search, roadmap: Roadmap) -> Bool {
  every node: Int {
    @is_supported(roadmap, node)
      or (not earlier.is_supported(roadmap, node)
        and @frontier.labels.get(node) == earlier.frontier.labels.get(node))
  }
}

spec fn Search.keeps_relaxed(self, earlier: Search, roadmap: Roadmap) -> Bool {
  every edge: Int {
    every from: Int {
      if earlier.is_relaxed(roadmap, edge, from) { @is_relaxed(roadmap, edge, from) }
    }
  }
}

// Whether these edges are relaxed in the direction that leads to a node.
spec fn Search.is_offered(self, roadmap: Roadmap, node: Int, edges: [Int]) -> Bool {
  every edge in edges {
    roadmap.has_edge(edge) and @is_relaxed(roadmap, edge, roadmap.edges[edge].other_end(node))
  }
}

// Whether the labels are the earlier ones, less those of some nodes.
spec fn Search.has_forgotten(self, earlier: Search, nodes: [Int]) -> Bool {
  @frontier.labels.size == earlier.frontier.labels.size and every node, label in @frontier.labels {
    if nodes.has(node) { label is none } else { label == earlier.frontier.labels[node] }
  }
}

// Whether no label came from this node by one of these edges.
spec fn Search.is_childless(self, roadmap: Roadmap, node: Int, edges: [Int]) -> Bool {
  every edge in edges {
    if roadmap.edges.get(edge) is some(link)
        and @frontier.labels.get(link.other_end(node)) is some(some(label)) {
      label.via != edge
    }
  }
}

// Along any route, each node's label is at least as cheap, until the route meets an open node. From
// there on, the estimates show that it can't beat the goal's label.
proof fn nothing_beats_goal(search: Search, roadmap: Roadmap, route: Route, steps: Int) {
  require search.is_well_formed(roadmap), search.frontier.is_settled(search.goal)
  require every edge: Int {
    every from: Int { search.is_relaxed(roadmap, edge, from) }
  }

  require roadmap.is_possible(route, search.start, search.goal), 0 <= steps <= route.edges.size

  spec node = route.nodes[steps]
  spec spent = roadmap.least_total(route.edges[..steps])
  claim search.frontier.rules_out(search.goal, node, spent)
    or (search.frontier.labels.get(node) is some(some(label)) and label.weight.cost <= spent)

  if steps > 0 { nothing_beats_goal(search, roadmap, route, steps - 1) }
}

// A search only depends on the edges' least costs, which a confirmation leaves alone.
proof fn same_costs_stay_valid(search: Search, before: Roadmap, after: Roadmap) {
  require search.is_valid(before), after.edges == before.edges, after.touching == before.touching
  require every edge in 0..after.edges.size { after.best_case(edge) == before.best_case(edge) }
  claim search.is_valid(after)

  prove every route: Route {
    after.least_total(route.edges) == before.least_total(route.edges)
  }
}
