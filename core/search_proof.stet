// Why the search's route is the best, however it has been repaired. A way's score counts its cost
// first, and then the questions and answers that it needs. Two facts hold between calls:
//
// - Every edge out of a closed node is relaxed. So once no open node looks promising, no route
//   scores less than the goal's label.
// - Every label is supported by the one before it. So the route that's traced scores no more than
//   the goal's label.

part of search

spec data Depths { of: [Int] }

spec fn Search.score_at(self, node: Int) -> Int {
  if @frontier.labels.get(node) is some(some(label)) { label.weight.score() } else { 0 }
}

// A node's parent comes before it in this order, so the labels can't form a cycle.
spec fn Search.is_before(self, a: Int, b: Int) -> Bool {
  @score_at(a) < @score_at(b) or (@score_at(a) == @score_at(b) and @depth_at(a) < @depth_at(b))
}

spec fn Search.depth_at(self, node: Int) -> Int { @depths.of.get(node) else 0 }

// What crossing an edge adds to a way's score, if it isn't blocked.
spec fn edge_score(roadmap: Roadmap, edge: Int) -> Int {
  score_of(
    roadmap.best_case(edge) else 0,
    Int(roadmap.edge_statuses.get(edge) == :unasked),
    Int(roadmap.edge_needs_check(edge)),
  )
}

spec fn edges_score(roadmap: Roadmap, edges: [Int]) -> Int {
  score_of(
    roadmap.least_total(edges),
    roadmap.edge_questions_left(edges),
    roadmap.edge_answers_missing(edges),
  )
}

// What entering a node adds, if it isn't blocked.
spec fn node_score(roadmap: Roadmap, node: Int, checks: Checks) -> Int {
  if checks is :edges { return 0 }
  score_of(0, Int(roadmap.node_statuses.get(node) == :unasked), Int(roadmap.node_needs_check(node)))
}

spec fn nodes_score(roadmap: Roadmap, nodes: [Int], checks: Checks) -> Int {
  score_of(
    0,
    roadmap.node_questions_left(nodes, checks),
    roadmap.node_answers_missing(nodes, checks),
  )
}

// This includes the start's own score, which the labels leave out.
spec fn route_score(roadmap: Roadmap, route: Route, checks: Checks) -> Int {
  edges_score(roadmap, route.edges) + nodes_score(roadmap, route.nodes, checks)
}

spec fn Search.is_well_formed(self, roadmap: Roadmap) -> Bool {
  estimate.is_consistent(roadmap, @frontier.estimates)
    and roadmap.has_node(@start)
    and roadmap.has_node(@goal)
    and @depths.of.size == roadmap.node_count()
    and (every depth in @depths.of { depth >= 0 })
    and @frontier.labels[@start] is some(root)
    and root.via is none
    and root.weight.cost == 0
    and root.weight.unasked == 0
    and root.weight.unchecked == 0
    and every node, label in @frontier.labels {
      if label is some(Label { weight, via, is_open }) {
        weight.is_within(roadmap.node_count() + Int(is_open))
          and (via is not none or node == @start)
      }
    }
}

spec fn Search.is_relaxed(self, roadmap: Roadmap, edge: Int, from: Int) -> Bool {
  link = roadmap.edges.get(edge) else return true
  if @frontier.labels.get(from) is some(some(label))
      and not label.is_open
      and link.allows((from, link.opposite(from)))
      and roadmap.best_case(edge) is not none
      and roadmap.may_visit(link.opposite(from)) {
    @frontier.labels.get(link.opposite(from)) is some(some(next))
      and next.weight.score()
        <= label.weight.score()
          + edge_score(roadmap, edge)
          + node_score(roadmap, link.opposite(from), @checks)
  } else {
    true
  }
}

spec fn Search.is_supported(self, roadmap: Roadmap, node: Int) -> Bool {
  if @frontier.labels.get(node) is some(some(label)) and label.via is some(edge) {
    roadmap.edges.get(edge) is some(link)
      and link.allows((link.opposite(node), node))
      and roadmap.best_case(edge) is not none
      and roadmap.may_visit(node)
      and @frontier.labels.get(link.opposite(node)) is some(some(parent))
      and parent.weight.score() + edge_score(roadmap, edge) + node_score(roadmap, node, @checks)
        <= label.weight.score()
      and @is_before(link.opposite(node), node)
  } else {
    true
  }
}

// Whether any label that lacks support is an earlier one that already did.
spec fn Search.keeps_support(self, earlier: Search, roadmap: Roadmap) -> Bool {
  every node: Int {
    @is_supported(roadmap, node)
      or (not earlier.is_supported(roadmap, node)
        and @frontier.labels.get(node) == earlier.frontier.labels.get(node))
  }
}

spec fn Search.keeps_relaxed(self, earlier: Search, roadmap: Roadmap) -> Bool {
  every edge: Int {
    every from: Int {
      if earlier.is_relaxed(roadmap, edge, from) { @is_relaxed(roadmap, edge, from) }
    }
  }
}

// Whether these edges are relaxed in the direction that leads to a node.
spec fn Search.is_offered(self, roadmap: Roadmap, node: Int, edges: [Int]) -> Bool {
  every edge in edges {
    roadmap.has_edge(edge) and @is_relaxed(roadmap, edge, roadmap.edges[edge].opposite(node))
  }
}

// Whether the labels are the earlier ones, less those of some nodes.
spec fn Search.has_forgotten(self, earlier: Search, nodes: [Int]) -> Bool {
  @frontier.labels.size == earlier.frontier.labels.size and every node, label in @frontier.labels {
    if nodes.has(node) { label is none } else { label == earlier.frontier.labels[node] }
  }
}

// Whether no label came from this node by one of these edges.
spec fn Search.is_childless(self, roadmap: Roadmap, node: Int, edges: [Int]) -> Bool {
  every edge in edges {
    if roadmap.edges.get(edge) is some(link)
        and @frontier.labels.get(link.opposite(node)) is some(some(label)) {
      label.via != edge
    }
  }
}

// Along any route, each node's label is at least as cheap, until the route meets an open node. From
// there on, the estimates show that it can't beat the goal's label.
proof fn nothing_beats_goal(search: Search, roadmap: Roadmap, route: Route, steps: Int) {
  require search.is_well_formed(roadmap), search.frontier.is_settled(search.goal)
  require every edge: Int {
    every from: Int { search.is_relaxed(roadmap, edge, from) }
  }

  require roadmap.is_possible(route, search.start, search.goal), 0 <= steps <= route.edges.size

  spec node = route.nodes[steps]
  spec spent = edges_score(roadmap, route.edges[..steps])
    + nodes_score(roadmap, route.nodes[..steps + 1], search.checks)
    - node_score(roadmap, search.start, search.checks)
  claim search.frontier.rules_out(search.goal, node, spent)
    or (search.frontier.labels.get(node) is some(some(label)) and label.weight.score() <= spent)

  if steps > 0 {
    nothing_beats_goal(search, roadmap, route, steps - 1)
    prove search.is_relaxed(roadmap, route.edges[steps - 1], route.nodes[steps - 1])
  }
}

// A label that's out of date may be too high, but the node that's expanded next never has one. Its
// label is exactly that of a way through nodes that come before it, so repairs can't pile up costs.
proof fn promising_label_is_small(search: Search, roadmap: Roadmap, node: Int) {
  require search.is_valid(roadmap)
  require search.frontier.labels.get(node) is some(some(label))
    and search.frontier.is_as_promising(node, label.weight)
  decreases search.rank(node)
  claim search.frontier.labels[node] is some(label) and label.weight.is_within(search.rank(node))

  if search.frontier.labels[node] is some(label) and label.via is some(edge) {
    prove search.is_supported(roadmap, node)
    spec parent = roadmap.edges[edge].opposite(node)
    prove search.score_at(node)
      == search.score_at(parent)
        + edge_score(roadmap, edge)
        + node_score(roadmap, node, search.checks)
    rank_follows_order(search, parent, node)
    promising_label_is_small(search, roadmap, parent)
    if search.frontier.labels[parent] is some(above) {
      one_edge_further(
        roadmap,
        edge,
        node,
        search.checks,
        above.weight,
        label.weight,
        search.rank(parent),
      )
    }
  }
}

proof fn one_edge_further(
  roadmap: Roadmap,
  edge: Int,
  node: Int,
  checks: Checks,
  from: Weight,
  to: Weight,
  edge_count: Int,
) {
  require from.is_within(edge_count), to.unasked >= 0, to.unchecked >= 0
  require to.score() == from.score() + edge_score(roadmap, edge) + node_score(roadmap, node, checks)
  claim to.is_within(edge_count + 1)
}

// How many nodes come before this one.
spec fn Search.rank(self, node: Int) -> Int {
  range_list(0, @frontier.labels.size).count(other => @is_before(other, node))
}

proof fn rank_follows_order(search: Search, a: Int, b: Int) {
  require 0 <= a < search.frontier.labels.size, search.is_before(a, b)
  claim search.rank(a) < search.rank(b)
}

// Whether one edge has been asked about, or answered with a cost that the search already assumed.
spec fn makes_edge_progress(before: Roadmap, after: Roadmap, edge: Int) -> Bool {
  (before.edge_statuses.get(edge) == :unasked and after.has_edge_update(before, edge, :asked))
    or (before.best_case(edge) is some(cost)
      and after.has_edge_update(before, edge, :answered(:cost(cost))))
}

pub proof fn edge_progress_keeps_best(
  before: Roadmap,
  after: Roadmap,
  edge: Int,
  best: Route,
  start: Int,
  goal: Int,
  checks: Checks,
) {
  require makes_edge_progress(before, after, edge),
    before.is_best(best, start, goal, checks),
    best.edges.has(edge)
  claim after.is_best(best, start, goal, checks)
  claim if before.are_cleared(best.nodes, checks) {
    after.is_edge_on_best_route(edge, start, goal, checks)
  }

  prove every other: Route {
    if after.is_possible(other, start, goal) {
      route_score(after, best, checks) <= route_score(after, other, checks)
    }
  } by {
    edge_progress_keeps_lead(before, after, edge, best, other, start, goal, checks)
  }
}

// Progress on an edge of the best route lowers its score. Another route could only save more by
// crossing that edge twice, and then it has a shortcut that's at least as good.
proof fn edge_progress_keeps_lead(
  before: Roadmap,
  after: Roadmap,
  edge: Int,
  best: Route,
  other: Route,
  start: Int,
  goal: Int,
  checks: Checks,
) {
  require makes_edge_progress(before, after, edge)
  require before.is_best(best, start, goal, checks), best.edges.has(edge)
  require after.is_possible(other, start, goal)
  decreases other.edges.size
  claim route_score(after, best, checks) <= route_score(after, other, checks)

  if other.edges.count(id => id == edge) > 1 {
    spec first = other.edges.find_where(id => id == edge) else 0
    spec second = first + 1 + (other.edges[first + 1..].find_where(id => id == edge) else 0)
    spec to = if other.nodes[first] == other.nodes[second] { second } else { second + 1 }
    spec shorter = without_cycle(other, first, to)
    cycles_are_no_help(after, other, first, to, start, goal, checks)
    edge_progress_keeps_lead(before, after, edge, best, shorter, start, goal, checks)
  } else {
    edge_progress_saves(before, after, edge, best.edges)
    edge_progress_saves(before, after, edge, other.edges)
    prove before.is_possible(other, start, goal)
    best_scores_least(before, best, other, start, goal, checks)
  }
}

proof fn edge_progress_saves(before: Roadmap, after: Roadmap, edge: Int, edges: [Int]) {
  require makes_edge_progress(before, after, edge)
  claim after.least_total(edges) == before.least_total(edges)
  claim after.edge_questions_left(edges)
    == before.edge_questions_left(edges)
      - if before.edge_statuses.get(edge) == :unasked { edges.count(id => id == edge) } else { 0 }
  claim after.edge_answers_missing(edges)
    == before.edge_answers_missing(edges)
      - if before.edge_needs_check(edge) and not after.edge_needs_check(edge) {
        edges.count(id => id == edge)
      } else {
        0
      }
}

// Whether one node has been asked about, or found clear when it had no answer.
spec fn makes_node_progress(before: Roadmap, after: Roadmap, node: Int) -> Bool {
  (before.node_statuses.get(node) == :unasked and after.has_node_update(before, node, :asked))
    or (before.node_needs_check(node) and after.has_node_update(before, node, :answered(:clear)))
}

// The three lemmas above, for a node.
pub proof fn node_progress_keeps_best(
  before: Roadmap,
  after: Roadmap,
  node: Int,
  best: Route,
  start: Int,
  goal: Int,
) {
  require makes_node_progress(before, after, node)
  require before.is_best(best, start, goal, :nodes_and_edges), best.nodes.has(node)
  claim after.is_best(best, start, goal, :nodes_and_edges)
  claim after.is_node_on_best_route(node, start, goal)

  prove every other: Route {
    if after.is_possible(other, start, goal) {
      route_score(after, best, :nodes_and_edges) <= route_score(after, other, :nodes_and_edges)
    }
  } by {
    node_progress_keeps_lead(before, after, node, best, other, start, goal)
  }
}

proof fn node_progress_keeps_lead(
  before: Roadmap,
  after: Roadmap,
  node: Int,
  best: Route,
  other: Route,
  start: Int,
  goal: Int,
) {
  require makes_node_progress(before, after, node)
  require before.is_best(best, start, goal, :nodes_and_edges), best.nodes.has(node)
  require after.is_possible(other, start, goal)
  decreases other.edges.size
  claim route_score(after, best, :nodes_and_edges) <= route_score(after, other, :nodes_and_edges)

  if other.nodes.count(id => id == node) > 1 {
    spec first = other.nodes.find_where(id => id == node) else 0
    spec second = first + 1 + (other.nodes[first + 1..].find_where(id => id == node) else 0)
    spec shorter = without_cycle(other, first, second)
    cycles_are_no_help(after, other, first, second, start, goal, :nodes_and_edges)
    node_progress_keeps_lead(before, after, node, best, shorter, start, goal)
  } else {
    node_progress_saves(before, after, node, best)
    node_progress_saves(before, after, node, other)
    best_scores_least(before, best, other, start, goal, :nodes_and_edges)
  }
}

proof fn node_progress_saves(before: Roadmap, after: Roadmap, node: Int, route: Route) {
  require makes_node_progress(before, after, node)

  spec visits = route.nodes.count(id => id == node)
  claim edges_score(after, route.edges) == edges_score(before, route.edges)
  claim after.node_questions_left(route.nodes, :nodes_and_edges)
    == before.node_questions_left(route.nodes, :nodes_and_edges)
      - if before.node_statuses.get(node) == :unasked { visits } else { 0 }
  claim after.node_answers_missing(route.nodes, :nodes_and_edges)
    == before.node_answers_missing(route.nodes, :nodes_and_edges)
      - if after.node_needs_check(node) { 0 } else { visits }
}

proof fn best_scores_least(
  roadmap: Roadmap,
  best: Route,
  other: Route,
  start: Int,
  goal: Int,
  checks: Checks,
) {
  require roadmap.is_best(best, start, goal, checks), roadmap.is_possible(other, start, goal)
  claim route_score(roadmap, best, checks) <= route_score(roadmap, other, checks)
}

spec fn without_cycle(route: Route, from: Int, to: Int) -> Route {
  require 0 <= from < to <= route.edges.size, route.nodes.size == route.edges.size + 1

  Route {
    nodes: route.nodes[..from] + route.nodes[to..],
    edges: route.edges[..from] + route.edges[to..],
    cost: 0,
  }
}

proof fn cycles_are_no_help(
  roadmap: Roadmap,
  route: Route,
  from: Int,
  to: Int,
  start: Int,
  goal: Int,
  checks: Checks,
) {
  require roadmap.is_possible(route, start, goal)
  require 0 <= from < to <= route.edges.size, route.nodes[from] == route.nodes[to]

  spec shorter = without_cycle(route, from, to)
  claim roadmap.is_possible(shorter, start, goal)
  claim route_score(roadmap, shorter, checks) <= route_score(roadmap, route, checks)

  // The route's totals are the shorter route's plus the cycle's, which can't be negative.
  spec cycle = route.edges[from..to]
  prove roadmap.least_total(route.edges)
      == roadmap.least_total(shorter.edges) + roadmap.least_total(cycle)
    and roadmap.edge_questions_left(route.edges)
      == roadmap.edge_questions_left(shorter.edges) + roadmap.edge_questions_left(cycle)
    and roadmap.edge_answers_missing(route.edges)
      == roadmap.edge_answers_missing(shorter.edges) + roadmap.edge_answers_missing(cycle)
    and roadmap.least_total(cycle) >= 0

  spec passed = route.nodes[from..to]
  prove roadmap.node_questions_left(route.nodes, checks)
      == roadmap.node_questions_left(shorter.nodes, checks)
        + roadmap.node_questions_left(passed, checks)
    and roadmap.node_answers_missing(route.nodes, checks)
      == roadmap.node_answers_missing(shorter.nodes, checks)
        + roadmap.node_answers_missing(passed, checks)
}
