// An A* search for the cheapest route, if every unchecked edge has its optimistic cost.
//
// Its labels form a tree from the start. When a node or an edge changes, only the branch below it
// is worked out again.

part search_proof

import ./estimate
import ./frontier { Frontier, Label, Weight, score_of }
import ./roadmap { Checks, Edge, NodeStatus, Roadmap, Route, has_no_repeats }

pub type Search {
  pub readonly start: Int,
  pub readonly goal: Int,
  pub readonly checks: Checks,
  frontier: Frontier,
  // The last route that was found, for as long as no other can have overtaken it.
  route: Route?,
  // For each node, one more than the depth that its parent had when it was labeled.
  depths: ProofOnly<Depths>,
}

pub fn Search.new(roadmap: Roadmap, start: Int, goal: Int, checks: Checks) -> Search {
  proved require roadmap.has_node(start), roadmap.has_node(goal)
  claim result.is_valid(roadmap) and result.start == start and result.goal == goal
  claim result.checks == checks

  var frontier = Frontier(estimate.costs_to_goal(roadmap, start, goal))
  frontier.open(start, Weight { cost: 0 }, none)
  Search {
    start,
    goal,
    checks,
    frontier,
    route: none,
    depths: proof_only(Depths { of: range_list(0, roadmap.node_count()).map(_ => 0) }),
  }
}

// Returns a route of the least weight, or none if every route is blocked.
pub fn Search.best_route(edit self, roadmap: Roadmap) -> Route? {
  proved require @is_valid(roadmap)
  claim terminates
  claim @is_valid(roadmap)
  claim if result is some(route) {
    roadmap.is_best(route, @start, @goal, @checks)
  } else {
    roadmap.is_unreachable(@start, @goal)
  }

  // No edge has to lead into the start, and looking for one into a blocked goal would take a search
  // of the whole graph.
  if roadmap.is_node_blocked(@start) or roadmap.is_node_blocked(@goal) { return none }
  if @route is some(route) { return route }
  loop {
    decreases (@frontier.unlabeled_count(), @frontier.labels_score(), @frontier.open_count())
    invariant @is_valid(roadmap)

    spec before = self
    node = @frontier.close_next(@goal) else break
    proof promising_label_is_small(before, roadmap, node)

    spec earlier = @frontier
    prove earlier.unlabeled_count() == before.frontier.unlabeled_count()
    prove earlier.labels_score() == before.frontier.labels_score()
    prove before.frontier.labels_score() >= 0
    for at, edge in roadmap.touching[node] {
      invariant @frontier.is_no_worse(earlier)
      invariant @is_well_formed(roadmap) and every other: Int { @is_supported(roadmap, other) }
      invariant every id: Int {
        every from: Int { from == node or @is_relaxed(roadmap, id, from) }
      }

      invariant every id in roadmap.touching[node][..at] { @is_relaxed(roadmap, id, node) }

      @relax(roadmap, edge, node)
    }
  }

  prove every other: Route {
    if roadmap.is_possible(other, @start, @goal) {
      @frontier.labels[@goal] is some(label)
        and label.weight.score() + node_score(roadmap, @start, @checks)
          <= route_score(roadmap, other, @checks)
    }
  } by {
    nothing_beats_goal(self, roadmap, other, other.edges.size)
  }

  if @frontier.labels[@goal] is some(label) { @route = @trace(roadmap, label.weight) }
  @route
}

// Brings the search up to date after one edge was asked about, answered or withdrawn.
pub fn Search.repair_edge(edit self, roadmap: Roadmap, edge: Int, before: ProofOnly<Roadmap>) {
  proved require @is_valid(before),
    roadmap.has_edge(edge),
    roadmap.has_edge_update(before, edge, roadmap.edge_statuses[edge])
  proved require if roadmap.edge_statuses[edge] is :answered(answer) {
    before.accepts_edge_answer(edge, answer)
  }

  proved require if roadmap.edge_statuses[edge] is :asked { before.edge_statuses[edge] is :unasked }

  claim @is_valid(roadmap)

  // Asking about the best route's edge, or confirming it, helps that route as much as any other.
  if @route is some(route) and not (roadmap.is_edge_on_track(edge) and route.edges.has(edge)) {
    @route = none
  }

  proof if @route is some(route) {
    edge_progress_keeps_best(before, roadmap, edge, route, @start, @goal, @checks)
  }

  Edge { from, to, .. } = roadmap.edges[edge]
  prove every id: Int {
    every node: Int {
      if id != edge and (old self).is_relaxed(before, id, node) { @is_relaxed(roadmap, id, node) }
    }
  }

  prove every node: Int {
    if (old self).is_supported(before, node) {
      @is_supported(roadmap, node)
        or ((node == from or node == to) and @frontier.labels[node]?.via == edge)
    }
  }

  if @is_undermined(roadmap, to, edge) { @cut_branch(roadmap, to) }
  if @is_undermined(roadmap, from, edge) { @cut_branch(roadmap, from) }
  @relax(roadmap, edge, from)
  @relax(roadmap, edge, to)
}

// Brings the search up to date after one node's status changed from `earlier`.
pub fn Search.repair_node(
  edit self,
  roadmap: Roadmap,
  node: Int,
  earlier: NodeStatus,
  before: ProofOnly<Roadmap>,
) {
  proved require @is_valid(before),
    before.node_statuses.get(node) == earlier,
    roadmap.has_node(node),
    roadmap.has_node_update(before, node, roadmap.node_statuses[node])
  proved require if roadmap.node_statuses[node] is :asked { earlier is :unasked }
  claim @is_valid(roadmap)

  status = roadmap.node_statuses[node]
  if weight_of_node(status, @checks) == weight_of_node(earlier, @checks) { return }

  // As with an edge, progress on the best route's node helps that route as much as any other.
  if @route is some(route)
      and not (status is :asked | :answered(:clear) and route.nodes.has(node)) {
    @route = none
  }

  proof if @route is some(route) and @checks is :nodes_and_edges {
    node_progress_keeps_best(before, roadmap, node, route, @start, @goal)
  }

  prove every id: Int {
    every from: Int {
      if roadmap.edges.get(id) is some(link)
          and link.opposite(from) != node
          and (old self).is_relaxed(before, id, from) {
        @is_relaxed(roadmap, id, from)
      }
    }
  }

  prove every other: Int {
    if other != node and (old self).is_supported(before, other) { @is_supported(roadmap, other) }
  }

  prove (old self).is_supported(before, node)
  if @frontier.labels[node]?.via is some(edge) and @is_undermined(roadmap, node, edge) {
    @cut_branch(roadmap, node)
  }

  prove @is_supported(roadmap, node)
  prove every other: Int { @is_supported(roadmap, other) }
  @relax_into(roadmap, node)
}

// Whether a node's label came by this edge, and is better than the edge and the node now allow.
fn Search.is_undermined(self, roadmap: Roadmap, node: Int, edge: Int) -> Bool {
  proved require @is_well_formed(roadmap), roadmap.has_node(node), roadmap.has_edge(edge)

  label = @frontier.labels[node] else return false
  if label.via != edge { return false }
  weight = @weight_across(roadmap, edge, roadmap.edges[edge].other_end(node)) else return true
  label.weight < weight
}

// Forgets the labels of a node and all below it, and labels them again from the rest of the tree.
fn Search.cut_branch(edit self, roadmap: Roadmap, root: Int) {
  proved require @is_well_formed(roadmap), roadmap.has_node(root), root != @start
  claim @is_well_formed(roadmap) and @is_supported(roadmap, root)
  claim @keeps_support(old self, roadmap) and @keeps_relaxed(old self, roadmap)

  branch = @forget_branch(roadmap, root)
  spec pruned = self
  for done, node in branch {
    invariant @is_well_formed(roadmap)
      and @keeps_support(pruned, roadmap)
      and @keeps_relaxed(pruned, roadmap)
    invariant every to in branch[..done] { @is_offered(roadmap, to, roadmap.touching[to]) }

    @relax_into(roadmap, node)
  }
}

// Offers a node each way into it from a closed neighbor.
fn Search.relax_into(edit self, roadmap: Roadmap, node: Int) {
  proved require @is_well_formed(roadmap), roadmap.has_node(node)
  claim @is_well_formed(roadmap) and @is_offered(roadmap, node, roadmap.touching[node])
  claim @keeps_support(old self, roadmap) and @keeps_relaxed(old self, roadmap)

  for edge in roadmap.touching[node] { @relax(roadmap, edge, roadmap.edges[edge].other_end(node)) }
}

// Returns the nodes that lost their labels.
fn Search.forget_branch(edit self, roadmap: Roadmap, root: Int) -> List<Int> {
  proved require @is_well_formed(roadmap), roadmap.has_node(root), root != @start
  claim terminates
  claim @is_well_formed(roadmap) and result.has(root) and @has_forgotten(old self, result)
  claim every node in result {
    roadmap.has_node(node) and @is_childless(roadmap, node, roadmap.touching[node])
  }

  var branch: List<Int> = [root], done = 0
  @frontier.forget(root)
  while done < branch.size {
    decreases @frontier.labels.size - @frontier.unlabeled_count() + branch.size - done
    invariant every forgotten in branch { roadmap.has_node(forgotten) }

    spec excess = branch.size - @frontier.unlabeled_count()
    node = branch[done]
    for at, edge in roadmap.touching[node] {
      invariant @is_well_formed(roadmap) and branch.has(root) and @has_forgotten(old self, branch)
      invariant every i in 0..done {
        roadmap.has_node(branch[i])
          and @is_childless(roadmap, branch[i], roadmap.touching[branch[i]])
      }

      invariant @is_childless(roadmap, node, roadmap.touching[node][..at])
      invariant branch.size - @frontier.unlabeled_count() == excess
      invariant every forgotten in branch { roadmap.has_node(forgotten) }

      child = roadmap.edges[edge].other_end(node)
      if @frontier.labels[child]?.via != edge { continue }
      @frontier.forget(child)
      branch.push(child)
    }

    done += 1
  }

  branch
}

// Crosses an edge from a closed node, and keeps the result if it's a better way to the other end.
inline fn Search.relax(edit self, roadmap: Roadmap, edge: Int, from: Int) {
  proved require @is_well_formed(roadmap), roadmap.has_edge(edge), roadmap.has_node(from)
  claim @is_well_formed(roadmap) and @is_relaxed(roadmap, edge, from)
  claim @frontier.is_no_worse(old @frontier)
  claim @keeps_support(old self, roadmap) and @keeps_relaxed(old self, roadmap)

  if not @frontier.is_closed(from) { return }
  to = roadmap.edges[edge].other_end(from)

  // Most edges lose on their optimistic cost alone, and then no status has to be read.
  if @frontier.labels[from] is some(label)
      and @frontier.labels[to] is some(known)
      and known.weight.cost < label.weight.cost + roadmap.edges[edge].optimistic_cost {
    return
  }

  weight = @weight_across(roadmap, edge, from) else return

  // A tie has to lose, or edges that cost nothing could link the labels in a cycle.
  if @frontier.labels[to] is some(known) and known.weight <= weight { return }
  @frontier.open(to, weight, edge)
  @depths = proof_only(Depths { of: @depths.of.with_item_at(to, @depth_at(from) + 1) })
}

// What entering a node adds to a way's weight, or none if it's blocked. The start's own weight is
// left out of the labels, since every route has it.
fn weight_of_node(status: NodeStatus, checks: Checks) -> Weight? {
  match status {
    :answered(:blocked) => none
    :unasked if checks is :nodes_and_edges => Weight { cost: 0, unasked: 1, unchecked: 1 }
    :asked if checks is :nodes_and_edges => Weight { cost: 0, unchecked: 1 }
    :unasked | :asked | :answered(:clear) => Weight { cost: 0 }
  }
}

// The weight of the way to a node, across an edge and into its other end, if there is such a way.
fn Search.weight_across(self, roadmap: Roadmap, edge: Int, from: Int) -> Weight? {
  proved require @is_well_formed(roadmap), roadmap.has_edge(edge), roadmap.has_node(from)

  label = try @frontier.labels[from]
  to = roadmap.edges[edge].other_end(from)
  if not roadmap.edges[edge].leads(from, to) { return none }
  cost = try roadmap.least_cost(edge)
  arrival = try weight_of_node(roadmap.node_statuses[to], @checks)
  Weight {
    cost: label.weight.cost + cost,
    unasked: label.weight.unasked + Int(roadmap.is_edge_unasked(edge)) + arrival.unasked,
    unchecked: label.weight.unchecked + Int(not roadmap.is_edge_checked(edge)) + arrival.unchecked,
  }
}

// Follows the labels back from the goal, whose label has this weight.
fn Search.trace(self, roadmap: Roadmap, weight: Weight) -> Route {
  proved require @is_valid(roadmap), @frontier.labels[@goal]?.weight == weight
  proved require roadmap.may_visit(@start)
  claim terminates
  claim roadmap.is_possible(result, @start, @goal) and result.cost == weight.cost
  claim route_score(roadmap, result, @checks)
    <= weight.score() + node_score(roadmap, @start, @checks)
  claim has_no_repeats(result.nodes)

  var nodes: List<Int> = [@goal], edges = List<Int>(), node = @goal
  while @frontier.labels[node]?.via is some(edge) {
    decreases (@score_at(node), @depth_at(node))
    invariant nodes.size == edges.size + 1 and nodes[0] == @goal and nodes[edges.size] == node
    invariant has_no_repeats(nodes) and every i in 0..edges.size { @is_before(node, nodes[i]) }
    invariant every i, id in edges {
      roadmap.has_edge(id)
        and roadmap.edges[id].allows((nodes[i + 1], nodes[i]))
        and roadmap.best_case(id) is not none
        and roadmap.may_visit(nodes[i])
    }

    invariant @frontier.labels.get(node) is some(some(label))
      and label.weight.score() + edges_score(roadmap, edges) + nodes_score(roadmap, nodes, @checks)
        <= weight.score() + node_score(roadmap, node, @checks)

    node = roadmap.edges[edge].other_end(node)
    edges.push(edge)
    nodes.push(node)
  }

  Route { nodes: nodes.reversed(), edges: edges.reversed(), cost: weight.cost }
}

// What holds between calls. search_proof.stet explains it.
pub spec fn Search.is_valid(self, roadmap: Roadmap) -> Bool {
  @is_well_formed(roadmap)
    and (every edge: Int {
      every from: Int { @is_relaxed(roadmap, edge, from) }
    })
    and (every node: Int { @is_supported(roadmap, node) })
    and (if @route is some(route) { roadmap.is_best(route, @start, @goal, @checks) })
}
