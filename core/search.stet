// An A* search for the cheapest route, if every unchecked edge has its optimistic cost.
//
// Its labels form a tree from the start. When an edge changes, only the branch below that edge is
// worked out again.

import ./estimate
import ./frontier { Frontier, Weight }
import ./roadmap { Edge, Roadmap, Route }

pub type Search {
  pub readonly start: Int,
  pub readonly goal: Int,
  frontier: Frontier,
  // The last route that was found, for as long as no other can have overtaken it.
  route: Route?,
}

pub fn Search.new(roadmap: Roadmap, start: Int, goal: Int) -> Search {
  var frontier = Frontier(estimate.costs_to_goal(roadmap, start, goal))
  frontier.open(start, Weight { cost: 0, unchecked: 0 }, none)
  Search { start, goal, frontier, route: none }
}

// Returns a cheapest route with the fewest unchecked edges, or none if every route is blocked.
pub fn Search.best_route(edit self, roadmap: Roadmap) -> Route? {
  if @route is some(route) { return route }
  while @frontier.close_next(@goal) is some(node) {
    for edge in roadmap.touching[node] { @relax(roadmap, edge, node) }
  }

  if @frontier.labels[@goal] is not none { @route = @trace(roadmap) }
  @route
}

// Brings the search up to date after one edge's answer was given or withdrawn.
pub fn Search.repair(edit self, roadmap: Roadmap, edge: Int) {
  // Confirming an edge saves the best route a check, and can't save any other route more.
  if @route is some(route) and not (roadmap.is_confirmed(edge) and route.edges.has(edge)) {
    @route = none
  }

  Edge { from, to, .. } = roadmap.edges[edge]
  if @is_undermined(roadmap, to, edge) { @cut_branch(roadmap, to) }
  if @is_undermined(roadmap, from, edge) { @cut_branch(roadmap, from) }
  @relax(roadmap, edge, from)
  @relax(roadmap, edge, to)
}

// Whether a node's label came by this edge, and is better than the edge now allows.
fn Search.is_undermined(self, roadmap: Roadmap, node: Int, edge: Int) -> Bool {
  label = @frontier.labels[node] else return false
  if label.via != edge { return false }
  weight = @weight_across(roadmap, edge, roadmap.edges[edge].other_end(node)) else return true
  label.weight < weight
}

// Forgets the labels of a node and all below it, and labels them again from the rest of the tree.
fn Search.cut_branch(edit self, roadmap: Roadmap, root: Int) {
  for node in @forget_branch(roadmap, root) {
    for edge in roadmap.touching[node] {
      @relax(roadmap, edge, roadmap.edges[edge].other_end(node))
    }
  }
}

// Returns the nodes that lost their labels.
fn Search.forget_branch(edit self, roadmap: Roadmap, root: Int) -> List<Int> {
  var branch: List<Int> = [root], done = 0
  @frontier.forget(root)
  while done < branch.size {
    node = branch[done]
    for edge in roadmap.touching[node] {
      child = roadmap.edges[edge].other_end(node)
      if @frontier.labels[child]?.via != edge { continue }
      @frontier.forget(child)
      branch.push(child)
    }

    done += 1
  }

  branch
}

// Crosses an edge from a closed node, and keeps the result if it's a better way to the other end.
fn Search.relax(edit self, roadmap: Roadmap, edge: Int, from: Int) {
  if not @frontier.is_closed(from) { return }
  weight = @weight_across(roadmap, edge, from) else return
  to = roadmap.edges[edge].other_end(from)

  // A tie has to lose, or edges that cost nothing could link the labels in a cycle.
  if @frontier.labels[to] is some(known) and known.weight <= weight { return }
  @frontier.open(to, weight, edge)
}

// The weight of the way to a node and then across an edge, if there is such a way.
fn Search.weight_across(self, roadmap: Roadmap, edge: Int, from: Int) -> Weight? {
  label = try @frontier.labels[from]
  if not roadmap.edges[edge].leads(from, roadmap.edges[edge].other_end(from)) { return none }
  cost = try roadmap.least_cost(edge)
  Weight {
    cost: label.weight.cost + cost,
    unchecked: label.weight.unchecked + Int(not roadmap.is_checked(edge)),
  }
}

// Follows the labels back from the goal.
fn Search.trace(self, roadmap: Roadmap) -> Route {
  var nodes: List<Int> = [@goal], edges = List<Int>(), cost: i128 = 0, node = @goal
  while node != @start {
    edge = @frontier.labels[node]?.via else panic("the labels lead back to the start")
    cost += roadmap.least_cost(edge) else panic("no label relies on a blocked edge")
    node = roadmap.edges[edge].other_end(node)
    edges.push(edge)
    nodes.push(node)
  }

  Route { nodes: nodes.reversed(), edges: edges.reversed(), cost }
}
