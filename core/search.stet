// An A* search for the cheapest route, if every unchecked edge has its optimistic cost.

import ./estimate
import ./frontier { Frontier, Weight }
import ./roadmap { Roadmap, Route }

pub type Search { pub readonly start: Int, pub readonly goal: Int, frontier: Frontier }

pub fn Search.new(roadmap: Roadmap, start: Int, goal: Int) -> Search {
  var frontier = Frontier(estimate.costs_to_goal(roadmap, start, goal))
  frontier.open(start, Weight { cost: 0, unchecked: 0 }, none)
  Search { start, goal, frontier }
}

// Returns a cheapest route with the fewest unchecked edges, or none if every route is blocked.
pub fn Search.best_route(edit self, roadmap: Roadmap) -> Route? {
  while @frontier.close_next(@goal) is some(node) {
    for edge in roadmap.touching[node] { @relax(roadmap, edge, node) }
  }

  if @frontier.labels[@goal] is none { none } else { @trace(roadmap) }
}

// Crosses an edge from a closed node, and keeps the result if it's a better way to the other end.
fn Search.relax(edit self, roadmap: Roadmap, edge: Int, from: Int) {
  to = roadmap.edges[edge].other_end(from)
  label = @frontier.labels[from] else return
  if label.is_open or not roadmap.edges[edge].leads(from, to) { return }
  cost = roadmap.least_cost(edge) else return
  weight = Weight {
    cost: label.weight.cost + cost,
    unchecked: label.weight.unchecked + Int(not roadmap.is_checked(edge)),
  }

  // A tie has to lose, or edges that cost nothing could link the labels in a cycle.
  if @frontier.labels[to] is some(known) and known.weight <= weight { return }
  @frontier.open(to, weight, edge)
}

// Follows the labels back from the goal.
fn Search.trace(self, roadmap: Roadmap) -> Route {
  var nodes: List<Int> = [@goal], edges = List<Int>(), cost: i128 = 0, node = @goal
  while node != @start {
    edge = @frontier.labels[node]?.via else panic("the labels lead back to the start")
    cost += roadmap.least_cost(edge) else panic("no label relies on a blocked edge")
    node = roadmap.edges[edge].other_end(node)
    edges.push(edge)
    nodes.push(node)
  }

  Route { nodes: nodes.reversed(), edges: edges.reversed(), cost }
}
