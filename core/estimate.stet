// Estimates of the cost that's left, which steer a search toward its goal.

import ./roadmap { Roadmap }

type Entry { cost: i128, node: Int }

fn is_nearer(a: Entry, b: Entry) -> Bool { a.cost < b.cost }

// Returns a lower bound on the cost from each node to the goal, by Dijkstra's algorithm. It reads
// only the optimistic costs, so no answer or withdrawal can make a bound wrong.
//
// It looks no further from the goal than the start is, and gives all that's beyond the same bound.
pub fn costs_to_goal(roadmap: Roadmap, start: Int, goal: Int) -> List<i128> {
  var costs = List<i128?>.filled(roadmap.node_count(), none), queue = Heap<Entry>()
  var radius: i128 = 0
  costs[goal] = 0
  queue.push(Entry { cost: 0, node: goal }, is_nearer)
  while queue.pop(is_nearer) is some(nearest) {
    if costs[nearest.node] != nearest.cost { continue }
    radius = nearest.cost
    if nearest.node == start { break }
    for id in roadmap.touching[nearest.node] {
      edge = roadmap.edges[id]
      node = edge.other_end(nearest.node)
      if not edge.leads(node, nearest.node) { continue }
      cost = nearest.cost + edge.optimistic_cost
      if costs[node] is some(known) and known <= cost { continue }
      costs[node] = cost
      queue.push(Entry { cost, node }, is_nearer)
    }
  }

  costs.map(cost => min(cost else radius, radius))
}
