// Estimates of the cost that's left, which steer a search toward its goal.

import ./roadmap { Roadmap, max_way_cost }

type Entry { cost: i128, node: Int }

fn is_nearer(a: Entry, b: Entry) -> Bool { a.cost < b.cost }

// Returns a lower bound on the cost from each node to the goal, by Dijkstra's algorithm. It reads
// only the optimistic costs, so no answer or withdrawal can make a bound wrong.
//
// It looks no further from the goal than the start is, and gives all that's beyond the same bound.
pub fn costs_to_goal(roadmap: Roadmap, start: Int, goal: Int) -> List<i128> {
  proved require roadmap.has_node(goal)
  claim terminates
  claim is_consistent(roadmap, result)
  claim every estimate in result { 0 <= estimate <= max_way_cost(result.size) }

  var costs = List<i128?>.filled(roadmap.touching.size, none), queue = Heap<Entry>()
  var radius: i128 = 0
  costs[goal] = 0
  queue.push(Entry { cost: 0, node: goal }, is_nearer)
  while queue.pop(is_nearer) is some(nearest) {
    decreases (unreached_count(costs), total(costs), queue.size)
    invariant are_in_range(costs) and every entry in queue.items() { 0 <= entry.node < costs.size }
    invariant every to in 0..costs.size {
      is_queued(costs, queue.items(), to) or is_relaxed(roadmap, costs, to, roadmap.touching[to])
    }

    if costs[nearest.node] != nearest.cost { continue }
    radius = nearest.cost
    if nearest.node == start { break }
    spec earlier = costs
    spec queued = queue.size
    for at, id in roadmap.touching[nearest.node] {
      invariant (costs == earlier and queue.size == queued) or is_improvement(costs, earlier)
      invariant costs.size == roadmap.node_count() and is_heap(queue.items(), is_nearer)
      invariant costs[nearest.node] == nearest.cost
      invariant every to in 0..costs.size {
        to == nearest.node
          or is_queued(costs, queue.items(), to)
          or is_relaxed(roadmap, costs, to, roadmap.touching[to])
      }

      invariant is_relaxed(roadmap, costs, nearest.node, roadmap.touching[nearest.node][..at])

      edge = roadmap.edges[id]
      node = edge.other_end(nearest.node)
      if not edge.leads(node, nearest.node) { continue }
      cost = nearest.cost + edge.optimistic_cost
      if costs[node] is some(known) and known <= cost { continue }
      costs[node] = cost
      queue.push(Entry { cost, node }, is_nearer)
    }
  }

  costs.map(cost => min(cost else radius, radius))
}

// No edge lowers the estimate by more than it costs, which is what A* needs of its estimates.
pub spec fn is_consistent(roadmap: Roadmap, estimates: [i128]) -> Bool {
  estimates.size == roadmap.node_count() and every edge in roadmap.edges {
    estimates[edge.from] <= edge.optimistic_cost + estimates[edge.to]
      and (edge.is_one_way or estimates[edge.to] <= edge.optimistic_cost + estimates[edge.from])
  }
}

spec fn is_queued(costs: [i128?], entries: [Entry], node: Int) -> Bool {
  require 0 <= node < costs.size

  any entry in entries { entry.node == node and costs[node] == entry.cost }
}

// Whether a node's cost has been passed back along these edges.
spec fn is_relaxed(roadmap: Roadmap, costs: [i128?], to: Int, ids: [Int]) -> Bool {
  require costs.size == roadmap.node_count(), 0 <= to < costs.size

  every id in ids {
    if costs[to] is some(cost)
        and roadmap.edges.get(id) is some(edge)
        and edge.allows((edge.opposite(to), to)) {
      costs[edge.opposite(to)] is some(known) and known <= cost + edge.optimistic_cost
    }
  }
}

spec fn unreached_count(costs: [i128?]) -> Int { costs.count(cost => cost is none) }

spec fn total(costs: [i128?]) -> Int { costs.sum(cost => cost else 0) }

spec fn is_improvement(costs: [i128?], earlier: [i128?]) -> Bool {
  (unreached_count(costs), total(costs)) < (unreached_count(earlier), total(earlier))
}

// A cost only passes all the earlier ones when one more node is reached.
spec fn are_in_range(costs: [i128?]) -> Bool {
  every cost in costs {
    0 <= (cost else 0) <= max_way_cost(costs.size - unreached_count(costs))
  }
}
