// Chooses which node or edge of the best route to ask about.

import ./roadmap { Roadmap, StatusOf }

// A strategy affects how many checks a query takes, and never what the final route costs. It picks
// among nodes as it does among edges, once the start and the goal have been asked about.
pub type Strategy =
  // The edge nearest the start.
  | forward
  // The edge nearest the goal.
  | backward
  // Each of those in turn.
  | alternate
  // The middle of the longest stretch that hasn't been asked about.
  | bisect
  // The highest optimistic cost, since a long edge has more room to hit something. Nodes have no
  // cost, so among them it picks as bisect does.
  | costliest

// Returns one of a route's edges that hasn't been asked about, if there's any. `turn` is the number
// of questions so far.
pub fn choose_edge(strategy: Strategy, roadmap: Roadmap, edges: [Int], turn: Int) -> Int? {
  proved require every edge in edges { roadmap.has_edge(edge) }
  claim is_choice(roadmap.edge_statuses, edges, result)
  claim if result is some(edge) { prescribes_edge(strategy, roadmap, edges, turn, edge) }

  if strategy is not :costliest {
    return choose_by_place(strategy, roadmap.edge_statuses, edges, turn)
  }

  unasked = edges.filter(edge => roadmap.is_edge_unasked(edge))
  unasked.max_by(edge => roadmap.edges[edge].optimistic_cost)
}

// The same for a route's nodes.
pub fn choose_node(strategy: Strategy, roadmap: Roadmap, nodes: [Int], turn: Int) -> Int? {
  proved require nodes.size > 0, every node in nodes { roadmap.has_node(node) }
  claim is_choice(roadmap.node_statuses, nodes, result)
  claim if result is some(node) { prescribes_node(strategy, roadmap, nodes, turn, node) }

  for end in [nodes[0], nodes[nodes.size - 1]] {
    if roadmap.node_statuses[end] is :unasked { return end }
  }

  choose_by_place(strategy, roadmap.node_statuses, nodes, turn)
}

// Chooses among a route's nodes or edges by their places along it.
fn choose_by_place<A>(strategy: Strategy, statuses: [StatusOf<A>], ids: [Int], turn: Int) -> Int? {
  proved require every id in ids { 0 <= id < statuses.size }
  claim is_choice(statuses, ids, result)
  claim if result is some(id) { is_in_place(strategy, statuses, ids, turn, id) }

  unasked = ids.filter(id => statuses[id] is :unasked)
  match strategy {
    :forward => unasked.first()
    :backward => unasked.last()
    :alternate => if turn % 2 == 0 { unasked.first() } else { unasked.last() }
    :bisect | :costliest => bisect(statuses, ids)
  }
}

fn bisect<A>(statuses: [StatusOf<A>], ids: [Int]) -> Int? {
  proved require every id in ids { 0 <= id < statuses.size }
  claim is_choice(statuses, ids, result)
  claim if result is some(id) { is_middle(statuses, ids, id) }

  var middle: Int? = none, longest = 0, stretch = 0
  spec var from = 0
  for at, id in ids {
    // `stretch` is the size of the unasked stretch that ends here, and `longest` of the longest so
    // far.
    invariant 0 <= stretch <= at and stretch <= longest and (longest == 0) == (middle is none)
    invariant is_stretch(statuses, ids, at - stretch, stretch)
    invariant stretch == at or statuses.get(ids[at - stretch - 1]) is not some(:unasked)
    invariant if middle is some(id) {
      is_stretch(statuses, ids, from, longest)
        and from + longest <= at
        and id == ids[from + (longest - 1) / 2]
    }

    invariant every other in 0..at - longest { not is_stretch(statuses, ids, other, longest + 1) }

    stretch = if statuses[id] is :unasked { stretch + 1 } else { 0 }
    if stretch > longest {
      longest = stretch
      spec from = at + 1 - stretch
      middle = ids[at - stretch / 2]
    }
  }

  middle
}

spec fn is_choice<A>(statuses: [StatusOf<A>], ids: [Int], choice: Int?) -> Bool {
  if choice is some(id) {
    ids.has(id) and statuses.get(id) is some(:unasked)
  } else {
    every id in ids { statuses.get(id) is not some(:unasked) }
  }
}

// Whether a strategy says to ask about this one of a route's edges.
pub spec fn prescribes_edge(
  strategy: Strategy,
  roadmap: Roadmap,
  edges: [Int],
  turn: Int,
  edge: Int,
) -> Bool {
  if strategy is not :costliest {
    return is_in_place(strategy, roadmap.edge_statuses, edges, turn, edge)
  }

  unasked = edges.filter(other => roadmap.edge_statuses.get(other) == :unasked)
  unasked.has(edge) and every other in unasked {
    roadmap.edges.get(other) is some(rival)
      and roadmap.edges.get(edge) is some(chosen)
      and rival.optimistic_cost <= chosen.optimistic_cost
  }
}

// The same for a route's nodes, of which the start comes first, and then the goal.
pub spec fn prescribes_node(
  strategy: Strategy,
  roadmap: Roadmap,
  nodes: [Int],
  turn: Int,
  node: Int,
) -> Bool {
  if nodes.first() is some(start) and roadmap.node_statuses.get(start) == :unasked {
    node == start
  } else if nodes.last() is some(goal) and roadmap.node_statuses.get(goal) == :unasked {
    node == goal
  } else {
    is_in_place(strategy, roadmap.node_statuses, nodes, turn, node)
  }
}

// Whether a node or an edge is where a strategy says to look, if costs play no part.
spec fn is_in_place<A>(
  strategy: Strategy,
  statuses: [StatusOf<A>],
  ids: [Int],
  turn: Int,
  id: Int,
) -> Bool {
  unasked = ids.filter(other => statuses.get(other) is some(:unasked))
  match strategy {
    :forward => unasked.first() == id
    :backward => unasked.last() == id
    :alternate => if turn % 2 == 0 { unasked.first() == id } else { unasked.last() == id }
    :bisect | :costliest => is_middle(statuses, ids, id)
  }
}

// Whether a node or an edge is in the middle of an unasked stretch, and no such stretch is longer.
spec fn is_middle<A>(statuses: [StatusOf<A>], ids: [Int], id: Int) -> Bool {
  any from in 0..ids.size {
    any size in 1..=ids.size {
      is_stretch(statuses, ids, from, size)
        and id == ids[from + (size - 1) / 2]
        and every other in 0..ids.size { not is_stretch(statuses, ids, other, size + 1) }
    }
  }
}

spec fn is_stretch<A>(statuses: [StatusOf<A>], ids: [Int], from: Int, size: Int) -> Bool {
  0 <= from <= from + size <= ids.size
    and every i in from..from + size { statuses.get(ids[i]) is some(:unasked) }
}
