// Chooses which edge of the best route to ask about.

import ./roadmap { Roadmap }

// A strategy affects how many checks a query takes, and never what the final route costs.
pub type Strategy =
  // The edge nearest the start.
  | forward
  // The edge nearest the goal.
  | backward
  // Each of those in turn.
  | alternate
  // The middle of the longest stretch that hasn't been asked about.
  | bisect
  // The highest optimistic cost, since a long edge has more room to hit something.
  | costliest

// Returns one of a route's edges that hasn't been asked about, if there's any. `turn` is the number
// of questions so far.
pub fn choose(strategy: Strategy, roadmap: Roadmap, edges: [Int], turn: Int) -> Int? {
  proved require every edge in edges { roadmap.has_edge(edge) }
  claim is_choice(roadmap, edges, result)
  claim if result is some(edge) { prescribes(strategy, roadmap, edges, turn, edge) }

  unasked = edges.filter(edge => roadmap.is_unasked(edge))
  match strategy {
    :forward => unasked.first()
    :backward => unasked.last()
    :alternate => if turn % 2 == 0 { unasked.first() } else { unasked.last() }
    :bisect => bisect(roadmap, edges)
    :costliest => unasked.max_by(edge => roadmap.edges[edge].optimistic_cost)
  }
}

fn bisect(roadmap: Roadmap, edges: [Int]) -> Int? {
  proved require every edge in edges { roadmap.has_edge(edge) }
  claim is_choice(roadmap, edges, result)
  claim if result is some(edge) { is_middle(roadmap, edges, edge) }

  var middle: Int? = none, longest = 0, stretch = 0
  spec var from = 0
  for at, edge in edges {
    invariant 0 <= stretch <= at and stretch <= longest and (longest == 0) == (middle is none)
    invariant is_stretch(roadmap, edges, at - stretch, stretch)
    invariant stretch == at or roadmap.statuses.get(edges[at - stretch - 1]) != :unasked
    invariant if middle is some(edge) {
      is_stretch(roadmap, edges, from, longest)
        and from + longest <= at
        and edge == edges[from + (longest - 1) / 2]
    }

    invariant every other in 0..at - longest { not is_stretch(roadmap, edges, other, longest + 1) }

    stretch = if roadmap.is_unasked(edge) { stretch + 1 } else { 0 }
    if stretch > longest {
      longest = stretch
      spec from = at + 1 - stretch
      middle = edges[at - stretch / 2]
    }
  }

  middle
}

spec fn is_choice(roadmap: Roadmap, edges: [Int], choice: Int?) -> Bool {
  if choice is some(edge) {
    edges.has(edge) and roadmap.statuses.get(edge) == :unasked
  } else {
    every edge in edges { roadmap.statuses.get(edge) != :unasked }
  }
}

// Whether a strategy says to ask about this one of a route's edges.
pub spec fn prescribes(
  strategy: Strategy,
  roadmap: Roadmap,
  edges: [Int],
  turn: Int,
  edge: Int,
) -> Bool {
  unasked = edges.filter(other => roadmap.statuses.get(other) == :unasked)
  match strategy {
    :forward => unasked.first() == edge
    :backward => unasked.last() == edge
    :alternate => if turn % 2 == 0 { unasked.first() == edge } else { unasked.last() == edge }
    :bisect => is_middle(roadmap, edges, edge)
    :costliest => unasked.has(edge) and every other in unasked {
      roadmap.edges.get(other) is some(rival)
        and roadmap.edges.get(edge) is some(chosen)
        and rival.optimistic_cost <= chosen.optimistic_cost
    }
  }
}

// Whether an edge is in the middle of an unasked stretch, and no such stretch is longer.
spec fn is_middle(roadmap: Roadmap, edges: [Int], edge: Int) -> Bool {
  any from in 0..edges.size {
    any size in 1..=edges.size {
      is_stretch(roadmap, edges, from, size)
        and edge == edges[from + (size - 1) / 2]
        and every other in 0..edges.size { not is_stretch(roadmap, edges, other, size + 1) }
    }
  }
}

spec fn is_stretch(roadmap: Roadmap, edges: [Int], from: Int, size: Int) -> Bool {
  0 <= from <= from + size <= edges.size
    and every i in from..from + size { roadmap.statuses.get(edges[i]) == :unasked }
}
