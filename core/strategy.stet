// Chooses which edge of the best route to ask about.

import ./roadmap { Roadmap }

// A strategy affects how many checks a query takes, and never what the final route costs.
pub type Strategy =
  // The edge nearest the start.
  | forward
  // The edge nearest the goal.
  | backward
  // Each of those in turn.
  | alternate
  // The middle of the longest stretch that hasn't been asked about.
  | bisect
  // The highest optimistic cost, since a long edge has more room to hit something.
  | costliest

// Returns one of a route's edges that hasn't been asked about, if there's any. `turn` is the number
// of questions so far.
pub fn choose(strategy: Strategy, roadmap: Roadmap, edges: [Int], turn: Int) -> Int? {
  claim is_choice(roadmap, edges, result)

  unasked = edges.filter(edge => roadmap.is_unasked(edge))
  match strategy {
    :forward => unasked.first()
    :backward => unasked.last()
    :alternate => if turn % 2 == 0 { unasked.first() } else { unasked.last() }
    :bisect => bisect(roadmap, edges)
    :costliest => unasked.max_by(edge => roadmap.edges[edge].optimistic_cost)
  }
}

fn bisect(roadmap: Roadmap, edges: [Int]) -> Int? {
  claim is_choice(roadmap, edges, result)

  var middle: Int? = none, longest = 0, stretch = 0
  for at, edge in edges {
    invariant 0 <= stretch <= at and stretch <= longest and (longest == 0) == (middle is none)
    invariant every i in at - stretch..at { roadmap.statuses.get(edges[i]) == :unasked }

    stretch = if roadmap.is_unasked(edge) { stretch + 1 } else { 0 }
    if stretch > longest {
      longest = stretch
      middle = edges[at - stretch / 2]
    }
  }

  middle
}

spec fn is_choice(roadmap: Roadmap, edges: [Int], choice: Int?) -> Bool {
  if choice is some(edge) {
    edges.has(edge) and roadmap.statuses.get(edge) == :unasked
  } else {
    every edge in edges { roadmap.statuses.get(edge) != :unasked }
  }
}
