// Times a thousand revisions and then a query, against that query after a switch from another. Its
// argument is the number of nodes along a side of a square grid. It exits with 1 if the revisions
// make the query take more than twice as long.

import lazypath { Edge, Planner }
import random

const revision_count = 1000

fn grid(edit rng: random.Rng, side: Int) -> List<Edge> {
  var edges = List<Edge>()
  for from in 0..side * side {
    for to in [from + 1, from + side] {
      if to >= side * side or (to == from + 1 and to % side == 0) { continue }
      edges.push(Edge { from, to, optimistic_cost: 100 + rng.below(100) })
    }
  }

  edges
}

// Returns the best of ten times for each, since a busy machine only ever adds to one.
fn measure(side: Int) -> (Duration, Duration) {
  var rng = random.new(1)
  edges = grid(edit rng, side)
  Console.print("{(side * side).with_commas()} nodes, {edges.size.with_commas()} edges")

  goal = side * side - 1
  var planner = Planner(side * side, edges), revised = 1h, switched = 1h
  _ = planner.tentative_route(0, goal)
  for _ in 0..10 {
    var began = Clock.monotonic()
    for _ in 0..revision_count { planner.revise(rng.below(edges.size), rng.below(300)) }
    _ = planner.tentative_route(0, goal)
    revised = min(revised, Clock.monotonic() - began)

    _ = planner.tentative_route(goal, 0)
    began = Clock.monotonic()
    _ = planner.tentative_route(0, goal)
    switched = min(switched, Clock.monotonic() - began)
  }

  (revised, switched)
}

fn main() -> u8 {
  if Env.args() is [argument] and argument.to_int() is some(side) and side >= 2 {
    (revised, switched) = measure(side)
    Console.print("{revised.micros()} µs with revisions, {switched.micros()} µs after a switch")
    return if revised <= switched * 2 { 0 } else { 1 }
  }

  Log.line("usage: revisions SIDE, where SIDE is at least 2")
  2
}
