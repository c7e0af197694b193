// Compares the strategies' questions and time, on a square grid with round obstacles. Its argument
// is the number of nodes along a side.

import lazypath { Answer, Edge, Planner, Question, Strategy }
import random

// Each node is joined to its eight neighbors.
fn grid(side: Int) -> List<Edge> {
  var edges = List<Edge>()
  for y in 0..side {
    for x in 0..side {
      for (dx, dy, optimistic_cost) in [(1, 0, 100), (0, 1, 100), (1, 1, 141), (-1, 1, 141)] {
        if not (0 <= x + dx < side and y + dy < side) { continue }
        edges.push(Edge { from: y * side + x, to: (y + dy) * side + x + dx, optimistic_cost })
      }
    }
  }

  edges
}

// Says which nodes are under one of 30 discs. The left and right borders stay clear.
fn obstacles(side: Int) -> List<Bool> {
  var rng = random.new(1)
  radius = side / 16
  centers = List.filled_by(30, _ => (side / 8 + rng.below(side * 3 / 4), rng.below(side)))
  List.filled_by(side * side, node => {
    centers.any(((x, y)) => (node % side - x).pow(2) + (node / side - y).pow(2) < radius.pow(2))
  })
}

fn check(is_covered: [Bool], question: Question) -> Answer {
  if [question.from, question.to].any(node => is_covered.get(node) != false) { return :blocked }
  :cost(question.optimistic_cost)
}

fn compare_strategies(side: Int) {
  edges = grid(side)
  is_covered = obstacles(side)
  start = side / 2 * side
  goal = start + side - 1
  Console.print("{(side * side).with_commas()} nodes, {edges.size.with_commas()} edges")
  for strategy in Strategy.all {
    var planner = Planner(side * side, edges)
    began = Clock.monotonic()
    route = planner.find_route(start, goal, question => check(is_covered, question), strategy)
    elapsed = Clock.monotonic() - began
    outcome = if route is some(found) { "cost {found.cost}" } else { "unreachable" }
    Console.print(
      "{strategy.name.pad_end(13)} {outcome}, {planner.question_count} checks, {elapsed.ms()} ms"
    )
  }
}

fn main() -> u8 {
  if Env.args() is [argument] and argument.to_int() is some(side) and side >= 2 {
    compare_strategies(side)
    return 0
  }

  Log.line("usage: bench SIDE, where SIDE is at least 2")
  2
}
