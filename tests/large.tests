// Compares the planner on a large graph with the graph library, which is given every true cost.

import graph
import lazypath {
  Answer, Edge, NodeAnswer, NodeQuestionId, Planner, QuestionId, StepWithNodes, Strategy,
}
import random

const side = 50

fn grid(next_cost: fn() -> Int) -> List<Edge> {
  var edges = List<Edge>()
  for from in 0..side * side {
    if (from + 1) % side != 0 {
      edges.push(Edge { from, to: from + 1, optimistic_cost: next_cost() })
    }

    if from + side < side * side {
      edges.push(Edge { from, to: from + side, optimistic_cost: next_cost() })
    }
  }

  edges
}

fn true_answer(edit rng: random.Rng, edge: Edge) -> Answer {
  match rng.below(10) {
    0 => :blocked
    1 => :cost(edge.optimistic_cost + rng.below(100))
    else => :cost(edge.optimistic_cost)
  }
}

fn eager_cost(edges: [Edge], world: [Answer], start: Size, goal: Size) -> Int? {
  var ends = List<(Int, Int)>(), costs = List<u32>()
  for id, edge in edges {
    :cost(cost) = world[id] else continue
    ends.push((edge.from, edge.to))
    costs.push(u32(cost))
  }

  network =
    graph.Network.undirected(side * side, ends) else panic("the edges join the grid's nodes")
  network.shortest_path(start, goal, costs)?.cost
}

test "queries in a changing world find the true cost, and check few edges" {
  strategy = each(Strategy.all)
  var rng = random.new(7)
  edges = grid(() => rng.below(100))
  var world = edges.map(edge => true_answer(edit rng, edge))
  var planner = Planner(side * side, edges), asked = Set<Int>()
  for _ in 0..4 {
    (start, goal) = (rng.below(side * side), rng.below(side * side))
    for _ in 0..3 {
      route = planner.find_route(start, goal, question => {
        expect not asked.has(question.edge)
        asked.add(question.edge)
        world[question.edge]
      }, strategy)

      expect route.map(found => Int(found.cost)) == eager_cost(edges, world, start, goal)
      for _ in 0..300 {
        changed = rng.below(edges.size)
        world[changed] = true_answer(edit rng, edges[changed])
        planner.withdraw(changed)
        _ = asked.swap_remove(changed)
      }
    }
  }

  expect planner.question_count < edges.size / 5
}

test "queries with node checks find the true cost, and check no edge of a blocked node" {
  strategy = each(Strategy.all)
  var rng = random.new(8)
  edges = grid(() => rng.below(100))
  world = edges.map(edge => true_answer(edit rng, edge))
  var is_blocked = List.filled_by(side * side, _ => rng.below(8) == 0)
  var planner = Planner(side * side, edges), asked = Set<Int>()
  for _ in 0..4 {
    (start, goal) = (rng.below(side * side), rng.below(side * side))
    for _ in 0..3 {
      route = planner.find_route_with_nodes(
        start,
        goal,
        node => {
          expect not asked.has(node)
          asked.add(node)
          if is_blocked[node] { :blocked } else { :clear }
        },
        question => {
          expect not is_blocked[question.from] and not is_blocked[question.to]
          world[question.edge]
        },
        strategy,
      )

      blocked_by_hand = List.filled_by(edges.size, id => {
        if is_blocked[edges[id].from] or is_blocked[edges[id].to] {
          Answer.blocked
        } else {
          world[id]
        }
      })

      expect route.map(found => Int(found.cost)) == eager_cost(edges, blocked_by_hand, start, goal)
      for _ in 0..150 {
        changed = rng.below(side * side)
        is_blocked[changed] = rng.below(8) == 0
        planner.withdraw_node(changed)
        _ = asked.swap_remove(changed)
      }
    }
  }
}

test "queries between revisions find the true cost, and check no edge twice" {
  strategy = each(Strategy.all)
  var rng = random.new(9)
  edges = grid(() => rng.below(100))
  world = edges.map(edge => true_answer(edit rng, edge))
  var planner = Planner(side * side, edges), asked = Set<Int>()
  (start, goal) = (rng.below(side * side), rng.below(side * side))
  for _ in 0..6 {
    route = planner.find_route(start, goal, question => {
      expect not asked.has(question.edge)
      asked.add(question.edge)
      world[question.edge]
    }, strategy)

    expect route.map(found => Int(found.cost)) == eager_cost(edges, world, start, goal)

    // A new estimate may be better or worse than the last, but it's still optimistic.
    for _ in 0..1000 {
      edge = rng.below(edges.size)
      most = if world[edge] is :cost(cost) { cost } else { 200 }
      planner.revise(edge, most - rng.below(most / 4 + 1))
    }
  }
}

// Every staircase from corner to corner costs the same, so one route's checks are enough.
test "two callers who cross an empty grid in opposite directions share their running checks" {
  strategy = each(Strategy.all)
  most_running = each(1, 8)
  corners = [0, side * side - 1]
  var planner = Planner(side * side, grid(() => 10)), running = Deque<Int>(), caller = 0
  loop {
    caller = 1 - caller
    step = planner.next(corners[caller], corners[1 - caller], strategy)
    if step is :found(_) { break }
    if step is :check(question) {
      running.push_back(question.edge)
      if running.size < most_running { continue }
    }

    edge = running.pop_front() else panic("the planner only waits while a check is running")
    planner.answer(edge, :cost(10))
  }

  expect planner.question_count == 2 * (side - 1)
}

test "two such callers share their running node checks too" {
  strategy = each(Strategy.all)
  most_running = each(1, 8)
  corners = [0, side * side - 1]
  var planner = Planner(side * side, grid(() => 10)), running = Deque<StepWithNodes>(), caller = 0
  loop {
    caller = 1 - caller
    step = planner.next_with_nodes(corners[caller], corners[1 - caller], strategy)
    if step is :found(_) { break }
    if step is :check_node(_) | :check_edge(_) {
      running.push_back(step)
      if running.size < most_running { continue }
    }

    match running.pop_front() {
      some(:check_node(node)) => planner.answer_node(node, :clear)
      some(:check_edge(question)) => planner.answer(question.edge, :cost(10))
      else => panic("the planner only waits while a check is running")
    }
  }

  edge_count = 2 * (side - 1)
  expect planner.question_count == edge_count + (edge_count + 1)
}

// A running check, with what it saw when it began.
type Check = edge(QuestionId, Answer) | node(NodeQuestionId, NodeAnswer)

test "no final route crosses an obstacle that appears while eight checks are running" {
  var rng = random.new(each(0..5))
  strategy = each(Strategy.all)
  edges = grid(() => rng.below(100))
  var world = edges.map(edge => Answer.cost(edge.optimistic_cost))
  var node_world = List.filled(side * side, NodeAnswer.clear)
  var planner = Planner(side * side, edges), running = List<Check>(), late_count = 0
  (start, goal) = (10 * side + 10, 30 * side + 30)
  loop {
    match planner.next_with_nodes(start, goal, strategy) {
      :check_node(node) => running.push(:node(planner.node_question_id(node), node_world[node]))
      :check_edge(question) =>
        running.push(:edge(planner.question_id(question.edge), world[question.edge]))
      :waiting(_, _) => late_count += finish_one(edit planner, edit running, edit rng)
      :found(route) => {
        expect route.edges.all(edge => world[edge] != :blocked)
        expect route.nodes.all(node => node_world[node] == :clear)
        break
      }
      :unreachable => panic("a few obstacles don't cut the grid in two")
    }

    if running.size == 8 {
      late_count += finish_one(edit planner, edit running, edit rng)
    }

    if late_count < 10 and rng.below(8) == 0 {
      match running.last() {
        some(:edge(id, _)) => {
          world[id.edge] = :blocked
          planner.withdraw(id.edge)
        }
        some(:node(id, _)) if id.node != start and id.node != goal => {
          node_world[id.node] = :blocked
          planner.withdraw_node(id.node)
        }
        else => {}
      }
    }
  }

  expect late_count > 0
}

// Any running check may be the next to end. Returns 1 if its result is out of date.
fn finish_one(edit planner: Planner, edit running: List<Check>, edit rng: random.Rng) -> Int {
  match running.remove(rng.below(running.size)) {
    :edge(id, answer) => planner.answer_question(id, answer) catch :out_of_date(_) { return 1 }
    :node(id, answer) => planner.answer_node_question(id, answer) catch :node_out_of_date(_) {
      return 1
    }
  }

  0
}
