// Compares the planner on a large graph with the graph library, which is given every true cost.

import graph
import ./helpers { Query, take_step }
import lazypath {
  Answer, Edge, NodeAnswer, NodeQuestionId, Planner, Question, QuestionId, StepWithNodes, Strategy,
}
import random

const side = 50

fn grid(next_cost: fn() -> Int) -> List<Edge> {
  var edges = List<Edge>()
  for from in 0..side * side {
    if (from + 1) % side != 0 {
      edges.push(Edge { from, to: from + 1, optimistic_cost: next_cost() })
    }

    if from + side < side * side {
      edges.push(Edge { from, to: from + side, optimistic_cost: next_cost() })
    }
  }

  edges
}

fn true_answer(edit rng: random.Rng, edge: Edge) -> Answer {
  match rng.below(10) {
    0 => :blocked
    1 => :cost(edge.optimistic_cost + rng.below(100))
    else => :cost(edge.optimistic_cost)
  }
}

// The truth about a grid, which a planner only learns by asking.
type World { edges: List<Edge>, answers: List<Answer>, is_blocked: List<Bool> }

// No node is blocked at first.
fn World.new(edit rng: random.Rng) -> World {
  edges = grid(() => rng.below(100))
  answers = edges.map(edge => true_answer(edit rng, edge))
  World { edges, answers, is_blocked: List.filled(side * side, false) }
}

fn World.eager_cost(self, start: Size, goal: Size) -> Int? {
  var ends = List<(Int, Int)>(), costs = List<u32>()
  for id, edge in @edges {
    if @is_blocked[edge.from] or @is_blocked[edge.to] { continue }
    :cost(cost) = @answers[id] else continue
    ends.push((edge.from, edge.to))
    costs.push(u32(cost))
  }

  network =
    graph.Network.undirected(side * side, ends) else panic("the edges join the grid's nodes")
  network.shortest_path(start, goal, costs)?.cost
}

fn World.check_node(self, edit asked: Set<Int>, node: Int) -> NodeAnswer {
  expect not asked.has(node)
  asked.add(node)
  if @is_blocked[node] { :blocked } else { :clear }
}

fn World.check_edge(self, edit asked: Set<Int>, question: Question) -> Answer {
  expect not asked.has(question.edge)
  expect not @is_blocked[question.from] and not @is_blocked[question.to]
  asked.add(question.edge)
  @answers[question.edge]
}

// The nodes and edges that have been asked about since they were last withdrawn.
type Asked { nodes: Set<Int> = Set(), edges: Set<Int> = Set() }

// Runs a whole query, which has to find the true cost without checking anything twice.
fn expect_true_cost(edit planner: Planner, edit asked: Asked, world: World, query: Query) {
  Query { start, goal, strategy, checks_nodes } = query
  route = if checks_nodes {
    planner.find_route_with_nodes(
      start,
      goal,
      node => world.check_node(edit asked.nodes, node),
      question => world.check_edge(edit asked.edges, question),
      strategy,
    )
  } else {
    planner.find_route(
      start,
      goal,
      question => world.check_edge(edit asked.edges, question),
      strategy,
    )
  }

  expect route.map(found => Int(found.cost)) == world.eager_cost(start, goal)
}

fn random_query(edit rng: random.Rng, strategy: Strategy) -> Query {
  Query { start: rng.below(side * side), goal: rng.below(side * side), strategy }
}

test "queries in a changing world find the true cost, and check few edges" {
  strategy = each(Strategy.all)
  var rng = random.new(7)
  var world = World(edit rng)
  var planner = Planner(side * side, world.edges), asked = Asked {}
  for _ in 0..4 {
    query = random_query(edit rng, strategy)
    for _ in 0..3 {
      expect_true_cost(edit planner, edit asked, world, query)
      for _ in 0..300 {
        changed = rng.below(world.edges.size)
        world.answers[changed] = true_answer(edit rng, world.edges[changed])
        planner.withdraw(changed)
        _ = asked.edges.swap_remove(changed)
      }
    }
  }

  expect planner.question_count < world.edges.size / 5
}

test "queries with node checks find the true cost, and check no edge of a blocked node" {
  strategy = each(Strategy.all)
  var rng = random.new(8)
  var world = World(edit rng)
  world.is_blocked = List.filled_by(side * side, _ => rng.below(8) == 0)
  var planner = Planner(side * side, world.edges), asked = Asked {}
  for _ in 0..4 {
    query = Query { ..random_query(edit rng, strategy), checks_nodes: true }
    for _ in 0..3 {
      expect_true_cost(edit planner, edit asked, world, query)
      for _ in 0..150 {
        changed = rng.below(side * side)
        world.is_blocked[changed] = rng.below(8) == 0
        planner.withdraw_node(changed)
        _ = asked.nodes.swap_remove(changed)
      }
    }
  }
}

test "queries between revisions find the true cost, and check no edge twice" {
  strategy = each(Strategy.all)
  var rng = random.new(9)
  world = World(edit rng)
  var planner = Planner(side * side, world.edges), asked = Asked {}
  query = random_query(edit rng, strategy)
  for _ in 0..6 {
    expect_true_cost(edit planner, edit asked, world, query)

    // A new estimate may be better or worse than the last, but it's still optimistic.
    for _ in 0..1000 {
      edge = rng.below(world.edges.size)
      most = if world.answers[edge] is :cost(cost) { cost } else { 200 }
      planner.revise(edge, most - rng.below(most / 4 + 1))
    }
  }
}

// Two callers take turns, from opposite corners of an empty grid. Returns how many questions that
// took. Every staircase from corner to corner costs the same, so one route's checks are enough.
fn cross_both_ways(strategy: Strategy, most_running: Int, checks_nodes: Bool) -> Int {
  corners = [0, side * side - 1]
  var planner = Planner(side * side, grid(() => 10)), running = Deque<StepWithNodes>(), caller = 0
  loop {
    caller = 1 - caller
    query = Query { start: corners[caller], goal: corners[1 - caller], strategy, checks_nodes }
    step = take_step(edit planner, query)
    if step is :found(_) { return planner.question_count }
    if step is :check_node(_) | :check_edge(_) {
      running.push_back(step)
      if running.size < most_running { continue }
    }

    match running.pop_front() {
      some(:check_node(node)) => planner.answer_node(node, :clear)
      some(:check_edge(question)) => planner.answer(question.edge, :cost(10))
      else => panic("the planner only waits while a check is running")
    }
  }
}

const staircase_edges = 2 * (side - 1)

test "two callers who cross an empty grid in opposite directions share their running checks" {
  expect cross_both_ways(each(Strategy.all), each(1, 8), false) == staircase_edges
}

test "two such callers share their running node checks too" {
  staircase_nodes = staircase_edges + 1
  expect cross_both_ways(each(Strategy.all), each(1, 8), true) == staircase_edges + staircase_nodes
}

// A running check, with what it saw when it began.
type Check = edge(QuestionId, Answer) | node(NodeQuestionId, NodeAnswer)

type Delivery = accepted | out_of_date

fn deliver(edit planner: Planner, check: Check) -> Delivery {
  match check {
    :edge(id, answer) => planner.answer_question(id, answer) catch :out_of_date(_) {
      return :out_of_date
    }
    :node(id, answer) => planner.answer_node_question(id, answer) catch :node_out_of_date(_) {
      return :out_of_date
    }
  }

  :accepted
}

test "no final route crosses an obstacle that appears while eight checks are running" {
  var rng = random.new(each(0..5))
  strategy = each(Strategy.all)
  edges = grid(() => rng.below(100))
  var world = edges.map(edge => Answer.cost(edge.optimistic_cost))
  var node_world = List.filled(side * side, NodeAnswer.clear)
  var planner = Planner(side * side, edges), running = List<Check>(), late_count = 0
  (start, goal) = (10 * side + 10, 30 * side + 30)
  loop {
    var is_waiting = false
    match planner.next_with_nodes(start, goal, strategy) {
      :check_node(node) => running.push(:node(planner.node_question_id(node), node_world[node]))
      :check_edge(question) =>
        running.push(:edge(planner.question_id(question.edge), world[question.edge]))
      :waiting(_, _) => is_waiting = true
      :found(route) => {
        expect route.edges.all(edge => world[edge] != :blocked)
        expect route.nodes.all(node => node_world[node] == :clear)
        break
      }
      :unreachable => panic("a few obstacles don't cut the grid in two")
    }

    // Any running check may be the next to end.
    if is_waiting or running.size == 8 {
      check = running.remove(rng.below(running.size))
      if deliver(edit planner, check) is :out_of_date { late_count += 1 }
    }

    if late_count < 10 and rng.below(8) == 0 {
      match running.last() {
        some(:edge(id, _)) => {
          world[id.edge] = :blocked
          planner.withdraw(id.edge)
        }
        some(:node(id, _)) if id.node != start and id.node != goal => {
          node_world[id.node] = :blocked
          planner.withdraw_node(id.node)
        }
        else => {}
      }
    }
  }

  expect late_count > 0
}
