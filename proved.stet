// Laws that say what must never happen to a user. This file is only here for its proofs, and the
// package's users can't import it.

import ./core/roadmap { Roadmap }
import ./lazypath {
  Answer, NodeAnswer, NodeQuestionId, Planner, Question, QuestionId, Refusal, Route, Step,
  StepWithNodes, Strategy, Unanswered, UnansweredWithNodes,
}

pub type Call =
  | next(Int, Int, Strategy)
  | next_with_nodes(Int, Int, Strategy)
  | tentative_route(Int, Int)
  | tentative_route_with_nodes(Int, Int)
  | answer(Int, Answer)
  | answer_node(Int, NodeAnswer)
  | answer_question(QuestionId, Answer)
  | answer_node_question(NodeQuestionId, NodeAnswer)
  | withdraw(Int)
  | withdraw_node(Int)
  | revise(Int, Int)

type Subject = node(Int) | edge(Int)

// Makes a call, which may be refused, and returns what it asked about.
fn make(edit planner: Planner, call: Call) -> Subject? {
  claim planner.question_count >= (old planner).question_count
  claim if call is :withdraw(edge) and planner.roadmap.has_edge(edge) {
    planner.edge_questions.has_withdrawn((old planner).edge_questions, edge)
  } else {
    planner.edge_questions.keeps_standings((old planner).edge_questions)
  }

  claim if call is :withdraw_node(node) and planner.roadmap.has_node(node) {
    planner.node_questions.has_withdrawn((old planner).node_questions, node)
  } else {
    planner.node_questions.keeps_standings((old planner).node_questions)
  }

  match call {
    :next(start, goal, strategy) => {
      step = planner.next(start, goal, strategy) catch _ { return none }
      if step is :check(question) { return :edge(question.edge) }
    }
    :next_with_nodes(start, goal, strategy) => {
      step = planner.next_with_nodes(start, goal, strategy) catch _ { return none }
      if step is :check_node(node) { return :node(node) }
      if step is :check_edge(question) { return :edge(question.edge) }
    }
    :tentative_route(start, goal) => _ = planner.tentative_route(start, goal) catch _ { none }
    :tentative_route_with_nodes(start, goal) => _ = planner.tentative_route_with_nodes(
      start, goal,
    ) catch _ {
      none
    }
    :answer(edge, answer) => planner.answer(edge, answer) catch _ {}
    :answer_node(node, answer) => planner.answer_node(node, answer) catch _ {}
    :answer_question(id, answer) => planner.answer_question(id, answer) catch _ {}
    :answer_node_question(id, answer) => planner.answer_node_question(id, answer) catch _ {}
    :withdraw(edge) => planner.withdraw(edge) catch _ {}
    :withdraw_node(node) => planner.withdraw_node(node) catch _ {}
    :revise(edge, optimistic_cost) => planner.revise(edge, optimistic_cost) catch _ {}
  }

  none
}

// Whatever calls are made, an edge that isn't withdrawn is asked about once at most. If it has an
// answer, it keeps that answer and isn't asked about at all.
pub fn times_asked(edit planner: Planner, edge: Int, calls: [Call]) -> Int {
  require not calls.has(:withdraw(edge))

  claim result <= 1
  claim if (old planner).roadmap.edge_statuses.get(edge) is some(:answered(answer)) {
    result == 0 and planner.roadmap.edge_statuses.get(edge) == :answered(answer)
  }

  var count = 0
  for call in calls {
    invariant count == 0 or (count == 1 and planner.roadmap.edge_statuses.get(edge) != :unasked)

    if make(edit planner, call) == :edge(edge) { count += 1 }
  }

  count
}

// The same for a node.
pub fn times_node_asked(edit planner: Planner, node: Int, calls: [Call]) -> Int {
  require not calls.has(:withdraw_node(node))

  claim result <= 1
  claim if (old planner).roadmap.node_statuses.get(node) is some(:answered(answer)) {
    result == 0 and planner.roadmap.node_statuses.get(node) == :answered(answer)
  }

  var count = 0
  for call in calls {
    invariant count == 0 or (count == 1 and planner.roadmap.node_statuses.get(node) != :unasked)

    if make(edit planner, call) == :node(node) { count += 1 }
  }

  count
}

// A step asks about an edge, and any calls are made while its check runs. If one of them withdraws
// the edge, the check's result changes nothing. If none does, naming the question costs nothing, as
// long as the count of questions hasn't run out.
pub fn answer_late(
  edit planner: Planner,
  step: Call,
  calls: [Call],
  answer: Answer,
) -> ProofOnly<Bool> {
  claim succeeds and result

  some(:edge(edge)) = make(edit planner, step) else return proof_only(true)
  id = planner.question_id(edge)
  for at, call in calls {
    invariant 1 <= id.number <= planner.edge_questions.put_count(edge)
    invariant if calls[..at].has(:withdraw(edge)) {
      planner.edge_questions.is_withdrawn(edge, id.number)
    } else if planner.question_count < Int.max_value() {
      planner.edge_questions.is_current(edge, id.number)
    }

    _ = make(edit planner, call)
  }

  spec before = planner
  var refusal: Refusal? = none
  planner.answer_question(id, answer) catch failure { refusal = failure }
  proof_only(
    if calls.has(:withdraw(edge)) {
      refusal == :out_of_date(edge) and identical(planner, before)
    } else if before.question_count < Int.max_value()
        and before.roadmap.accepts_edge_answer(edge, answer) {
      refusal is none and planner.roadmap.has_edge_update(before.roadmap, edge, :answered(answer))
    }
  )
}

// The same for a node.
pub fn answer_node_late(
  edit planner: Planner,
  step: Call,
  calls: [Call],
  answer: NodeAnswer,
) -> ProofOnly<Bool> {
  claim succeeds and result

  some(:node(node)) = make(edit planner, step) else return proof_only(true)
  id = planner.node_question_id(node)
  for at, call in calls {
    invariant 1 <= id.number <= planner.node_questions.put_count(node)
    invariant if calls[..at].has(:withdraw_node(node)) {
      planner.node_questions.is_withdrawn(node, id.number)
    } else if planner.question_count < Int.max_value() {
      planner.node_questions.is_current(node, id.number)
    }

    _ = make(edit planner, call)
  }

  spec before = planner
  spec contradicts =
    before.roadmap.node_statuses.get(node) is some(:answered(earlier)) and earlier != answer
  var refusal: Refusal? = none
  planner.answer_node_question(id, answer) catch failure { refusal = failure }
  proof_only(
    if calls.has(:withdraw_node(node)) {
      refusal == :node_out_of_date(node) and identical(planner, before)
    } else if before.question_count < Int.max_value() and not contradicts {
      refusal is none and planner.roadmap.has_node_update(before.roadmap, node, :answered(answer))
    }
  )
}

// A revised cost lasts until that edge is revised again. No withdrawal brings the old one back, and
// no other edge's revision disturbs it.
pub fn revise_and_go_on(edit planner: Planner, edge: Int, optimistic_cost: Int, calls: [Call]) {
  require calls.all(call => not (call is :revise(revised, _) and revised == edge))

  claim if succeeds {
    planner.roadmap.edges.get(edge)?.optimistic_cost == optimistic_cost
  }

  planner.revise(edge, optimistic_cost)
  for call in calls { _ = make(edit planner, call) }
}

// Whatever cost is tried, nobody is then given a final route that's said to cost less than they
// believe its edges can.
pub fn revise_and_step(
  edit planner: Planner,
  edge: Int,
  optimistic_cost: Int,
  start: Int,
  goal: Int,
  strategy: Strategy,
) -> Step {
  claim if succeeds and result is :found(route) {
    route.cost >= route.edges.sum(id => planner.roadmap.edges.get(id)?.optimistic_cost else 0)
  }

  planner.revise(edge, optimistic_cost) catch _ {}
  planner.next(start, goal, strategy)
}

// The true answer for every node and edge, asked or not.
pub data World { nodes: List<NodeAnswer>, edges: List<Answer> }

// Whether the planner could be in this world: what it was told is true, and its optimistic costs
// really are optimistic.
spec fn could_be_in(known: Roadmap, world: World) -> Bool {
  world.nodes.size == known.node_count()
    and world.edges.size == known.edges.size
    and (every node, truth in world.nodes {
      if known.node_statuses[node] is :answered(answer) { answer == truth }
    })
    and every edge, truth in world.edges {
      (if known.edge_statuses[edge] is :answered(answer) { answer == truth })
        and (if truth is :cost(cost) { cost >= known.edges[edge].optimistic_cost })
    }
}

spec fn has_clear_edges(world: World, route: Route) -> Bool {
  every edge in route.edges { world.edges.get(edge) is some(:cost(_)) }
}

spec fn is_clear(world: World, route: Route) -> Bool {
  has_clear_edges(world, route) and every node in route.nodes { world.nodes.get(node) == :clear }
}

spec fn true_cost(world: World, route: Route) -> Int {
  route.edges.sum(edge => if world.edges.get(edge) is some(:cost(cost)) { cost } else { 0 })
}

// A cost that really is optimistic is never refused, and the two laws below still apply after it.
pub fn revise_in_world(edit planner: Planner, edge: Int, optimistic_cost: Int, world: World) {
  proved require could_be_in(planner.roadmap, world), 0 <= edge < world.edges.size
  proved require optimistic_cost >= 0,
    if world.edges[edge] is :cost(cost) { optimistic_cost <= cost }

  claim succeeds and could_be_in(planner.roadmap, world)

  planner.revise(edge, optimistic_cost)
}

// Checking all the other edges could never show that a verdict was wrong. Nobody who follows a
// final route hits an obstacle on an edge, visits a node that they said is blocked, pays more than
// they were told, or could have paid less.
pub fn next_in_world(
  edit planner: Planner,
  start: Int,
  goal: Int,
  strategy: Strategy,
  world: World,
) -> Step {
  proved require could_be_in(planner.roadmap, world)

  claim if succeeds and result is :found(route) {
    planner.roadmap.connects(route, start, goal)
      and has_clear_edges(world, route)
      and (every node in route.nodes { planner.node_status(node) != :answered(:blocked) })
      and route.cost == true_cost(world, route)
  }

  claim every other: Route {
    if succeeds and planner.roadmap.connects(other, start, goal) and is_clear(world, other) {
      result is not :unreachable
        and if result is :found(route) { route.cost <= true_cost(world, other) }
    }
  }

  prove every other: Route {
    if planner.roadmap.connects(other, start, goal) and is_clear(world, other) {
      planner.roadmap.is_possible(other, start, goal)
        and planner.roadmap.least_total(other.edges) <= true_cost(world, other)
    }
  }

  planner.next(start, goal, strategy)
}

// With node checks, they hit no obstacle at a node either. And nobody pays to check an edge that
// has an end inside an obstacle.
pub fn next_with_nodes_in_world(
  edit planner: Planner,
  start: Int,
  goal: Int,
  strategy: Strategy,
  world: World,
) -> StepWithNodes {
  proved require could_be_in(planner.roadmap, world)

  claim if succeeds and result is :found(route) {
    planner.roadmap.connects(route, start, goal)
      and is_clear(world, route)
      and route.cost == true_cost(world, route)
  }

  claim every other: Route {
    if succeeds and planner.roadmap.connects(other, start, goal) and is_clear(world, other) {
      result is not :unreachable
        and if result is :found(route) { route.cost <= true_cost(world, other) }
    }
  }

  claim if succeeds and result is :check_edge(question) {
    every node in [start, question.from, question.to, goal] { world.nodes.get(node) == :clear }
  }

  prove every other: Route {
    if planner.roadmap.connects(other, start, goal) and is_clear(world, other) {
      planner.roadmap.is_possible(other, start, goal)
        and planner.roadmap.least_total(other.edges) <= true_cost(world, other)
    }
  }

  planner.next_with_nodes(start, goal, strategy)
}

pub data SensorDown {}

// A proof knows nothing of what a port will do. So this stands for every check that a user could
// pass, including one that gives answers that are too low or that vary, or that fails, even with
// another planner's failure.
pub port Sensor {
  inspect(question: Question) -> Answer fails SensorDown | Refusal | Unanswered
}

// This has `find_route`'s claims proved for any check. They speak of the calls of `consult_edge`,
// so it also shows that those are just the calls that the user's check gets.
pub fn find_route_by_sensor(
  edit planner: Planner,
  start: Int,
  goal: Int,
  strategy: Strategy,
) -> Route? {
  claim terminates
  claim never panics
  claim Sensor.inspect.calls.size == Planner.consult_edge.calls.size
  claim before Sensor.inspect(question) {
    last Planner.next(_, start, goal, strategy) returned :check(question)
  }

  claim every Sensor.inspect(question) returned answer {
    if (old planner).roadmap.accepts_edge_answer(question.edge, answer) {
      planner.roadmap.edge_statuses.get(question.edge) == :answered(answer)
    } else {
      planner.roadmap.edge_statuses.get(question.edge) == :unasked
        and fails Refusal(:below_optimistic(_, _, _))
    }
  }

  claim every Sensor.inspect failed failure {
    match failure {
      SensorDown(_) => fails SensorDown {}
      Refusal(refusal) => fails Refusal(passed) and passed == refusal
      Unanswered(unanswered) => fails Unanswered(passed) and passed == unanswered
    }
  }

  planner.find_route(start, goal, question => Sensor.inspect(question), strategy)
}

// The same for the two checks of `find_route_with_nodes`.
pub port Probe {
  inspect_node(node: Int) -> NodeAnswer fails SensorDown | Refusal | UnansweredWithNodes
  inspect_edge(question: Question) -> Answer fails SensorDown | Refusal | UnansweredWithNodes
}

pub fn find_route_by_probe(
  edit planner: Planner,
  start: Int,
  goal: Int,
  strategy: Strategy,
) -> Route? {
  claim terminates
  claim never panics
  claim Probe.inspect_node.calls.size == Planner.consult_node.calls.size
  claim Probe.inspect_edge.calls.size == Planner.consult_edge.calls.size
  claim before Probe.inspect_node(node) {
    last Planner.next_with_nodes(_, start, goal, strategy) returned :check_node(node)
  }

  claim before Probe.inspect_edge(question) {
    last Planner.next_with_nodes(_, start, goal, strategy) returned :check_edge(question)
  }

  claim every Probe.inspect_node(node) returned answer {
    planner.roadmap.node_statuses.get(node) == :answered(answer)
  }

  claim every Probe.inspect_edge(question) returned answer {
    if (old planner).roadmap.accepts_edge_answer(question.edge, answer) {
      planner.roadmap.edge_statuses.get(question.edge) == :answered(answer)
    }
  }

  claim every Probe.inspect_edge(question) returned answer {
    if not (old planner).roadmap.accepts_edge_answer(question.edge, answer) {
      planner.roadmap.edge_statuses.get(question.edge) == :unasked
        and fails Refusal(:below_optimistic(_, _, _))
    }
  }

  claim every Probe.inspect_node failed failure {
    match failure {
      SensorDown(_) => fails SensorDown {}
      Refusal(refusal) => fails Refusal(passed) and passed == refusal
      UnansweredWithNodes(unanswered) => fails UnansweredWithNodes(passed) and passed == unanswered
    }
  }

  claim every Probe.inspect_edge failed failure {
    match failure {
      SensorDown(_) => fails SensorDown {}
      Refusal(refusal) => fails Refusal(passed) and passed == refusal
      UnansweredWithNodes(unanswered) => fails UnansweredWithNodes(passed) and passed == unanswered
    }
  }

  planner.find_route_with_nodes(
    start,
    goal,
    node => Probe.inspect_node(node),
    question => Probe.inspect_edge(question),
    strategy,
  )
}
