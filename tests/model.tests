// Drives a planner at random, and judges each thing that it says by a slow, plain model.

import lazypath {
  Answer, Edge, NodeAnswer, NodeQuestionId, Planner, Question, QuestionId, Refusal, Route,
  StepWithNodes, Strategy, Unanswered, UnansweredWithNodes,
}
import random
import ./helpers { Query, take_step }

// A route's cost, how many questions it has left to put, and how many answers it lacks.
type Score = (Int, Int, Int)

// A question that was put about an edge or a node, and whether that has been withdrawn since.
type Put<Id> { subject: Int, id: Id, is_withdrawn: Bool = false }

type Model {
  node_count: Size,
  edges: List<Edge>,
  answers: Map<Int, Answer> = Map(),
  // The edges that have been asked about since they were last withdrawn.
  asked_edges: Set<Int> = Set(),
  node_answers: Map<Int, NodeAnswer> = Map(),
  asked_nodes: Set<Int> = Set(),
  questions: List<Put<QuestionId>> = [],
  node_questions: List<Put<NodeQuestionId>> = [],
  question_count: Int = 0,
  // Whether the current query has node checks.
  checks_nodes: Bool = false,
}

fn Model.visited(self, score: Score, node: Int) -> Score? {
  (total, unasked, unchecked) = score
  match @node_answers.get(node) {
    none if @checks_nodes => (total, unasked + Int(@is_node_unasked(node)), unchecked + 1)
    none => score
    some(:clear) => score
    some(:blocked) => none
  }
}

fn Model.extended(self, score: Score, edge: Int) -> Score? {
  (total, unasked, unchecked) = score
  match @answers.get(edge) {
    none =>
      (total + @edges[edge].optimistic_cost, unasked + Int(@is_edge_unasked(edge)), unchecked + 1)
    some(:cost(cost)) => (total + cost, unasked, unchecked)
    some(:blocked) => none
  }
}

fn directions(edge: Edge) -> List<(Int, Int)> {
  if edge.is_one_way {
    [(edge.from, edge.to)]
  } else {
    [(edge.from, edge.to), (edge.to, edge.from)]
  }
}

// Bellman-Ford, from scratch.
fn Model.best_score(self, start: Int, goal: Int) -> Score? {
  var scores = Map.of_pairs([(start, try @visited((0, 0, 0), start))]), has_changed = true
  while has_changed {
    has_changed = false
    for id, edge in @edges {
      for (from, to) in directions(edge) {
        before = scores.get(from) else continue
        crossed = @extended(before, id) else continue
        score = @visited(crossed, to) else continue
        if scores.get(to) is some(known) and known <= score { continue }
        scores[to] = score
        has_changed = true
      }
    }
  }

  scores.get(goal)
}

fn Model.expect_best(self, route: Route, start: Int, goal: Int) {
  expect route.nodes.first() == start and route.nodes.last() == goal
  expect route.nodes.size == route.edges.size + 1
  expect Set.of(route.nodes).size == route.nodes.size

  var score = (0, 0, 0)
  for i, edge in route.edges {
    expect directions(@edges[edge]).has((route.nodes[i], route.nodes[i + 1]))
    score = @extended(score, edge) else panic("the route has a blocked edge")
  }

  for node in route.nodes {
    score = @visited(score, node) else panic("the route has a blocked node")
  }

  expect @best_score(start, goal) == score and route.cost == score.0
}

fn Model.is_edge_unasked(self, edge: Int) -> Bool {
  not @answers.has(edge) and not @asked_edges.has(edge)
}

fn Model.is_node_unasked(self, node: Int) -> Bool {
  not @node_answers.has(node) and not @asked_nodes.has(node)
}

// What a strategy picks from a route's nodes or edges, if costs play no part. Of stretches that
// tie, the first wins.
fn Model.choice_by_place(self, strategy: Strategy, ids: [Int], unasked: [Int]) -> Int? {
  match strategy {
    :forward => unasked.first()
    :backward => unasked.last()
    :alternate => if @question_count % 2 == 0 { unasked.first() } else { unasked.last() }
    :bisect | :costliest => {
      stretches = ids.split_where(id => not unasked.has(id))
      longest = try stretches.max_by(stretch => stretch.size)
      longest.get((longest.size - 1) / 2)
    }
  }
}

// Of edges that tie as the costliest, the first wins.
fn Model.edge_choice(self, strategy: Strategy, route: Route) -> Int? {
  unasked = route.edges.filter(edge => @is_edge_unasked(edge))
  choice = if strategy is :costliest {
    unasked.sorted_by(edge => -@edges[edge].optimistic_cost).first()
  } else {
    @choice_by_place(strategy, route.edges, unasked)
  }

  expect if choice is some(edge) { unasked.has(edge) } else { unasked.is_empty() }
  choice
}

fn Model.node_choice(self, strategy: Strategy, route: Route) -> Int? {
  unasked = route.nodes.filter(node => @is_node_unasked(node))
  if unasked.first() == route.nodes.first() { return unasked.first() }
  if unasked.last() == route.nodes.last() { return unasked.last() }
  @choice_by_place(strategy, route.nodes, unasked)
}

// The step that the current query should take on its best route.
fn Model.step(self, strategy: Strategy, route: Route) -> StepWithNodes {
  if @checks_nodes and @node_choice(strategy, route) is some(node) { return :check_node(node) }
  nodes = if @checks_nodes { route.nodes } else { List<Int>() }
  if nodes.all(node => @node_answers.get(node) == :clear) {
    if route.edges.all(edge => @answers.has(edge)) { return :found(route) }
    if @edge_choice(strategy, route) is some(edge) {
      Edge { from, to, optimistic_cost, .. } = @edges[edge]
      return :check_edge(Question { edge, from, to, optimistic_cost })
    }
  }

  :waiting(
    nodes.filter(node => @asked_nodes.has(node) and not @node_answers.has(node)),
    route.edges.filter(edge => @asked_edges.has(edge) and not @answers.has(edge)),
  )
}

type Trial { planner: Planner, model: Model, start: Int, goal: Int }

fn Trial.new(node_count: Size, edges: [Edge]) -> Trial {
  Trial {
    planner: Planner(node_count, edges),
    model: Model { node_count, edges },
    start: 0,
    goal: node_count - 1,
  }
}

fn Trial.tentative_route(edit self, checks_nodes: Bool) -> Route? {
  @model.checks_nodes = checks_nodes
  tentative = if checks_nodes {
    @planner.tentative_route_with_nodes(@start, @goal)
  } else {
    @planner.tentative_route(@start, @goal)
  }

  if tentative is some(route) {
    @model.expect_best(route, @start, @goal)
  } else {
    expect @model.best_score(@start, @goal) is none
  }

  tentative
}

// Takes a step of either kind, which has to be just the one that the model would take.
fn Trial.next(edit self, strategy: Strategy, checks_nodes: Bool) -> StepWithNodes {
  tentative = @tentative_route(checks_nodes)
  step = take_step(edit @planner, Query { start: @start, goal: @goal, strategy, checks_nodes })
  expect step == (tentative.map(route => @model.step(strategy, route)) else :unreachable)
  match step {
    :check_node(node) => {
      @model.asked_nodes.add(node)
      @model.node_questions.push(Put { subject: node, id: @planner.node_question_id(node) })
    }
    :check_edge(Question { edge, .. }) => {
      @model.asked_edges.add(edge)
      @model.questions.push(Put { subject: edge, id: @planner.question_id(edge) })
    }
    :waiting(_, _) | :found(_) | :unreachable => return step
  }

  @model.question_count += 1
  step
}

// An answer, relative to the edge's optimistic cost.
type Reply = as_hoped | one_more | three_more | blocked | too_low

fn Reply.to(self, hoped: Int) -> Answer {
  match self {
    :as_hoped => :cost(hoped)
    :one_more => :cost(hoped + 1)
    :three_more => :cost(hoped + 3)
    :blocked => :blocked
    :too_low => :cost(hoped - 1)
  }
}

fn Trial.send(edit self, edge: Int, answer: Answer, put: Put<QuestionId>?) {
  match put {
    some(Put { id, .. }) => @planner.answer_question(id, answer)
    none => @planner.answer(edge, answer)
  }
}

// The answer names a question if one is given.
fn Trial.answer(edit self, edge: Int, reply: Reply, put: Put<QuestionId>? = none) {
  answer = reply.to(@model.edges[edge].optimistic_cost)
  if put?.is_withdrawn == true {
    expect @send(edge, answer, put) fails :out_of_date(named) and named == edge
  } else if reply is :too_low {
    expect @send(edge, answer, put) fails :below_optimistic(_, _, _)
  } else if @model.answers.get(edge) is some(earlier) and earlier != answer {
    expect @send(edge, answer, put) fails :already_answered(_)
  } else {
    @send(edge, answer, put)
    @model.answers[edge] = answer
  }
}

fn Trial.withdraw(edit self, edge: Int) {
  @planner.withdraw(edge)
  _ = @model.answers.swap_remove(edge)
  _ = @model.asked_edges.swap_remove(edge)
  for edit put in @model.questions {
    if put.subject == edge { put.is_withdrawn = true }
  }
}

fn Trial.revise(edit self, edge: Int, optimistic_cost: Int) {
  if optimistic_cost < 0 {
    expect @planner.revise(edge, optimistic_cost) fails :negative_cost(named) and named == edge
  } else if @model.answers.get(edge) is some(:cost(cost)) and cost < optimistic_cost {
    expect @planner.revise(edge, optimistic_cost) fails :below_optimistic(_, _, _)
  } else {
    @planner.revise(edge, optimistic_cost)
    @model.edges[edge].optimistic_cost = optimistic_cost
  }
}

fn Trial.send_node(edit self, node: Int, answer: NodeAnswer, put: Put<NodeQuestionId>?) {
  match put {
    some(Put { id, .. }) => @planner.answer_node_question(id, answer)
    none => @planner.answer_node(node, answer)
  }
}

fn Trial.answer_node(edit self, node: Int, answer: NodeAnswer, put: Put<NodeQuestionId>? = none) {
  if put?.is_withdrawn == true {
    expect @send_node(node, answer, put) fails :node_out_of_date(named) and named == node
  } else if @model.node_answers.get(node) is some(earlier) and earlier != answer {
    expect @send_node(node, answer, put) fails :node_already_answered(named) and named == node
  } else {
    @send_node(node, answer, put)
    @model.node_answers[node] = answer
  }
}

fn Trial.withdraw_node(edit self, node: Int) {
  @planner.withdraw_node(node)
  _ = @model.node_answers.swap_remove(node)
  _ = @model.asked_nodes.swap_remove(node)
  for edit put in @model.node_questions {
    if put.subject == node { put.is_withdrawn = true }
  }
}

data OutOfReplies {}

// A whole query, whose checks give these answers and replies in turn, and fail once they run out.
// It has node checks if it has a list of answers for them.
data Script { strategy: Strategy, replies: List<Reply>, node_answers: List<NodeAnswer>? = none }

type Ending =
  | verdict(Route?)
  | waiting(nodes: List<Int>, edges: List<Int>)
  | refused(Refusal)
  | check_failed

// What a whole query asked each check, and how it ended.
data Transcript { nodes: List<Int>, questions: List<Question>, ending: Ending }

fn Script.check_node(self, edit asked: List<Int>, node: Int) -> NodeAnswer {
  asked.push(node)
  answers = @node_answers else panic("this query has no node checks")
  answers.get(asked.size - 1) else fail OutOfReplies {}
}

fn Script.check_edge(self, edit asked: List<Question>, question: Question) -> Reply {
  asked.push(question)
  @replies.get(asked.size - 1) else fail OutOfReplies {}
}

fn Trial.run_whole(edit self, script: Script) -> Transcript {
  var nodes = List<Int>(), questions = List<Question>()
  ending = Ending.verdict(
    if script.node_answers is none {
      @planner.find_route(
        @start,
        @goal,
        question => script.check_edge(edit questions, question).to(question.optimistic_cost),
        script.strategy,
      )
    } else {
      @planner.find_route_with_nodes(
        @start,
        @goal,
        node => script.check_node(edit nodes, node),
        question => script.check_edge(edit questions, question).to(question.optimistic_cost),
        script.strategy,
      )
    }
  ) catch failure {
    match failure {
      Unanswered(open) => Ending.waiting([], open.edges)
      UnansweredWithNodes(open) => Ending.waiting(open.nodes, open.edges)
      Refusal(refusal) => Ending.refused(refusal)
      OutOfReplies(_) => Ending.check_failed
    }
  }

  Transcript { nodes, questions, ending }
}

// The same query, a step at a time, so that the model judges each one.
fn Trial.run_by_steps(edit self, script: Script) -> Transcript {
  var nodes = List<Int>(), questions = List<Question>()
  loop {
    outcome: Ending? = match @next(script.strategy, script.node_answers is not none) {
      :check_node(node) => @check_node(script, edit nodes, node)
      :check_edge(question) => @check_edge(script, edit questions, question)
      :waiting(open_nodes, open_edges) => :waiting(open_nodes, open_edges)
      :found(route) => :verdict(route)
      :unreachable => :verdict(none)
    }

    if outcome is some(ending) { return Transcript { nodes, questions, ending } }
  }
}

// These two answer a step's question from the script. If that goes wrong, they withdraw the
// question and return how the query ends.
fn Trial.check_node(edit self, script: Script, edit asked: List<Int>, node: Int) -> Ending? {
  answer = script.check_node(edit asked, node) catch OutOfReplies(_) {
    @withdraw_node(node)
    return :check_failed
  }

  @answer_node(node, answer)
  none
}

fn Trial.check_edge(
  edit self,
  script: Script,
  edit asked: List<Question>,
  question: Question,
) -> Ending? {
  Question { edge, optimistic_cost, .. } = question
  reply = script.check_edge(edit asked, question) catch OutOfReplies(_) {
    @withdraw(edge)
    return :check_failed
  }

  @answer(edge, reply)
  if reply is not :too_low { return none }
  @withdraw(edge)
  :refused(:below_optimistic(edge, optimistic_cost - 1, optimistic_cost))
}

// The trial carries on with the planner that ran the whole query, and the model that followed the
// steps.
fn Trial.find_route(edit self, script: Script) {
  var twin = copy self
  expect @run_whole(script) == twin.run_by_steps(script)
  @model = twin.model
}

// A revised cost, which is small so that routes still tie, and may be negative.
type NewCost = Int where -1 <= it < 10

// A number picks one of the nodes or edges that there are, or one of the questions put so far.
type Action =
  | ask(Strategy)
  | ask_and_answer(Strategy, Reply)
  | find_route(Strategy, List<Reply>)
  | answer(u8, Reply)
  | answer_question(u8, Reply)
  | withdraw(u8)
  | revise(u8, NewCost)
  | ask_with_nodes(Strategy)
  | ask_and_answer_with_nodes(Strategy, NodeAnswer, Reply)
  | find_route_with_nodes(Strategy, List<NodeAnswer>, List<Reply>)
  | answer_node(u8, NodeAnswer)
  | answer_node_question(u8, NodeAnswer)
  | withdraw_node(u8)
  | query(u8, u8)

// Counts back from the latest.
fn picked<T: Copy>(items: [T], pick: u8) -> T? {
  if items.is_empty() { none } else { items[items.size - 1 - Int(pick) % items.size] }
}

fn Trial.act(edit self, action: Action) {
  edge_count = @model.edges.size
  match action {
    :ask(strategy) => _ = @next(strategy, false)
    :ask_and_answer(strategy, reply) => if @next(strategy, false) is :check_edge(question) {
      @answer(question.edge, reply)
    }
    :find_route(strategy, replies) => @find_route(Script { strategy, replies })
    :answer(pick, reply) => if edge_count > 0 { @answer(Int(pick) % edge_count, reply) }
    :answer_question(pick, reply) => if picked(@model.questions, pick) is some(put) {
      @answer(put.subject, reply, put)
    }
    :withdraw(pick) => if edge_count > 0 { @withdraw(Int(pick) % edge_count) }
    :revise(pick, cost) => if edge_count > 0 { @revise(Int(pick) % edge_count, cost) }
    :ask_with_nodes(strategy) => _ = @next(strategy, true)
    :ask_and_answer_with_nodes(strategy, answer, reply) => match @next(strategy, true) {
      :check_node(node) => @answer_node(node, answer)
      :check_edge(question) => @answer(question.edge, reply)
      :waiting(_, _) | :found(_) | :unreachable => {}
    }
    :find_route_with_nodes(strategy, node_answers, replies) =>
      @find_route(Script { strategy, replies, node_answers })
    :answer_node(pick, answer) => @answer_node(Int(pick) % @model.node_count, answer)
    :answer_node_question(pick, answer) => if picked(@model.node_questions, pick) is some(put) {
      @answer_node(put.subject, answer, put)
    }
    :withdraw_node(pick) => @withdraw_node(Int(pick) % @model.node_count)
    :query(start, goal) => {
      @start = Int(start) % @model.node_count
      @goal = Int(goal) % @model.node_count
    }
  }

  expect @planner.question_count == @model.question_count
  if @model.questions.last() is some(put) { expect @planner.question_id(put.subject) == put.id }
  if @model.node_questions.last() is some(put) {
    expect @planner.node_question_id(put.subject) == put.id
  }

  for edge in 0..edge_count {
    expect match @planner.status(edge) {
      :answered(answer) => @model.answers.get(edge) == answer
      :asked => not @model.answers.has(edge) and @model.asked_edges.has(edge)
      :unasked => @model.is_edge_unasked(edge)
    }
  }

  for node in 0..@model.node_count {
    expect match @planner.node_status(node) {
      :answered(answer) => @model.node_answers.get(node) == answer
      :asked => not @model.node_answers.has(node) and @model.asked_nodes.has(node)
      :unasked => @model.is_node_unasked(node)
    }
  }
}

// With so few nodes and costs, there are many ties, loops, parallel edges and free cycles.
type Few = Int where 0 <= it < 4

test "a tiny graph agrees with the model" (links: [(Few, Few, Few, Bool)], actions: [Action]) {
  var trial = Trial(4, links.map(((from, to, optimistic_cost, is_one_way)) => Edge {
    from,
    to,
    optimistic_cost,
    is_one_way,
  }))

  for action in actions { trial.act(action) }
  trial.act(:ask_with_nodes(:forward))
  trial.act(:ask(:forward))
}

fn random_reply(edit rng: random.Rng) -> Reply {
  if rng.below(3) == 0 { :as_hoped } else { Reply.all[rng.below(Reply.all.size)] }
}

// The query seldom changes, so that one search lives through many answers and withdrawals.
fn random_action(edit rng: random.Rng) -> Action {
  reply = random_reply(edit rng)
  strategy = Strategy.all[rng.below(Strategy.all.size)]
  pick = u8(rng.below(256))
  match rng.below(52) {
    0 => :query(pick, u8(rng.below(256)))
    1..=4 => :ask(strategy)
    5..=12 => :answer(pick, reply)
    13..=32 => :withdraw(pick)
    33..=34 => :find_route(strategy, List.filled_by(rng.below(6), _ => random_reply(edit rng)))
    else => :ask_and_answer(strategy, reply)
  }
}

// Half of these are for one of the last few questions, which is likelier to be open.
fn random_late_answer(edit rng: random.Rng) -> Action {
  pick = u8(rng.below(if rng.below(2) == 0 { 4 } else { 256 }))
  if rng.below(2) == 0 {
    :answer_question(pick, random_reply(edit rng))
  } else {
    :answer_node_question(pick, random_node_answer(edit rng))
  }
}

// Few nodes are blocked at a time, so that the goal can usually be reached.
fn random_node_action(edit rng: random.Rng) -> Action {
  pick = u8(rng.below(256))
  match rng.below(12) {
    0 => :answer_node(pick, :blocked)
    1..=4 => :answer_node(pick, :clear)
    else => :withdraw_node(pick)
  }
}

fn random_node_answer(edit rng: random.Rng) -> NodeAnswer {
  if rng.below(8) == 0 { :blocked } else { :clear }
}

// The same action, with node checks if it's a query's.
fn with_node_checks(edit rng: random.Rng, action: Action) -> Action {
  match action {
    :ask(strategy) => :ask_with_nodes(strategy)
    :ask_and_answer(strategy, reply) =>
      :ask_and_answer_with_nodes(strategy, random_node_answer(edit rng), reply)
    :find_route(strategy, replies) => :find_route_with_nodes(
      strategy,
      List.filled_by(rng.below(8), _ => random_node_answer(edit rng)),
      replies,
    )
    else => action
  }
}

test "a long run on a larger graph agrees with the model" {
  // Whether any node is answered, and the share of queries that have node checks.
  (uses_nodes, percent_checked) = each((false, 0), (true, 0), (true, 80), (true, 100))

  // A revision starts a new search, so half of the runs have none.
  revises = each(false, true)
  var rng = random.new(each(0..100))
  node_count = 2 + rng.below(30)
  cost_limit = 1 + rng.below(8)
  var edges = List<Edge>()
  for _ in 0..node_count * 3 {
    // Edges are short, so that routes are long.
    from = rng.below(node_count)
    to = (from + rng.below(7) - 3).floor_mod(node_count)
    edges.push(Edge {
      from,
      to,
      optimistic_cost: rng.below(cost_limit),
      is_one_way: rng.below(4) == 0,
    })
  }

  var trial = Trial(node_count, edges)
  trial.goal = node_count / 2
  for _ in 0..400 {
    action = random_action(edit rng)
    checks_nodes = uses_nodes and rng.below(100) < percent_checked
    trial.act(if checks_nodes { with_node_checks(edit rng, action) } else { action })
    if uses_nodes and rng.below(3) == 0 { trial.act(random_node_action(edit rng)) }
    if rng.below(4) == 0 { trial.act(random_late_answer(edit rng)) }
    if revises and rng.below(4) == 0 { trial.act(:revise(u8(rng.below(256)), rng.below(11) - 1)) }
  }
}
