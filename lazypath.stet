// Finds a shortest path while asking the caller to check as few edges as it can, for graphs where
// learning an edge's true cost is expensive.
//
// Nodes are numbered from 0, and an edge's number is its position in the list given to Planner.
// Every query avoids the nodes that are answered as blocked. Only the calls whose names end in
// `with_nodes` ask about nodes, or wait for them.
//
// This file has the public types, and then every public call, in this order:
//
//   A planner        new
//   Whole queries    find_route, find_route_with_nodes
//   Single steps     next, next_with_nodes, tentative_route, tentative_route_with_nodes
//   Answers          answer, answer_node
//   Named answers    question_id, node_question_id, answer_question, answer_node_question
//   Changes          withdraw, withdraw_node, revise
//   What's known     status, node_status
//
// Each call begins with its claims, which say what's proved of it. To read the calls without them,
// run `stet doc lazypath.stet --code`. The private helpers and the claims' terms are in planner/.

pub module

part planner/helpers, planner/refusal_terms, planner/step_terms, planner/whole_query_terms

must not panic

import ./core/ledger { Ledger }
import ./core/roadmap { Checks, Roadmap, has_no_repeats }
import ./core/search { Search, node_progress_keeps_best, edge_progress_keeps_best }
import ./core/strategy as strategies

pub type Edge = roadmap.Edge
pub type Answer = roadmap.Answer
pub type Status = roadmap.Status
pub type NodeAnswer = roadmap.NodeAnswer
pub type NodeStatus = roadmap.NodeStatus
pub type Route = roadmap.Route
pub type Refusal = roadmap.Refusal
pub type Strategy = strategies.Strategy

pub const default_strategy: Strategy = :bisect

// An edge to check, with its ends as they were given, and its current optimistic cost.
pub data Question { edge: Int, from: Int, to: Int, optimistic_cost: Int }

// Names one question. Those about each edge are numbered from 1, and so are those about each node.
pub data QuestionId { edge: Int, number: Int }
pub data NodeQuestionId { node: Int, number: Int }

pub type Step =
  // Check this edge, and pass what you learn to `answer_question` or `answer`.
  | check(Question)
  // The best route needs only the answers for these edges, which you've already been asked about.
  | waiting(List<Int>)
  // Every edge of this route is checked, and no other route could be cheaper.
  | found(Route)
  // Every route has a blocked node or edge, if there's any route at all.
  | unreachable

// What `next_with_nodes` returns.
pub type StepWithNodes =
  // Check this node, and pass what you learn to `answer_node_question` or `answer_node`.
  | check_node(Int)
  // Check this edge, as for `next`. Its route's nodes are all clear.
  | check_edge(Question)
  // Nothing may be asked yet. These are the best route's open questions, in its order.
  | waiting(nodes: List<Int>, edges: List<Int>)
  // Every node and edge of this route is checked, and no other route could be cheaper.
  | found(Route)
  // Every route has a blocked node or edge, if there's any route at all.
  | unreachable

// `find_route` can't finish without the answers to questions that `next` has put.
pub data Unanswered { edges: List<Int> }

Unanswered is Shown {
  fn text(self) -> Text {
    "the questions about edges {@edges} have to be answered or withdrawn"
  }
}

// The same for `find_route_with_nodes`, with the lists that a waiting step would have.
pub data UnansweredWithNodes { nodes: List<Int>, edges: List<Int> }

UnansweredWithNodes is Shown {
  fn text(self) -> Text {
    "the questions about nodes {@nodes} and edges {@edges} have to be answered or withdrawn"
  }
}

// A graph and the answers about its nodes and edges, which all queries share. It keeps the latest
// query's search and repairs it as answers come, so it's quickest to finish one query before the
// next.
pub type Planner {
  internal readonly roadmap: Roadmap,
  search: Search?,
  internal readonly edge_questions: Ledger,
  internal readonly node_questions: Ledger,
  // How many questions have been put, in all queries together. It stops at the largest Int, which
  // is centuries away, so that a program that must not panic can use this package.
  pub readonly question_count: Int,
}
  claim if @search is some(search) { search.is_valid(@roadmap) }
  claim every edge, status in @roadmap.edge_statuses {
    if status is :unasked { @edge_questions.has_none_current(edge) }
  }
  claim every node, status in @roadmap.node_statuses {
    if status is :unasked { @node_questions.has_none_current(node) }
  }
  claim every subject: Int {
    @edge_questions.put_count(subject) <= @question_count
      and @node_questions.put_count(subject) <= @question_count
  }
  // Only a withdrawal puts a question out of date, and nothing brings one back.
  claim every method except [withdraw] { @edge_questions.keeps_standings(old @edge_questions) }
  claim every method except [withdraw_node] { @node_questions.keeps_standings(old @node_questions) }
  claim every method except [
    next,
    next_with_nodes,
    find_route,
    find_route_with_nodes,
    ask_edge,
    ask_node,
  ] {
    @question_count == old @question_count and every subject: Int {
      @edge_questions.put_count(subject) == (old @edge_questions).put_count(subject)
        and @node_questions.put_count(subject) == (old @node_questions).put_count(subject)
    }
  }

// Refuses an edge that has a negative optimistic cost, or an end that isn't one of the nodes.
pub fn Planner.new(node_count: Size, edges: [Edge]) -> Planner fails Refusal {
  claim terminates
  claim succeeds == every edge in edges {
    0 <= edge.from < node_count and 0 <= edge.to < node_count and edge.optimistic_cost >= 0
  }

  claim if fails refusal {
    any id, edge in edges {
      (refusal == :unknown_node(edge.from) and not 0 <= edge.from < node_count)
        or (refusal == :unknown_node(edge.to) and not 0 <= edge.to < node_count)
        or (refusal == :negative_cost(id) and edge.optimistic_cost < 0)
    }
  }

  claim if succeeds {
    result.roadmap.edges == edges
      and (every node: Int { result.roadmap.has_node(node) == (0 <= node < node_count) })
      and (every status in result.roadmap.edge_statuses { status is :unasked })
      and (every status in result.roadmap.node_statuses { status is :unasked })
      and result.question_count == 0
  }

  Planner {
    roadmap: Roadmap(node_count, edges),
    search: none,
    edge_questions: Ledger(),
    node_questions: Ledger(),
    question_count: 0,
  }
}

// Runs a whole query, calling `check` for each question. Returns the final route, or none if the
// goal is unreachable.
//
// If `check` fails or its answer is refused, this withdraws that question and fails. The earlier
// answers are kept, so calling it again carries on from there.
pub fn Planner.find_route<E>(
  edit self,
  start: Int,
  goal: Int,
  check: fn(Question) -> Answer fails E,
  strategy: Strategy = default_strategy,
) -> Route? fails Refusal | Unanswered | E {
  claim @roadmap.keeps_answers(old @roadmap)
  claim if succeeds { is_verdict(result, @roadmap, start, goal, :edges) }

  // Each question is the one that `next` has just put, about a route that's best at that moment.
  claim before Planner.consult_edge(now, question) {
    last Planner.next(_, start, goal, strategy) returned :check(question)
      and now.roadmap.is_edge_on_best_route(question.edge, start, goal, :edges)
      and has_recorded_edges(now.roadmap, old @roadmap, question.edge)
  }

  // No edge is asked about twice, whether the first time was before this call or in it.
  claim before Planner.consult_edge(_, question) {
    is_new_edge(question.edge, old @roadmap) and not has_edge_check_gone_wrong(old @roadmap)
  }

  claim if (old @roadmap).settles(start, goal, :edges) { Planner.consult_edge never called }
  claim has_recorded_edges(@roadmap, old @roadmap, none)
  claim @roadmap.node_statuses == (old @roadmap).node_statuses
  claim has_counted(self, old self, Planner.consult_edge.calls.size)

  // It fails just if a node is unknown, a check has gone wrong, or it needs an open question's
  // answer.
  claim fails
    == (not @roadmap.has_node(start)
      or not @roadmap.has_node(goal)
      or has_edge_check_gone_wrong(old @roadmap)
      or fails Unanswered(_))
  claim if fails Unanswered { edges } { is_held_up(@roadmap, start, goal, edges) }
  claim if fails Refusal(refusal) and not Planner.consult_edge failed _ {
    names_unknown_end(refusal, @roadmap, start, goal) or names_fault_in_check(refusal, old @roadmap)
  }

  loop {
    decreases unasked_count(@roadmap)
    invariant is_under_way(self, old self, start, goal)

    match @next(start, goal, strategy) {
      :check(question) => @answer(question.edge, @consult_edge(question, check)) catch failure {
        @withdraw(question.edge)
        fail failure
      }
      :waiting(edges) => fail Unanswered { edges }
      :found(route) => return route
      :unreachable => return none
    }
  }
}

// The same with node checks, so `check_edge` is only called once `check_node` has found every node
// of the edge's route clear. If either check fails, this withdraws just that question and fails.
pub fn Planner.find_route_with_nodes<E>(
  edit self,
  start: Int,
  goal: Int,
  check_node: fn(Int) -> NodeAnswer fails E,
  check_edge: fn(Question) -> Answer fails E,
  strategy: Strategy = default_strategy,
) -> Route? fails Refusal | UnansweredWithNodes | E {
  claim @roadmap.keeps_answers(old @roadmap)
  claim if succeeds { is_verdict(result, @roadmap, start, goal, :nodes_and_edges) }

  // Each question is the one that a step has just put, about a route that's best at that moment.
  claim before Planner.consult_node(now, node) {
    last Planner.next_with_nodes(_, start, goal, strategy) returned :check_node(node)
      and now.roadmap.is_node_on_best_route(node, start, goal)
      and has_recorded_edges(now.roadmap, old @roadmap, none)
      and has_recorded_nodes(now.roadmap, old @roadmap, node)
  }

  claim before Planner.consult_edge(now, question) {
    last Planner.next_with_nodes(_, start, goal, strategy) returned :check_edge(question)
      and now.roadmap.is_edge_on_best_route(question.edge, start, goal, :nodes_and_edges)
      and has_recorded_edges(now.roadmap, old @roadmap, question.edge)
      and has_recorded_nodes(now.roadmap, old @roadmap, none)
  }

  // Nothing is asked about twice, whether the first time was before this call or in it.
  claim before Planner.consult_node(_, node) {
    is_new_node(node, old @roadmap) and not has_either_gone_wrong(old @roadmap)
  }

  claim before Planner.consult_edge(_, question) {
    is_new_edge(question.edge, old @roadmap) and not has_either_gone_wrong(old @roadmap)
  }

  claim if (old @roadmap).settles(start, goal, :nodes_and_edges) {
    Planner.consult_node never called and Planner.consult_edge never called
  }

  claim has_recorded_edges(@roadmap, old @roadmap, none)
  claim has_recorded_nodes(@roadmap, old @roadmap, none)
  claim has_counted(
    self,
    old self,
    Planner.consult_node.calls.size + Planner.consult_edge.calls.size,
  )

  // It fails just if a node is unknown, a check has gone wrong, or it needs an open question's
  // answer.
  claim fails
    == (not @roadmap.has_node(start)
      or not @roadmap.has_node(goal)
      or has_either_gone_wrong(old @roadmap)
      or fails UnansweredWithNodes(_))
  claim if fails UnansweredWithNodes { nodes, edges } {
    is_held_up_with_nodes(@roadmap, start, goal, nodes, edges)
  }

  claim if fails Refusal(refusal)
      and not Planner.consult_node failed _
      and not Planner.consult_edge failed _ {
    names_unknown_end(refusal, @roadmap, start, goal) or names_fault_in_check(refusal, old @roadmap)
  }

  loop {
    decreases unasked_count(@roadmap)
    invariant is_under_way_with_nodes(self, old self, start, goal)

    match @next_with_nodes(start, goal, strategy) {
      :check_node(node) => @answer_node(node, @consult_node(node, check_node)) catch failure {
        @withdraw_node(node)
        fail failure
      }
      :check_edge(question) => @answer(
        question.edge,
        @consult_edge(question, check_edge),
      ) catch failure {
        @withdraw(question.edge)
        fail failure
      }
      :waiting(nodes, edges) => fail UnansweredWithNodes { nodes, edges }
      :found(route) => return route
      :unreachable => return none
    }
  }
}

// Says what to do next to get from start to goal. Each question is put only once, so answer it or
// withdraw it. Until you do, further calls propose the best route's other edges.
pub fn Planner.next(edit self, start: Int, goal: Int, strategy: Strategy = default_strategy) -> Step
    fails Refusal {
  claim terminates
  claim succeeds == (@roadmap.has_node(start) and @roadmap.has_node(goal))
  claim if fails refusal { names_unknown_end(refusal, @roadmap, start, goal) }
  claim if succeeds and result is :check(question) {
    (old @roadmap).edge_statuses.get(question.edge) == :unasked
      and @roadmap.has_edge_update(old @roadmap, question.edge, :asked)
      and @roadmap.is_edge_on_best_route(question.edge, start, goal, :edges)
  } else {
    @roadmap == old @roadmap
  }

  claim if succeeds and result is :check(question) {
    @edge_questions.has_put(old @edge_questions, question.edge)
  } else {
    identical(@edge_questions, old @edge_questions)
  }

  claim identical(@node_questions, old @node_questions)
  claim has_counted(self, old self, Int(succeeds and result is :check(_)))
  claim if succeeds { is_justified(result, old self, start, goal, strategy) }
  claim if succeeds and (old @roadmap).settles(start, goal, :edges) {
    result is :found(_) | :unreachable
  }

  claim if succeeds and (old @roadmap).has_asked_enough(start, goal, :edges) {
    result is not :check(_)
  }

  route = @tentative_route(start, goal) else return :unreachable
  proof roadmap.best_is_furthest_along(@roadmap, route, start, goal, :edges)

  if strategies.choose_edge(strategy, @roadmap, route.edges, @question_count) is some(edge) {
    question = @ask_edge(edge)
    proof edge_progress_keeps_best(old @roadmap, @roadmap, edge, route, start, goal, :edges)
    return :check(question)
  }

  unanswered = route.edges.filter(edge => not @roadmap.is_edge_checked(edge))
  if unanswered.is_empty() { :found(route) } else { :waiting(unanswered) }
}

// The same with node checks. It asks about the best route's start, its goal and then its other
// nodes, and only about an edge once all of those are answered as clear.
pub fn Planner.next_with_nodes(
  edit self,
  start: Int,
  goal: Int,
  strategy: Strategy = default_strategy,
) -> StepWithNodes fails Refusal {
  claim terminates
  claim succeeds == (@roadmap.has_node(start) and @roadmap.has_node(goal))
  claim if fails refusal { names_unknown_end(refusal, @roadmap, start, goal) }
  claim if succeeds and result is :check_node(node) {
    (old @roadmap).node_statuses.get(node) == :unasked
      and @roadmap.has_node_update(old @roadmap, node, :asked)
      and @roadmap.is_node_on_best_route(node, start, goal)
  } else if succeeds and result is :check_edge(question) {
    (old @roadmap).edge_statuses.get(question.edge) == :unasked
      and @roadmap.has_edge_update(old @roadmap, question.edge, :asked)
      and @roadmap.is_edge_on_best_route(question.edge, start, goal, :nodes_and_edges)
  } else {
    @roadmap == old @roadmap
  }

  claim if succeeds and result is :check_node(node) {
    @node_questions.has_put(old @node_questions, node)
  } else {
    identical(@node_questions, old @node_questions)
  }

  claim if succeeds and result is :check_edge(question) {
    @edge_questions.has_put(old @edge_questions, question.edge)
  } else {
    identical(@edge_questions, old @edge_questions)
  }

  claim has_counted(self, old self, Int(succeeds and result is :check_node(_) | :check_edge(_)))
  claim if succeeds {
    is_justified_with_nodes(result, old self, start, goal, strategy)
  }

  claim if succeeds and (old @roadmap).settles(start, goal, :nodes_and_edges) {
    result is :found(_) | :unreachable
  }

  claim if succeeds and (old @roadmap).has_asked_enough(start, goal, :nodes_and_edges) {
    result is not :check_node(_) | :check_edge(_)
  }

  route = @tentative_route_with_nodes(start, goal) else return :unreachable
  proof roadmap.best_is_furthest_along(@roadmap, route, start, goal, :nodes_and_edges)

  if strategies.choose_node(strategy, @roadmap, route.nodes, @question_count) is some(node) {
    @ask_node(node)
    proof node_progress_keeps_best(old @roadmap, @roadmap, node, route, start, goal)
    return :check_node(node)
  }

  // No node of the route is unasked or blocked, so they're all clear unless one is being checked.
  nodes = route.nodes.filter(node => @roadmap.node_statuses[node] is :asked)
  if nodes.is_empty()
      and strategies.choose_edge(strategy, @roadmap, route.edges, @question_count) is some(edge) {
    question = @ask_edge(edge)
    proof edge_progress_keeps_best(
      old @roadmap,
      @roadmap,
      edge,
      route,
      start,
      goal,
      :nodes_and_edges,
    )
    return :check_edge(question)
  }

  edges = route.edges.filter(edge => @roadmap.edge_statuses[edge] is :asked)
  if nodes.is_empty() and edges.is_empty() { :found(route) } else { :waiting(nodes, edges) }
}

// Returns the route that's cheapest if every unchecked edge has its optimistic cost, or none if the
// goal is unreachable. It may turn out to be blocked, but no final route will cost less.
pub fn Planner.tentative_route(edit self, start: Int, goal: Int) -> Route? fails Refusal {
  claim terminates
  claim succeeds == (@roadmap.has_node(start) and @roadmap.has_node(goal))
  claim if fails refusal { names_unknown_end(refusal, @roadmap, start, goal) }
  claim @roadmap == old @roadmap
  claim if succeeds { is_tentative(result, @roadmap, start, goal, :edges) }

  @best_route(start, goal, :edges)
}

// The same with node checks, which count as well as edge checks when routes tie.
pub fn Planner.tentative_route_with_nodes(edit self, start: Int, goal: Int) -> Route?
    fails Refusal {
  claim terminates
  claim succeeds == (@roadmap.has_node(start) and @roadmap.has_node(goal))
  claim if fails refusal { names_unknown_end(refusal, @roadmap, start, goal) }
  claim @roadmap == old @roadmap
  claim if succeeds {
    is_tentative(result, @roadmap, start, goal, :nodes_and_edges)
  }

  @best_route(start, goal, :nodes_and_edges)
}

// Records an edge's true cost, or that it's blocked, whether or not you were asked. It refuses a
// cost below the optimistic one, and an answer that differs from one that hasn't been withdrawn.
// It can't tell that an answer is out of date, as `answer_question` can.
pub fn Planner.answer(edit self, edge: Int, answer: Answer) fails Refusal {
  claim terminates
  claim succeeds == (old @roadmap).accepts_edge_answer(edge, answer)
  claim if fails refusal { names_fault_in_answer(refusal, @roadmap, edge, answer) }
  claim if succeeds {
    @roadmap.has_edge_update(old @roadmap, edge, :answered(answer))
  }

  claim if fails or @roadmap == old @roadmap { identical(self, old self) }

  if @status(edge) == :answered(answer) { return }
  @roadmap.refuse_bad_edge_answer(edge, answer)
  @set_edge_status(edge, :answered(answer))
}

// Records that a node is clear or blocked, whether or not you were asked. It refuses an answer that
// differs from one that hasn't been withdrawn. The node's edges keep their own answers.
pub fn Planner.answer_node(edit self, node: Int, answer: NodeAnswer) fails Refusal {
  claim terminates
  claim match (old @roadmap).node_statuses.get(node) {
    none => fails :unknown_node(node)
    some(:answered(earlier)) if earlier != answer => fails :node_already_answered(node)
    else => succeeds and @roadmap.has_node_update(old @roadmap, node, :answered(answer))
  }

  claim if fails or @roadmap == old @roadmap { identical(self, old self) }

  if @node_status(node) == :answered(answer) { return }
  @roadmap.refuse_bad_node_answer(node, answer)
  @set_node_status(node, :answered(answer))
}

// Names the last question that was put about an edge. Call this straight after the step that asks,
// and not when your check ends, since the edge may have been asked about again by then.
pub fn Planner.question_id(self, edge: Int) -> QuestionId fails Refusal {
  claim terminates
  claim if not @roadmap.has_edge(edge) {
    fails :unknown_edge(edge)
  } else if @edge_questions.put_count(edge) == 0 {
    fails :unknown_question(edge)
  } else {
    succeeds and result.edge == edge and result.number == @edge_questions.put_count(edge)
  }

  @roadmap.refuse_unknown_edge(edge)
  number = @edge_questions.latest(edge)
  if number == 0 { fail :unknown_question(edge) }
  QuestionId { edge, number }
}

// The same as `question_id`, for a node.
pub fn Planner.node_question_id(self, node: Int) -> NodeQuestionId fails Refusal {
  claim terminates
  claim if not @roadmap.has_node(node) {
    fails :unknown_node(node)
  } else if @node_questions.put_count(node) == 0 {
    fails :unknown_node_question(node)
  } else {
    succeeds and result.node == node and result.number == @node_questions.put_count(node)
  }

  @roadmap.refuse_unknown_node(node)
  number = @node_questions.latest(node)
  if number == 0 { fail :unknown_node_question(node) }
  NodeQuestionId { node, number }
}

// The same as `answer`, for the question that you name. It refuses one that was never put, and one
// whose edge has been withdrawn since, whatever has happened to the edge after that.
pub fn Planner.answer_question(edit self, id: QuestionId, answer: Answer) fails Refusal {
  claim terminates
  claim if not @roadmap.has_edge(id.edge) {
    fails :unknown_edge(id.edge)
  } else if (old @edge_questions).is_withdrawn(id.edge, id.number) {
    fails :out_of_date(id.edge)
  } else if not (old @edge_questions).is_current(id.edge, id.number) {
    fails :unknown_question(id.edge)
  } else {
    succeeds == (old @roadmap).accepts_edge_answer(id.edge, answer)
      and if fails refusal { names_fault_in_answer(refusal, @roadmap, id.edge, answer) }
  }

  claim if succeeds {
    @roadmap.has_edge_update(old @roadmap, id.edge, :answered(answer))
  }

  claim if fails or @roadmap == old @roadmap { identical(self, old self) }

  @roadmap.refuse_unknown_edge(id.edge)
  match @edge_questions.standing(id.edge, id.number) {
    :never_put => fail :unknown_question(id.edge)
    :withdrawn => fail :out_of_date(id.edge)
    :current => @answer(id.edge, answer)
  }
}

// The same as `answer_question`, for a node.
pub fn Planner.answer_node_question(edit self, id: NodeQuestionId, answer: NodeAnswer)
    fails Refusal {
  claim terminates
  claim match (old @roadmap).node_statuses.get(id.node) {
    none => fails :unknown_node(id.node)
    some(_) if (old @node_questions).is_withdrawn(id.node, id.number) =>
      fails :node_out_of_date(id.node)
    some(_) if not (old @node_questions).is_current(id.node, id.number) =>
      fails :unknown_node_question(id.node)
    some(:answered(earlier)) if earlier != answer => fails :node_already_answered(id.node)
    else => succeeds and @roadmap.has_node_update(old @roadmap, id.node, :answered(answer))
  }

  claim if fails or @roadmap == old @roadmap { identical(self, old self) }

  @roadmap.refuse_unknown_node(id.node)
  match @node_questions.standing(id.node, id.number) {
    :never_put => fail :unknown_node_question(id.node)
    :withdrawn => fail :node_out_of_date(id.node)
    :current => @answer_node(id.node, answer)
  }
}

// Forgets an edge's answer, or a question that you won't answer, so that it can be asked again.
pub fn Planner.withdraw(edit self, edge: Int) fails Refusal {
  claim terminates
  claim if @roadmap.has_edge(edge) { succeeds } else { fails :unknown_edge(edge) }
  claim if succeeds { @roadmap.has_edge_update(old @roadmap, edge, :unasked) }
  claim if succeeds { @edge_questions.has_withdrawn(old @edge_questions, edge) }
  claim if fails or @roadmap == old @roadmap { identical(self, old self) }

  if @status(edge) is :unasked { return }
  @edge_questions.withdraw(edge)
  @set_edge_status(edge, :unasked)
}

// Forgets a node's answer, or a question that you won't answer, so that it can be asked again.
pub fn Planner.withdraw_node(edit self, node: Int) fails Refusal {
  claim terminates
  claim if @roadmap.has_node(node) { succeeds } else { fails :unknown_node(node) }
  claim if succeeds { @roadmap.has_node_update(old @roadmap, node, :unasked) }
  claim if succeeds { @node_questions.has_withdrawn(old @node_questions, node) }
  claim if fails or @roadmap == old @roadmap { identical(self, old self) }

  if @node_status(node) is :unasked { return }
  @node_questions.withdraw(node)
  @set_node_status(node, :unasked)
}

// Changes an edge's optimistic cost, and keeps its answer or its open question. It refuses a
// negative cost, and one above a true cost that hasn't been withdrawn.
pub fn Planner.revise(edit self, edge: Int, optimistic_cost: Int) fails Refusal {
  claim terminates
  claim succeeds == (old @roadmap).accepts_revision(edge, optimistic_cost)
  claim if fails refusal {
    names_fault_in_revision(refusal, @roadmap, edge, optimistic_cost)
  }

  claim if succeeds { @roadmap.has_revision(old @roadmap, edge, optimistic_cost) }
  claim if fails or @roadmap == old @roadmap { identical(self, old self) }

  if @roadmap.edges.get(edge)?.optimistic_cost == optimistic_cost { return }
  @roadmap.revise(edge, optimistic_cost)

  // The search's estimates rest on the old cost. The next query starts a new one, so many revisions
  // in a row cost no more searching than one does.
  @search = none
}

// Says whether an edge is unasked, has an open question or has an answer.
pub fn Planner.status(self, edge: Int) -> Status fails Refusal {
  claim terminates
  claim if @roadmap.edge_statuses.get(edge) is some(status) {
    succeeds and result == status
  } else {
    fails :unknown_edge(edge)
  }

  @roadmap.edge_status(edge)
}

// The same for a node.
pub fn Planner.node_status(self, node: Int) -> NodeStatus fails Refusal {
  claim terminates
  claim if @roadmap.node_statuses.get(node) is some(status) {
    succeeds and result == status
  } else {
    fails :unknown_node(node)
  }

  @roadmap.node_status(node)
}
