// The planner's private helpers, which keep its search and its ledgers in step with its roadmap.

part of lazypath

// Carries on with the last search if it was for the same query, and otherwise starts a new one.
fn Planner.best_route(edit self, start: Int, goal: Int, checks: Checks) -> Route? fails Refusal {
  @roadmap.refuse_unknown_node(start)
  @roadmap.refuse_unknown_node(goal)
  var search = match @search.take() {
    some(last) if last.start == start and last.goal == goal and last.checks == checks => last
    else => Search(@roadmap, start, goal, checks)
  }

  route = search.best_route(@roadmap)
  @search = search
  route
}

// These two put a question: they mark it as open, give it a number and count it.
fn Planner.ask_edge(edit self, edge: Int) -> Question {
  proved require @roadmap.edge_statuses.get(edge) == :unasked
  claim @roadmap.has_edge_update(old @roadmap, edge, :asked)

  @set_edge_status(edge, :asked)
  @edge_questions.put(edge)
  @question_count = @question_count.saturating_add(1)
  Edge { from, to, optimistic_cost, .. } = @roadmap.edges[edge]
  Question { edge, from, to, optimistic_cost }
}

fn Planner.ask_node(edit self, node: Int) {
  proved require @roadmap.node_statuses.get(node) == :unasked
  claim @roadmap.has_node_update(old @roadmap, node, :asked)

  @set_node_status(node, :asked)
  @node_questions.put(node)
  @question_count = @question_count.saturating_add(1)
}

// Every change to a status goes through one of these two, which bring the search up to date.
fn Planner.set_edge_status(edit self, edge: Int, status: Status) {
  proved require @roadmap.allows_edge_status(edge, status)
  proved require if status is :unasked { @edge_questions.has_none_current(edge) }
  claim @roadmap.has_edge_update(old @roadmap, edge, status)

  @roadmap.set_edge_status(edge, status)
  if edit @search is some(search) { search.repair_edge(@roadmap, edge, proof_only(old @roadmap)) }
}

fn Planner.set_node_status(edit self, node: Int, status: NodeStatus) {
  proved require @roadmap.allows_node_status(node, status)
  proved require if status is :unasked { @node_questions.has_none_current(node) }
  claim @roadmap.has_node_update(old @roadmap, node, status)

  earlier = @roadmap.node_statuses[node]
  @roadmap.set_node_status(node, status)
  if edit @search is some(search) {
    search.repair_node(@roadmap, node, earlier, proof_only(old @roadmap))
  }
}

// Claims can't name a closure's calls, so a whole query makes them all through these two. They take
// self so that claims can say what was known at the time.
fn Planner.consult_edge<E>(
  self,
  question: Question,
  check: fn(Question) -> Answer fails E,
) -> Answer fails E {
  check(question)
}

fn Planner.consult_node<E>(self, node: Int, check: fn(Int) -> NodeAnswer fails E) -> NodeAnswer
    fails E {
  check(node)
}
