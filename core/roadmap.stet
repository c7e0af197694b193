// A graph, and what the caller has been asked and has answered about each of its nodes and edges.

// An edge can be crossed both ways at the same cost unless it's one-way, and a single answer covers
// both. Its true cost is never less than its optimistic cost.
pub data Edge { from: Int, to: Int, optimistic_cost: Int, is_one_way: Bool = false }

// Whether the edge can be crossed in that direction.
pub fn Edge.leads(self, from: Int, to: Int) -> Bool {
  (@from == from and @to == to) or (not @is_one_way and @from == to and @to == from)
}

pub fn Edge.other_end(self, node: Int) -> Int {
  if node == @from { @to } else { @from }
}

// What checking an edge showed.
pub type Answer = cost(Int) | blocked

// What checking a node showed.
pub type NodeAnswer = clear | blocked

pub type StatusOf<A> = unasked | asked | answered(A)
pub type Status = StatusOf<Answer>
pub type NodeStatus = StatusOf<NodeAnswer>

// What a query needs answers for.
pub type Checks = edges | nodes_and_edges

// edges[i] leads from nodes[i] to nodes[i + 1]. The cost is wide enough that it can't overflow.
pub data Route { nodes: List<Int>, edges: List<Int>, cost: i128 }

// Why a call was refused.
pub type Refusal =
  | unknown_node(Int)
  | unknown_edge(Int)
  | negative_cost(edge: Int)
  | below_optimistic(edge: Int, cost: Int, optimistic_cost: Int)
  | already_answered(edge: Int)
  | node_already_answered(node: Int)
  | unknown_question(edge: Int)
  | unknown_node_question(node: Int)
  | out_of_date(edge: Int)
  | node_out_of_date(node: Int)

Refusal is Shown {
  fn text(self) -> Text {
    match self {
      :unknown_node(node) => "there's no node {node}"
      :unknown_edge(edge) => "there's no edge {edge}"
      :negative_cost(edge) => "edge {edge} has a negative optimistic cost"
      :below_optimistic(edge, cost, optimistic_cost) =>
        "edge {edge} can't cost {cost}, which is below its optimistic cost of {optimistic_cost}"
      :already_answered(edge) => "edge {edge} has a different answer, so withdraw that first"
      :node_already_answered(node) => "node {node} has a different answer, so withdraw that first"
      :unknown_question(edge) => "no such question was put about edge {edge}"
      :unknown_node_question(node) => "no such question was put about node {node}"
      :out_of_date(edge) => "this answer is out of date, since edge {edge} has been withdrawn"
      :node_out_of_date(node) => "this answer is out of date, since node {node} has been withdrawn"
    }
  }
}

pub type Roadmap {
  pub readonly edges: List<Edge>,
  pub readonly edge_statuses: List<Status>,
  pub readonly node_statuses: List<NodeStatus>,
  // For each node, the edges that have an end there, whichever way they lead.
  pub readonly touching: List<List<Int>>,
}
  claim @edge_statuses.size == @edges.size
  claim @node_statuses.size == @touching.size
  claim every edge in @edges {
    0 <= edge.from < @touching.size and 0 <= edge.to < @touching.size and edge.optimistic_cost >= 0
  }
  claim every id, edge in @edges { @touching[edge.from].has(id) and @touching[edge.to].has(id) }
  claim every node, ids in @touching {
    every id in ids {
      0 <= id < @edges.size and (@edges[id].from == node or @edges[id].to == node)
    }
  }
  claim every id, status in @edge_statuses {
    if status is :answered(:cost(cost)) { cost >= @edges[id].optimistic_cost }
  }

pub fn Roadmap.new(node_count: Size, edges: [Edge]) -> Roadmap fails Refusal {
  claim succeeds == every edge in edges {
    0 <= edge.from < node_count and 0 <= edge.to < node_count and edge.optimistic_cost >= 0
  }

  claim if succeeds { result.edges == edges and result.node_count() == node_count }
  claim if succeeds {
    (every status in result.edge_statuses { status is :unasked })
      and (every status in result.node_statuses { status is :unasked })
  }

  var touching = List.filled(node_count, List<Int>())
  for id, edge in edges {
    if not 0 <= edge.from < node_count { fail :unknown_node(edge.from) }
    if not 0 <= edge.to < node_count { fail :unknown_node(edge.to) }
    if edge.optimistic_cost < 0 { fail :negative_cost(id) }
    touching[edge.from].push(id)
    touching[edge.to].push(id)
  }

  Roadmap {
    edges,
    edge_statuses: List.filled(edges.size, Status.unasked),
    node_statuses: List.filled(node_count, NodeStatus.unasked),
    touching,
  }
}

pub fn Roadmap.edge_status(self, edge: Int) -> Status fails Refusal {
  @edge_statuses.get(edge) else fail :unknown_edge(edge)
}

pub fn Roadmap.node_status(self, node: Int) -> NodeStatus fails Refusal {
  @node_statuses.get(node) else fail :unknown_node(node)
}

// The least that an edge could cost, given its answer so far, or none if it's blocked.
pub fn Roadmap.least_cost(self, edge: Int) -> Int? {
  proved require @has_edge(edge)
  claim result == @best_case(edge)

  match @edge_statuses[edge] {
    :unasked | :asked => @edges[edge].optimistic_cost
    :answered(:cost(cost)) => cost
    :answered(:blocked) => none
  }
}

pub fn Roadmap.is_edge_unasked(self, edge: Int) -> Bool {
  @edge_statuses.get(edge) is some(:unasked)
}

pub fn Roadmap.is_edge_checked(self, edge: Int) -> Bool {
  @edge_statuses.get(edge) is some(:answered(_))
}

pub fn Roadmap.is_node_blocked(self, node: Int) -> Bool {
  @node_statuses.get(node) is some(:answered(:blocked))
}

// Whether an edge is being checked, or was found to cost just what was hoped.
pub fn Roadmap.is_edge_on_track(self, edge: Int) -> Bool {
  proved require @has_edge(edge)

  @edge_statuses[edge] is :asked
    or @edge_statuses[edge] == :answered(:cost(@edges[edge].optimistic_cost))
}

pub fn Roadmap.refuse_unknown_edge(self, edge: Int) fails Refusal {
  claim succeeds == @has_edge(edge)

  if not 0 <= edge < @edges.size { fail :unknown_edge(edge) }
}

pub fn Roadmap.refuse_unknown_node(self, node: Int) fails Refusal {
  claim succeeds == @has_node(node)

  if not 0 <= node < @touching.size { fail :unknown_node(node) }
}

pub fn Roadmap.refuse_bad_edge_answer(self, edge: Int, answer: Answer) fails Refusal {
  claim succeeds == @accepts_edge_answer(edge, answer)

  @refuse_unknown_edge(edge)
  optimistic_cost = @edges[edge].optimistic_cost
  if answer is :cost(cost) and cost < optimistic_cost {
    fail :below_optimistic(edge, cost, optimistic_cost)
  }

  if @edge_statuses[edge] is :answered(earlier) and earlier != answer {
    fail :already_answered(edge)
  }
}

pub fn Roadmap.refuse_bad_node_answer(self, node: Int, answer: NodeAnswer) fails Refusal {
  claim succeeds == @accepts_node_answer(node, answer)

  @refuse_unknown_node(node)
  if @node_statuses[node] is :answered(earlier) and earlier != answer {
    fail :node_already_answered(node)
  }
}

// Records a question, an answer or a withdrawal. The caller has already refused a bad one.
pub fn Roadmap.set_edge_status(edit self, edge: Int, status: Status) {
  proved require @allows_edge_status(edge, status)
  claim @has_edge_update(old self, edge, status)

  @edge_statuses[edge] = status
}

pub fn Roadmap.set_node_status(edit self, node: Int, status: NodeStatus) {
  proved require @allows_node_status(node, status)
  claim @has_node_update(old self, node, status)

  @node_statuses[node] = status
}

pub fn Roadmap.revise(edit self, edge: Int, optimistic_cost: Int) fails Refusal {
  claim succeeds == (old self).accepts_revision(edge, optimistic_cost)
  claim if succeeds { @has_revision(old self, edge, optimistic_cost) } else { self == old self }

  status = @edge_status(edge)
  if optimistic_cost < 0 { fail :negative_cost(edge) }
  if status is :answered(:cost(cost)) and cost < optimistic_cost {
    fail :below_optimistic(edge, cost, optimistic_cost)
  }

  @edges[edge].optimistic_cost = optimistic_cost
}

// The package's claims are written in terms of the definitions below. None of them calls the code,
// so a slip there can't change the claims too. That also lets an importer use them to prove that a
// call doesn't panic.

pub spec fn Roadmap.node_count(self) -> Int { @touching.size }

pub spec fn Roadmap.has_node(self, node: Int) -> Bool { 0 <= node < @touching.size }

pub spec fn Roadmap.has_edge(self, edge: Int) -> Bool { 0 <= edge < @edges.size }

// Whether this is the earlier roadmap with one edge's status set, and nothing else changed.
pub spec fn Roadmap.has_edge_update(self, earlier: Roadmap, edge: Int, status: Status) -> Bool {
  0 <= edge < earlier.edge_statuses.size
    and @edges == earlier.edges
    and @touching == earlier.touching
    and @edge_statuses == earlier.edge_statuses.with_item_at(edge, status)
    and @node_statuses == earlier.node_statuses
}

// The same for one node's status.
pub spec fn Roadmap.has_node_update(self, earlier: Roadmap, node: Int, status: NodeStatus) -> Bool {
  0 <= node < earlier.node_statuses.size
    and @edges == earlier.edges
    and @touching == earlier.touching
    and @edge_statuses == earlier.edge_statuses
    and @node_statuses == earlier.node_statuses.with_item_at(node, status)
}

// The same for one edge's optimistic cost.
pub spec fn Roadmap.has_revision(self, earlier: Roadmap, edge: Int, optimistic_cost: Int) -> Bool {
  earlier.edges.get(edge) is some(link)
    and @edges == earlier.edges.with_item_at(edge, Edge { ..link, optimistic_cost })
    and @touching == earlier.touching
    and @edge_statuses == earlier.edge_statuses
    and @node_statuses == earlier.node_statuses
}

// Whether this has the earlier roadmap's edges, and all of its answers.
pub spec fn Roadmap.keeps_answers(self, earlier: Roadmap) -> Bool {
  @edges == earlier.edges
    and (every edge, status in earlier.edge_statuses {
      if status is :answered(_) { @edge_statuses.get(edge) == status }
    })
    and every node, status in earlier.node_statuses {
      if status is :answered(_) { @node_statuses.get(node) == status }
    }
}

pub spec fn Roadmap.accepts_edge_answer(self, edge: Int, answer: Answer) -> Bool {
  0 <= edge < @edges.size
    and (if answer is :cost(cost) { cost >= @edges[edge].optimistic_cost })
    and (if @edge_statuses[edge] is :answered(earlier) { answer == earlier })
}

pub spec fn Roadmap.accepts_node_answer(self, node: Int, answer: NodeAnswer) -> Bool {
  0 <= node < @node_statuses.size
    and (if @node_statuses[node] is :answered(earlier) { answer == earlier })
}

// Whether an edge may be given this status, whether by a withdrawal, a question or an answer.
pub spec fn Roadmap.allows_edge_status(self, edge: Int, status: Status) -> Bool {
  @has_edge(edge) and match status {
    :unasked => true
    :asked => @edge_statuses[edge] is :unasked
    :answered(answer) => @accepts_edge_answer(edge, answer)
  }
}

// The same for a node.
pub spec fn Roadmap.allows_node_status(self, node: Int, status: NodeStatus) -> Bool {
  @has_node(node) and match status {
    :unasked => true
    :asked => @node_statuses[node] is :unasked
    :answered(answer) => @accepts_node_answer(node, answer)
  }
}

pub spec fn Roadmap.accepts_revision(self, edge: Int, optimistic_cost: Int) -> Bool {
  0 <= edge < @edges.size
    and optimistic_cost >= 0
    and (if @edge_statuses[edge] is :answered(:cost(cost)) { cost >= optimistic_cost })
}

// No way over this many edges can cost more, since each cost is an Int.
pub spec fn max_way_cost(edge_count: Int) -> Int { edge_count * (1 << 63) }

pub spec fn Edge.opposite(self, node: Int) -> Int {
  if node == @from { @to } else { @from }
}

pub spec fn Edge.allows(self, hop: (Int, Int)) -> Bool {
  hop == (@from, @to) or (hop == (@to, @from) and not @is_one_way)
}

// Whether a route leads from start to goal along the graph's edges, whatever is known of them.
pub spec fn Roadmap.connects(self, route: Route, start: Int, goal: Int) -> Bool {
  route.nodes.size == route.edges.size + 1
    and route.nodes[0] == start
    and route.nodes[route.edges.size] == goal
    and every i, edge in route.edges {
      @edges.get(edge) is some(link) and link.allows((route.nodes[i], route.nodes[i + 1]))
    }
}

// What `least_cost` has to return.
pub spec fn Roadmap.best_case(self, edge: Int) -> Int? {
  link = try @edges.get(edge)
  match try @edge_statuses.get(edge) {
    :unasked | :asked => link.optimistic_cost
    :answered(:cost(cost)) => cost
    :answered(:blocked) => none
  }
}

pub spec fn Roadmap.may_visit(self, node: Int) -> Bool {
  @node_statuses.get(node) != :answered(:blocked)
}

// Whether a route connects start to goal by nodes and edges that aren't known to be blocked.
pub spec fn Roadmap.is_possible(self, route: Route, start: Int, goal: Int) -> Bool {
  @connects(route, start, goal)
    and (every edge in route.edges { @best_case(edge) is not none })
    and every node in route.nodes { @may_visit(node) }
}

// The least that these edges could cost together. It's only used of a possible route.
pub spec fn Roadmap.least_total(self, edges: [Int]) -> Int {
  edges.sum(edge => @best_case(edge) else 0)
}

pub spec fn Roadmap.is_cheapest(self, route: Route, start: Int, goal: Int) -> Bool {
  @is_possible(route, start, goal)
    and route.cost == @least_total(route.edges)
    and every other: Route {
      if @is_possible(other, start, goal) { route.cost <= @least_total(other.edges) }
    }
}

pub spec fn Roadmap.edge_needs_check(self, edge: Int) -> Bool {
  @edge_statuses.get(edge) is not some(:answered(_))
}

pub spec fn Roadmap.edge_answers_missing(self, edges: [Int]) -> Int {
  edges.count(edge => @edge_needs_check(edge))
}

pub spec fn Roadmap.edge_questions_left(self, edges: [Int]) -> Int {
  edges.count(edge => @edge_statuses.get(edge) == :unasked)
}

pub spec fn Roadmap.node_needs_check(self, node: Int) -> Bool {
  @node_statuses.get(node) is not some(:answered(_))
}

pub spec fn Roadmap.node_answers_missing(self, nodes: [Int], checks: Checks) -> Int {
  if checks is :edges { 0 } else { nodes.count(node => @node_needs_check(node)) }
}

pub spec fn Roadmap.node_questions_left(self, nodes: [Int], checks: Checks) -> Int {
  if checks is :edges { 0 } else { nodes.count(node => @node_statuses.get(node) == :unasked) }
}

pub spec fn Roadmap.questions_left(self, route: Route, checks: Checks) -> Int {
  @edge_questions_left(route.edges) + @node_questions_left(route.nodes, checks)
}

pub spec fn Roadmap.answers_missing(self, route: Route, checks: Checks) -> Int {
  @edge_answers_missing(route.edges) + @node_answers_missing(route.nodes, checks)
}

pub spec fn has_no_repeats(nodes: [Int]) -> Bool {
  every later in 0..nodes.size {
    every earlier in 0..later { nodes[earlier] != nodes[later] }
  }
}

// Whether a route is cheapest and has no cycle, and none that ties with it needs fewer questions,
// or as many questions and fewer answers. Comparing those as tuples would keep an importer from
// proving `must not panic`.
pub spec fn Roadmap.is_best(self, route: Route, start: Int, goal: Int, checks: Checks) -> Bool {
  @is_cheapest(route, start, goal) and has_no_repeats(route.nodes) and every other: Route {
    if @is_possible(other, start, goal) and @least_total(other.edges) == route.cost {
      @questions_left(route, checks) < @questions_left(other, checks)
        or (@questions_left(route, checks) == @questions_left(other, checks)
          and @answers_missing(route, checks) <= @answers_missing(other, checks))
    }
  }
}

// Whether these nodes are all answered as clear, if the query needs that.
pub spec fn Roadmap.are_cleared(self, nodes: [Int], checks: Checks) -> Bool {
  checks is :edges or every node in nodes { @node_statuses.get(node) == :answered(:clear) }
}

// Whether an edge is on a best route that lacks no node's answer.
pub spec fn Roadmap.is_edge_on_best_route(
  self,
  edge: Int,
  start: Int,
  goal: Int,
  checks: Checks,
) -> Bool {
  any route: Route {
    @is_best(route, start, goal, checks)
      and route.edges.has(edge)
      and @are_cleared(route.nodes, checks)
  }
}

pub spec fn Roadmap.is_node_on_best_route(self, node: Int, start: Int, goal: Int) -> Bool {
  any route: Route {
    @is_best(route, start, goal, :nodes_and_edges) and route.nodes.has(node)
  }
}

pub spec fn Roadmap.is_final(self, route: Route, start: Int, goal: Int, checks: Checks) -> Bool {
  @is_cheapest(route, start, goal)
    and @are_cleared(route.nodes, checks)
    and every edge in route.edges { @edge_statuses.get(edge) is some(:answered(:cost(_))) }
}

pub spec fn Roadmap.is_unreachable(self, start: Int, goal: Int) -> Bool {
  every route: Route { not @is_possible(route, start, goal) }
}

// Whether the answers so far are enough for a verdict.
pub spec fn Roadmap.settles(self, start: Int, goal: Int, checks: Checks) -> Bool {
  @is_unreachable(start, goal) or any route: Route { @is_final(route, start, goal, checks) }
}

pub spec fn Roadmap.has_nothing_to_ask(self, route: Route, checks: Checks) -> Bool {
  (every edge in route.edges { @edge_statuses.get(edge) != :unasked })
    and (checks is :edges or every node in route.nodes { @node_statuses.get(node) != :unasked })
}

// Whether a cheapest route has nothing left to ask about, so that the open questions could settle
// the query, if the answers don't already.
pub spec fn Roadmap.has_asked_enough(self, start: Int, goal: Int, checks: Checks) -> Bool {
  any route: Route {
    @is_cheapest(route, start, goal) and @has_nothing_to_ask(route, checks)
  }
}

pub proof fn best_is_furthest_along(
  known: Roadmap,
  best: Route,
  start: Int,
  goal: Int,
  checks: Checks,
) {
  require known.is_best(best, start, goal, checks)
  claim if known.settles(start, goal, checks) { known.is_final(best, start, goal, checks) }
  claim if known.has_asked_enough(start, goal, checks) { known.has_nothing_to_ask(best, checks) }

  prove every other: Route {
    if known.is_final(other, start, goal, checks) {
      known.questions_left(other, checks) == 0
        and known.answers_missing(other, checks) == 0
        and known.answers_missing(best, checks) == 0
    }
  }
}
