// A graph, and what the caller has been asked and has answered about each of its edges.

// An edge can be crossed both ways at the same cost unless it's one-way, and a single answer covers
// both. Its true cost is never less than its optimistic cost.
pub data Edge { from: Int, to: Int, optimistic_cost: Int, is_one_way: Bool = false }

// Whether the edge can be crossed in that direction.
pub fn Edge.leads(self, from: Int, to: Int) -> Bool {
  (@from == from and @to == to) or (not @is_one_way and @from == to and @to == from)
}

pub fn Edge.other_end(self, node: Int) -> Int {
  if node == @from { @to } else { @from }
}

// What checking an edge showed.
pub type Answer = cost(Int) | blocked

pub type Status = unasked | asked | answered(Answer)

// edges[i] leads from nodes[i] to nodes[i + 1]. The cost is wide enough that it can't overflow.
pub data Route { nodes: List<Int>, edges: List<Int>, cost: i128 }

// Why a call was refused.
pub type Refusal =
  | unknown_node(Int)
  | unknown_edge(Int)
  | negative_cost(edge: Int)
  | below_optimistic(edge: Int, cost: Int, optimistic_cost: Int)
  | already_answered(edge: Int)

Refusal is Shown {
  fn text(self) -> Text {
    match self {
      :unknown_node(node) => "there's no node {node}"
      :unknown_edge(edge) => "there's no edge {edge}"
      :negative_cost(edge) => "edge {edge} has a negative optimistic cost"
      :below_optimistic(edge, cost, optimistic_cost) =>
        "edge {edge} can't cost {cost}, which is below its optimistic cost of {optimistic_cost}"
      :already_answered(edge) => "edge {edge} has a different answer, so withdraw that first"
    }
  }
}

pub type Roadmap {
  pub readonly edges: List<Edge>,
  pub readonly statuses: List<Status>,
  // For each node, the edges that have an end there, whichever way they lead.
  pub readonly touching: List<List<Int>>,
}

pub fn Roadmap.new(node_count: Size, edges: [Edge]) -> Roadmap fails Refusal {
  var touching = List.filled(node_count, List<Int>())
  for id, edge in edges {
    if not 0 <= edge.from < node_count { fail :unknown_node(edge.from) }
    if not 0 <= edge.to < node_count { fail :unknown_node(edge.to) }
    if edge.optimistic_cost < 0 { fail :negative_cost(id) }
    touching[edge.from].push(id)
    touching[edge.to].push(id)
  }

  Roadmap { edges, statuses: List.filled(edges.size, Status.unasked), touching }
}

pub fn Roadmap.node_count(self) -> Size { @touching.size }

pub fn Roadmap.status(self, edge: Int) -> Status fails Refusal {
  @statuses.get(edge) else fail :unknown_edge(edge)
}

// The least that an edge could cost, given its answer so far, or none if it's blocked.
pub fn Roadmap.least_cost(self, edge: Int) -> Int? {
  match @statuses[edge] {
    :unasked | :asked => @edges[edge].optimistic_cost
    :answered(:cost(cost)) => cost
    :answered(:blocked) => none
  }
}

pub fn Roadmap.is_unasked(self, edge: Int) -> Bool { @statuses[edge] is :unasked }

pub fn Roadmap.is_checked(self, edge: Int) -> Bool { @statuses[edge] is :answered(_) }

// Whether an edge was found to cost just what was hoped.
pub fn Roadmap.is_confirmed(self, edge: Int) -> Bool {
  @statuses[edge] == :answered(:cost(@edges[edge].optimistic_cost))
}

pub fn Roadmap.ask(edit self, edge: Int) {
  require @statuses.get(edge) == :unasked

  @statuses[edge] = :asked
}

pub fn Roadmap.answer(edit self, edge: Int, answer: Answer) fails Refusal {
  status = @status(edge)
  optimistic_cost = @edges[edge].optimistic_cost
  if answer is :cost(cost) and cost < optimistic_cost {
    fail :below_optimistic(edge, cost, optimistic_cost)
  }

  if status is :answered(earlier) and earlier != answer { fail :already_answered(edge) }
  @statuses[edge] = :answered(answer)
}

pub fn Roadmap.withdraw(edit self, edge: Int) fails Refusal {
  if not 0 <= edge < @edges.size { fail :unknown_edge(edge) }
  @statuses[edge] = :unasked
}
