fn one_edge() -> Roadmap { Roadmap(2, [Edge { from: 0, to: 1, optimistic_cost: 10 }]) }

test "an edge has to join nodes that exist" {
  node = each(-1, 2, Int.max_value())
  expect Roadmap(2, [Edge { from: node, to: 1, optimistic_cost: 1 }]) fails :unknown_node(_)
  expect Roadmap(2, [Edge { from: 0, to: node, optimistic_cost: 1 }]) fails :unknown_node(_)
}

test "an optimistic cost can be zero, but not negative" {
  free = Edge { from: 0, to: 1, optimistic_cost: 0 }
  expect Roadmap(2, [free, Edge { ..free, optimistic_cost: -1 }]) fails :negative_cost(1)
}

// Records an answer as the planner does, unless it's refused.
fn Roadmap.answer_edge(edit self, edge: Int, answer: Answer) {
  @refuse_bad_edge_answer(edge, answer)
  @set_edge_status(edge, :answered(answer))
}

test "a true cost below the optimistic one is refused" {
  var roadmap = one_edge()
  expect roadmap.answer_edge(0, :cost(9)) fails :below_optimistic(0, 9, 10)
  expect roadmap.edge_status(0) == :unasked
}

test "an answer can be repeated, but only changed once it's withdrawn" {
  answer = each(Answer.cost(10), Answer.cost(11), Answer.blocked)
  var roadmap = one_edge()
  roadmap.answer_edge(0, answer)
  roadmap.answer_edge(0, answer)
  expect roadmap.answer_edge(0, :cost(12)) fails :already_answered(0)
  expect roadmap.edge_status(0) == :answered(answer)

  roadmap.set_edge_status(0, :unasked)
  expect roadmap.edge_status(0) == :unasked
  roadmap.answer_edge(0, :cost(12))
  expect roadmap.edge_status(0) == :answered(:cost(12))
}

test "an edge that doesn't exist is refused" {
  edge = each(-1, 1)
  var roadmap = one_edge()
  expect roadmap.edge_status(edge) fails :unknown_edge(_)
  expect roadmap.answer_edge(edge, :blocked) fails :unknown_edge(_)
  expect roadmap.refuse_unknown_edge(edge) fails :unknown_edge(_)
}
