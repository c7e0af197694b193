// Terms for the claims that a refusal names a fault that the call really has.

part of lazypath

spec fn names_unknown_end(refusal: Refusal, known: Roadmap, start: Int, goal: Int) -> Bool {
  refusal is :unknown_node(node) and (node == start or node == goal) and not known.has_node(node)
}

spec fn names_fault_in_answer(refusal: Refusal, known: Roadmap, edge: Int, answer: Answer) -> Bool {
  link = known.edges.get(edge) else return refusal == :unknown_edge(edge)
  if answer is :cost(cost) and cost < link.optimistic_cost {
    refusal == :below_optimistic(edge, cost, link.optimistic_cost)
  } else {
    refusal == :already_answered(edge)
      and known.edge_statuses.get(edge) is some(:answered(earlier))
      and earlier != answer
  }
}

// The same for one of the answers that a whole query's edge check has given.
spec fn names_fault_in_check(refusal: Refusal, known: Roadmap) -> Bool {
  any Planner.consult_edge(_, question) returned answer {
    names_fault_in_answer(refusal, known, question.edge, answer)
  }
}

spec fn names_fault_in_revision(
  refusal: Refusal,
  known: Roadmap,
  edge: Int,
  optimistic_cost: Int,
) -> Bool {
  status = known.edge_statuses.get(edge) else return refusal == :unknown_edge(edge)
  if optimistic_cost < 0 { return refusal == :negative_cost(edge) }
  status is :answered(:cost(cost))
    and cost < optimistic_cost
    and refusal == :below_optimistic(edge, cost, optimistic_cost)
}
