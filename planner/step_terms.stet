// Terms for the claims about what a step or a tentative route may say.

part of lazypath

spec fn is_tentative(route: Route?, known: Roadmap, start: Int, goal: Int, checks: Checks) -> Bool {
  if route is some(best) {
    known.is_best(best, start, goal, checks)
  } else {
    known.is_unreachable(start, goal)
  }
}

spec fn is_justified(
  step: Step,
  planner: Planner,
  start: Int,
  goal: Int,
  strategy: Strategy,
) -> Bool {
  known = planner.roadmap
  match step {
    :check(question) => is_due(question, planner, start, goal, strategy, :edges)
    :waiting(edges) => is_held_up(known, start, goal, edges)
    :found(route) => known.is_final(route, start, goal, :edges) and has_no_repeats(route.nodes)
    :unreachable => known.is_unreachable(start, goal)
  }
}

spec fn is_justified_with_nodes(
  step: StepWithNodes,
  planner: Planner,
  start: Int,
  goal: Int,
  strategy: Strategy,
) -> Bool {
  known = planner.roadmap
  match step {
    :check_node(node) => any route: Route {
      known.is_best(route, start, goal, :nodes_and_edges)
        and route.nodes.has(node)
        and strategies.prescribes_node(strategy, known, route.nodes, planner.question_count, node)
    }
    :check_edge(question) => is_due(question, planner, start, goal, strategy, :nodes_and_edges)
    :waiting(nodes, edges) => is_held_up_with_nodes(known, start, goal, nodes, edges)
    :found(route) =>
      known.is_final(route, start, goal, :nodes_and_edges) and has_no_repeats(route.nodes)
    :unreachable => known.is_unreachable(start, goal)
  }
}

// Whether a question is about the edge that the strategy picks from a best route, which lacks no
// node's answer.
spec fn is_due(
  question: Question,
  planner: Planner,
  start: Int,
  goal: Int,
  strategy: Strategy,
  checks: Checks,
) -> Bool {
  known = planner.roadmap
  known.edges.get(question.edge) is some(edge)
    and (question.from, question.to) == (edge.from, edge.to)
    and question.optimistic_cost == edge.optimistic_cost
    and any route: Route {
      known.is_best(route, start, goal, checks)
        and route.edges.has(question.edge)
        and known.are_cleared(route.nodes, checks)
        and strategies.prescribes_edge(
          strategy, known, route.edges, planner.question_count, question.edge,
        )
    }
}

// Whether a best route lacks the answers for just these edges, and all of them have been asked for.
spec fn is_held_up(known: Roadmap, start: Int, goal: Int, edges: [Int]) -> Bool {
  edges.size > 0
    and (every edge in edges { known.edge_statuses.get(edge) == :asked })
    and any route: Route {
      known.is_best(route, start, goal, :edges)
        and edges == route.edges.filter(edge => known.edge_needs_check(edge))
    }
}

// Whether these are a best route's open questions, and nothing else on it may be asked about yet.
spec fn is_held_up_with_nodes(
  known: Roadmap,
  start: Int,
  goal: Int,
  nodes: [Int],
  edges: [Int],
) -> Bool {
  nodes.size + edges.size > 0 and any route: Route {
    known.is_best(route, start, goal, :nodes_and_edges)
      and nodes == route.nodes.filter(node => known.node_needs_check(node))
      and edges == route.edges.filter(edge => known.edge_statuses.get(edge) == :asked)
      and (every node in nodes { known.node_statuses.get(node) == :asked })
      and (nodes.size > 0
        or every edge in route.edges { known.edge_statuses.get(edge) != :unasked })
  }
}

spec fn has_counted(now: Planner, earlier: Planner, questions: Int) -> Bool {
  now.question_count == min(earlier.question_count + questions, Int.max_value())
}
