// Terms for the claims about whole queries. The calls of `consult_edge` and `consult_node` that
// they speak of are those that the query has made so far.

part of lazypath

spec fn is_verdict(route: Route?, known: Roadmap, start: Int, goal: Int, checks: Checks) -> Bool {
  if route is some(found) {
    known.is_final(found, start, goal, checks) and has_no_repeats(found.nodes)
  } else {
    known.is_unreachable(start, goal)
  }
}

// Whether an edge was unasked when the query began, and hasn't been checked since.
spec fn is_new_edge(edge: Int, earlier: Roadmap) -> Bool {
  earlier.edge_statuses.get(edge) == :unasked
    and every Planner.consult_edge(_, question) returned _ { question.edge != edge }
}

// The same for a node.
spec fn is_new_node(node: Int, earlier: Roadmap) -> Bool {
  earlier.node_statuses.get(node) == :unasked
    and every Planner.consult_node(_, asked) returned _ { asked != node }
}

// Whether the edge check's answers are recorded, apart from one that had to be refused, and no
// other edge has changed but the one that's being asked about.
spec fn has_recorded_edges(now: Roadmap, earlier: Roadmap, pending: Int?) -> Bool {
  now.edges == earlier.edges
    and (every Planner.consult_edge(_, question) returned answer {
      now.edge_statuses.get(question.edge)
        == if earlier.accepts_edge_answer(question.edge, answer) {
          Status.answered(answer)
        } else {
          Status.unasked
        }
    })
    and every edge, status in earlier.edge_statuses {
      now.edge_statuses.get(edge) == status
        or pending == edge
        or any Planner.consult_edge(_, question) returned _ { question.edge == edge }
    }
}

// The same for the node check, whose answers are never refused.
spec fn has_recorded_nodes(now: Roadmap, earlier: Roadmap, pending: Int?) -> Bool {
  now.node_count() == earlier.node_count()
    and (every Planner.consult_node(_, node) returned answer {
      now.node_statuses.get(node) == NodeStatus.answered(answer)
    })
    and every node, status in earlier.node_statuses {
      now.node_statuses.get(node) == status
        or pending == node
        or any Planner.consult_node(_, asked) returned _ { asked == node }
    }
}

// Whether the edge check has failed, or given an answer that has to be refused.
spec fn has_edge_check_gone_wrong(earlier: Roadmap) -> Bool {
  Planner.consult_edge failed _
    or any Planner.consult_edge(_, question) returned answer {
      not earlier.accepts_edge_answer(question.edge, answer)
    }
}

spec fn has_either_gone_wrong(earlier: Roadmap) -> Bool {
  Planner.consult_node failed _ or has_edge_check_gone_wrong(earlier)
}

// What holds each time around `find_route`'s loop.
spec fn is_under_way(now: Planner, earlier: Planner, start: Int, goal: Int) -> Bool {
  has_recorded_edges(now.roadmap, earlier.roadmap, none)
    and not has_edge_check_gone_wrong(earlier.roadmap)
    and has_counted(now, earlier, Planner.consult_edge.calls.size)
    and if earlier.roadmap.settles(start, goal, :edges) { now.roadmap == earlier.roadmap }
}

// The same for `find_route_with_nodes`.
spec fn is_under_way_with_nodes(now: Planner, earlier: Planner, start: Int, goal: Int) -> Bool {
  has_recorded_edges(now.roadmap, earlier.roadmap, none)
    and has_recorded_nodes(now.roadmap, earlier.roadmap, none)
    and not has_either_gone_wrong(earlier.roadmap)
    and has_counted(now, earlier, Planner.consult_node.calls.size + Planner.consult_edge.calls.size)
    and if earlier.roadmap.settles(start, goal, :nodes_and_edges) { now.roadmap == earlier.roadmap }
}

// Each question lowers this, so a whole query has to end.
spec fn unasked_count(known: Roadmap) -> Int {
  known.node_statuses.count(status => status is :unasked)
    + known.edge_statuses.count(status => status is :unasked)
}
