// Terms for the claims about whole queries. The calls of `consult` and `consult_node` that they
// speak of are those that the query has made so far.

part of lazypath

// Whether the edge check's answers are recorded, apart from one that had to be refused, and no
// other edge has changed but the one that's being asked about.
spec fn has_recorded(now: Roadmap, earlier: Roadmap, pending: Int?) -> Bool {
  now.edges == earlier.edges
    and (every Planner.consult(_, question) returned answer {
      now.statuses.get(question.edge)
        == if earlier.accepts(question.edge, answer) {
          Status.answered(answer)
        } else {
          Status.unasked
        }
    })
    and every edge, status in earlier.statuses {
      now.statuses.get(edge) == status
        or pending == edge
        or any Planner.consult(_, question) returned _ { question.edge == edge }
    }
}

// The same for the node check, whose answers are never refused.
spec fn has_recorded_nodes(now: Roadmap, earlier: Roadmap, pending: Int?) -> Bool {
  now.node_count() == earlier.node_count()
    and (every Planner.consult_node(_, node) returned answer {
      now.node_statuses.get(node) == NodeStatus.answered(answer)
    })
    and every node, status in earlier.node_statuses {
      now.node_statuses.get(node) == status
        or pending == node
        or any Planner.consult_node(_, asked) returned _ { asked == node }
    }
}

// Whether the edge check has failed, or given an answer that has to be refused.
spec fn has_gone_wrong(earlier: Roadmap) -> Bool {
  Planner.consult failed _
    or any Planner.consult(_, question) returned answer {
      not earlier.accepts(question.edge, answer)
    }
}

spec fn has_either_gone_wrong(earlier: Roadmap) -> Bool {
  Planner.consult_node failed _ or has_gone_wrong(earlier)
}

spec fn keeps_questions(now: Planner, earlier: Planner) -> Bool {
  now.edge_questions.extends(earlier.edge_questions)
    and now.node_questions.extends(earlier.node_questions)
}
