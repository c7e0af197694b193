# Notes

## Rules that must always hold
1. A final route leads from my start to my goal, and I have checked every edge of it and found it
   clear. With node checks, the same goes for every node of it, both ends included.
2. No other route could be cheaper than a final one, whatever the unchecked nodes and edges turn out
   to be.
3. No route that I'm given touches a node that I said is blocked, and I'm told that the goal is
   unreachable only if every route has a node or an edge that I said is blocked.
4. I'm never asked about a node or an edge twice, unless it was withdrawn in between.
5. My answers are remembered, across queries, until I withdraw them. A node's answer never implies,
   contradicts or erases an edge's, nor the other way round.
6. A true cost below the optimistic one is refused, whether the answer or the revision comes second.
   A refused call changes nothing.
7. I'm only asked about a node or an edge of a route that's currently cheapest, and not at all if my
   answers already settle the query, or the checks that I'm running could.
8. Which edge of that route I'm asked about is decided by the strategy that I chose. So is which
   node, after the start and then the goal.
9. No call panics or runs forever, unless my own check does, or memory runs out.
10. With node checks, I never pay for an edge check until its route's nodes are all clear. Without
    them, no node is asked about or waited for.
11. A revision never makes me pay again for a check that I've already done. The edge keeps its answer
    or its open question, and nothing is asked.
12. Revising one edge changes only its optimistic cost, and nothing about any other edge or any node.
    Every later query and answer goes by the new cost, even after a withdrawal.
13. If I never revise, revisions cost me nothing: my questions, routes and speed are the same.
14. An answer that names a withdrawn question never changes anything. It's refused as out of date,
    before any refusal for its cost or for a contradiction.
15. Naming a question that hasn't been withdrawn never costs me an answer that would be accepted
    without the name.
16. If I name no question, names cost me nothing: my questions, routes and speed are the same.

## Other rules
- A question that has no answer yet isn't put again. The planner proposes another node or edge of
  the best route, or says that it's waiting. A caller who gives up on a question withdraws it.
- If a check fails or its answer is refused, a whole query withdraws that question itself, and no
  other. So a retry asks about that node or edge again.
- A node or an edge can be answered without having been asked about, so answers can be loaded from
  elsewhere.
- An answer that names an unknown edge or node is refused for that, and not for its question.
- A whole query's questions are numbered along with those of single steps, and can be named too.
- A final route may change to one that ties with it, after a different query or a change to any node
  or edge.
- The number of checks isn't the fewest possible. The planner asks only about a best route, and the
  caller's strategy picks the node or the edge.
- Costs are whole numbers, so that rounding never decides whether a route is cheapest, or whether an
  answer is below the optimistic cost. A node has no cost.
- A whole query fails as unanswered if it can ask nothing until questions that single steps have put
  are answered. It doesn't check a route that ties with theirs instead.
- A question gives an edge's ends as they were declared, whichever way the route crosses it.
- Loops and parallel edges are allowed. A route from a node to itself has no edges. It's final unless
  that node is blocked, or the query has node checks and the node has no answer yet.
- Nodes and edges can't be added or removed once the planner is made.
- A revision that names an unknown edge and a negative cost is refused for the edge.
- `:alternate` takes its turn from `question_count`, so a later query may begin at either end.
- `question_count` counts questions about nodes and edges together. It counts one again if it's put
  after a withdrawal, and doesn't count an answer that wasn't asked for.
