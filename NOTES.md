# Notes

## Rules that must always hold
1. A final route leads from my start to my goal, and I have checked every edge of it and found it
   clear. With node checks, the same goes for every node of it, both ends included. No other route
   could be cheaper, whatever the unchecked nodes and edges turn out to be.
2. No route that I'm given touches a node that I said is blocked, and I'm told that the goal is
   unreachable only if every route has a node or an edge that I said is blocked.
3. I never pay for a check twice. Until I withdraw it, a node or an edge keeps its answer or its open
   question, across queries and revisions, and isn't asked about again. A node's answer never implies,
   contradicts or erases an edge's, nor the other way round.
4. I'm only asked about a node or an edge of a route that's currently cheapest, and not at all if my
   answers already settle the query, or the checks that I'm running could. The strategy that I chose
   decides which edge, and which node after the start and then the goal.
5. With node checks, I never pay for an edge check until its route's nodes are all clear. Without
   them, no node is asked about or waited for.
6. A true cost below the optimistic one is refused, whether the answer or the revision comes second.
7. Revising one edge asks nothing, and changes only its optimistic cost. Every later query and answer
   goes by the new cost, even after a withdrawal.
8. An answer that names a withdrawn question is refused as out of date, before any refusal for its
   cost or for a contradiction. Naming a question that hasn't been withdrawn never costs me an answer
   that would be accepted without the name.
9. A refused call changes nothing.
10. No call panics or runs forever, unless my own check does, or memory runs out.

## Other rules
- A node or an edge can be answered without having been asked about.
- An answer or a revision that names an unknown edge or node is refused for that, and not for its
  question or its cost.
- A whole query's questions can be named, like those of single steps.
- A final route may change to one that ties with it, after a different query or a change to any node
  or edge.
- A question gives an edge's ends as they were declared, whichever way the route crosses it.
- Loops and parallel edges are allowed. A route from a node to itself has no edges. It's final unless
  that node is blocked, or the query has node checks and the node has no answer yet.
- A node has no cost.
- Nodes and edges can't be added or removed once the planner is made.
- `:alternate` takes its turn from `question_count`, so a later query may begin at either end.
