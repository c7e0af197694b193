# Notes

## Open questions
- **Is a question that has no answer yet put again?** The spec says that an edge is never asked
  about twice, so it isn't. The planner proposes another edge of the best route, or says that it's
  waiting. A caller who gives up on a question withdraws it, as they would an answer.
- **May `find_route` ask again after a check that failed or was refused?** The spec only allows a
  second question after a withdrawal. `find_route` withdraws that question itself, and no other, so
  that a retry works. It could instead leave it open, as `answer` does when it refuses a cost, and
  a retry would then fail with `Unanswered` until the caller withdrew it.
- **Should a late answer to a withdrawn question be refused?** It's accepted, since any edge can be
  answered, though it may describe the world before a change. To refuse it, each question would need
  a ticket that its answer gives back.
- **Should a final route stay the same when another ties with it?** It may change to the other after
  a different query, or a change to any edge. Keeping it would mean storing a route for each query.
- **Does "as few edges as it can" mean the fewest possible?** That depends on answers that aren't
  known yet. The planner asks only about a best route, and the caller's strategy picks the edge.
  Doing better would take a guess from the caller at how likely each edge is to be blocked.
- **Can costs have fractions?** The spec doesn't say. They're whole numbers, so that rounding never
  decides whether a route is cheapest, or whether an answer is below the optimistic cost.

## Rules that must always hold
1. A final route leads from my start to my goal, and I have checked every edge of it and found it
   clear.
2. No other route could be cheaper than a final one, whatever the unchecked edges turn out to cost.
3. I'm told that the goal is unreachable only if every route has an edge that I said is blocked.
4. I'm never asked about an edge twice, unless it was withdrawn in between.
5. My answers are remembered, across queries, until I withdraw them.
6. A true cost below the optimistic one is refused, and a refused call changes nothing.
7. I'm only asked about an edge of a route that's currently cheapest, and not at all if my answers
   already settle the query, or the checks that I'm running could.
8. Which edge of that route I'm asked about is decided by the strategy that I chose.
9. No call panics or runs forever, unless my own check does, or memory runs out.

## Other rules
- An edge can be answered without having been asked about, so answers can be loaded from elsewhere.
- `find_route` fails with `Unanswered` if it needs only answers to questions that `next` has put. It
  doesn't check a route that ties with theirs instead.
- A question gives an edge's ends as they were declared, whichever way the route crosses it.
- Loops and parallel edges are allowed. A route from a node to itself has no edges, and is final.
- The graph is fixed when the planner is made.
- `:alternate` takes its turn from `question_count`, so a later query may begin at either end.
- `question_count` counts an edge again if it's asked about after a withdrawal, and doesn't count an
  answer that wasn't asked for.
