# Notes

## Open questions
- **Is a question that has no answer yet put again?** The spec says that an edge is never asked
  about twice, so it isn't. The planner proposes another edge of the best route, or says that it's
  waiting. A caller who gives up on a question withdraws it, as they would an answer.
- **Can costs have fractions?** The spec doesn't say. They're whole numbers, so that rounding never
  decides whether a route is cheapest, or whether an answer is below the optimistic cost.

## Rules that must always hold
1. A final route leads from my start to my goal, and I have checked every edge of it and found it
   clear.
2. No other route could be cheaper than a final one, whatever the unchecked edges turn out to cost.
3. I'm told that the goal is unreachable only if every route has an edge that I said is blocked.
4. I'm never asked about an edge twice, unless it was withdrawn in between.
5. My answers are remembered, across queries, until I withdraw them.
6. A true cost below the optimistic one is refused, and a refused call changes nothing.
7. I'm only asked about an edge of a route that's currently cheapest, and not at all if my answers
   already settle the query, or the checks that I'm running could.
8. Which edge of that route I'm asked about is decided by the strategy that I chose.
9. No call panics or runs forever, unless my own check does, or memory runs out.

## Other rules
- An edge can be answered without having been asked about, so answers can be loaded from elsewhere.
- Repeating an answer does nothing, and nor does withdrawing an edge that has nothing to withdraw.
- A question stays open after `answer` refuses a cost. `find_route` instead withdraws a question
  whose check failed or was refused, so a retry can ask it again. It withdraws no other.
- `find_route` fails with `Unanswered` if it needs only answers to questions that `next` has put.
- A question gives an edge's ends as they were declared, whichever way the route crosses it.
- Loops and parallel edges are allowed. A route from a node to itself has no edges, and is final.
- The graph is fixed when the planner is made.
- `:alternate` takes its turn from `question_count`, so a later query may begin at either end.
- `question_count` counts an edge again if it's asked about after a withdrawal, and doesn't count an
  answer that wasn't asked for.
