# lazypath

Finds a shortest path while asking the caller to check as few edges as it can, for graphs where
learning an edge's true cost is expensive.

You give an optimistic cost for every edge. The planner proposes an edge of the best route so far,
you answer with its true cost or say that it's blocked, and the search repairs itself. A route is
final once all its edges are checked and no other could be cheaper. The method is known as LazySP.

## Getting started
Add this folder to your program with `stet add DIR local/lazypath`.

```stet
import local/lazypath { Answer, Edge, Planner, Question }

// This is your expensive check. Here, something is in the way between nodes 1 and 3.
fn inspect(question: Question) -> Answer {
  if question.from == 1 and question.to == 3 { :blocked } else { :cost(question.optimistic_cost) }
}

fn main() {
  var planner = Planner(4, [
    Edge { from: 0, to: 1, optimistic_cost: 10 },
    Edge { from: 1, to: 3, optimistic_cost: 10 },
    Edge { from: 0, to: 2, optimistic_cost: 15 },
    Edge { from: 2, to: 3, optimistic_cost: 15 },
    Edge { from: 0, to: 3, optimistic_cost: 99 },  // This is never checked.
  ])

  match planner.find_route(0, 3, inspect) {
    some(route) => Console.print("{route.nodes} costs {route.cost}")  // [0, 2, 3] costs 30
    none => Console.print("there's no way through")
  }
}
```

- Nodes are numbered from 0, and an edge's number is its position in your list.
- An edge goes both ways, and one answer covers both. If the two directions can differ, give two
  edges that have `is_one_way: true`.
- Costs are Ints, from 0 up. Choose a small unit, such as millimeters, and round optimistic and true
  costs the same way.

demo/main.stet draws a robot's way across a warehouse, before and after a door opens.

## One question at a time
To run the checks yourself, call `next` in place of `find_route`:

```stet
loop {
  match planner.next(0, 3, :forward) {
    :check(question) => planner.answer(question.edge, inspect(question))
    :waiting(_) => panic("this loop answers each question at once")
    :found(route) => return Console.print("{route.nodes} costs {route.cost}")
    :unreachable => return Console.print("there's no way through")
  }
}
```

A question is put only once. If you call `next` again before you answer, it proposes another edge of
the best route, so several checks can run at the same time. When that route has none left, it returns
`:waiting` with the edges that need an answer. Withdraw any question that you give up on.

| Call | What it does |
|-|-|
| `find_route(start, goal, check, strategy)` | Runs a whole query. If `check` fails, so does this, and calling it again carries on. |
| `next(start, goal, strategy)` | Returns an edge to check, or the verdict. |
| `answer(edge, answer)` | Records `:cost(n)` or `:blocked`, for this query and all later ones. |
| `withdraw(edge)` | Forgets an answer or a question, as you would when the world changes. |
| `status(edge)` | Returns `:unasked`, `:asked` or `:answered(answer)`. |
| `tentative_route(start, goal)` | Returns the best route so far, and asks nothing. |
| `question_count` | The number of questions put so far. |

A call fails with a `Refusal` for a true cost below the optimistic one, an answer that contradicts
one that still stands, or a node or an edge that doesn't exist.

## Strategies
A strategy changes how many checks a query takes, and never the final cost. Of routes that tie, all
of them work on the one with the fewest unchecked edges. None is best on every graph, so try them on
yours.

| Strategy | Asks about | Checks | Search time |
|-|-|-:|-:|
| `:bisect`, the default | the middle of the longest unasked stretch | 1,302 | 0.6 s |
| `:forward` | the edge nearest the start | 2,948 | 0.6 s |
| `:backward` | the edge nearest the goal | 3,054 | 0.3 s |
| `:alternate` | each end in turn | 3,244 | 0.3 s |
| `:costliest` | the edge with the highest optimistic cost | 3,241 | 0.7 s |

Those figures are from bench/main.stet, on a 300 by 300 grid with 358,202 edges and 30 round
obstacles. With 2 million edges, a query takes 4 to 16 s in all, and the benchmark uses 250 MB.

The planner keeps only the latest query's search, so switching between queries costs a new search,
though no answer is lost. Each question also reads the whole route, which adds up to about a second
on a route of 10,000 edges, and 20 s on one of 50,000.

## What's proved
These hold for every call that returns, on any graph and with any strategy.
- A final route leads from the start to the goal, each of its edges was answered as clear, and its
  cost is the sum of those answers.
- No other route is cheaper, whatever the unchecked edges turn out to be, as long as none costs less
  than its optimistic cost.
- The goal is only called unreachable if every route has an edge that was answered as blocked.
- `next` only asks about an edge of a route that's currently cheapest.
- Across any calls of `next`, `tentative_route`, `answer` and `withdraw`, an edge that isn't withdrawn
  is asked about once at most. Once it has an answer, it keeps it and isn't asked about.
- A true cost below the optimistic one is refused, and a refused answer changes nothing.

For `find_route`, the verdict and the keeping of earlier answers are proved with the checks that the
demo and the benchmark pass it.

## What's only tested
- That calls end and don't panic. Indexes and sums that aren't proved safe are checked at run time.
- That `find_route` repeats no question, unless its check failed or its answer was refused.
- That ties go to the route with the fewest unchecked edges, so a settled query asks nothing.
- The order in which each strategy asks, and that a repair keeps the rest of the search.

The tests compare the planner with a plain model on small graphs, and with Stet's `graph` library on
a larger one.
