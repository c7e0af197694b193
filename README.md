# lazypath

Finds a shortest path while asking the caller to check as few edges as it can, for graphs where
learning an edge's true cost is expensive.

You give an optimistic cost for every edge. The planner proposes an edge of the best route so far,
you answer with its true cost or say that it's blocked, and the search repairs itself. A route is
final once all its edges are checked and no other could be cheaper. The method is known as LazySP.

## Getting started
Add this folder to your program with `stet add DIR local/lazypath`.

```stet
import local/lazypath { Answer, Edge, Planner, Question }

// This is your expensive check. Here, something is in the way between nodes 1 and 3.
fn inspect(question: Question) -> Answer {
  if question.from == 1 and question.to == 3 { :blocked } else { :cost(question.optimistic_cost) }
}

fn main() {
  var planner = Planner(4, [
    Edge { from: 0, to: 1, optimistic_cost: 10 },
    Edge { from: 1, to: 3, optimistic_cost: 10 },
    Edge { from: 0, to: 2, optimistic_cost: 15 },
    Edge { from: 2, to: 3, optimistic_cost: 15 },
    Edge { from: 0, to: 3, optimistic_cost: 99 },  // This is never checked.
  ])

  match planner.find_route(0, 3, inspect) {
    some(route) => Console.print("{route.nodes} costs {route.cost}")  // [0, 2, 3] costs 30
    none => Console.print("there's no way through")
  }
}
```

- Nodes are numbered from 0, and an edge's number is its position in your list.
- An edge goes both ways, and one answer covers both. If the two directions can differ, give two
  edges that have `is_one_way: true`.
- Costs are Ints, from 0 up. Choose a small unit, such as millimeters, and round optimistic and true
  costs the same way.

demo/main.stet draws a robot's way across a warehouse, before and after a door opens.

## One question at a time
To run the checks yourself, call `next` in place of `find_route`:

```stet
loop {
  match planner.next(0, 3, :forward) {
    :check(question) => planner.answer(question.edge, inspect(question))
    :waiting(_) => panic("this loop answers each question at once")
    :found(route) => return Console.print("{route.nodes} costs {route.cost}")
    :unreachable => return Console.print("there's no way through")
  }
}
```

A question is put only once. If you call `next` again before you answer, it proposes another edge of
the best route, so several checks can run at the same time. When that route has none left, it returns
`:waiting` with the edges that need an answer. Withdraw any question that you give up on.

| Call | What it does |
|-|-|
| `find_route(start, goal, check, strategy)` | Runs a whole query. If `check` fails, so does this, and calling it again carries on. |
| `next(start, goal, strategy)` | Returns an edge to check, or the verdict. |
| `answer(edge, answer)` | Records `:cost(n)` or `:blocked`, for this query and all later ones. |
| `withdraw(edge)` | Forgets an answer or a question, as you would when the world changes. |
| `status(edge)` | Returns `:unasked`, `:asked` or `:answered(answer)`. |
| `tentative_route(start, goal)` | Returns the best route so far, and asks nothing. |
| `question_count` | The number of questions put so far. |

An answer doesn't say which question it's for. So if you withdraw a question because the world has
changed, drop the result of the check that's still running.

A call fails with a `Refusal` for a true cost below the optimistic one, an answer that contradicts
one that still stands, or a node or an edge that doesn't exist.

## Strategies
A strategy changes how many checks a query takes, and never the final cost. Of routes that tie, all
of them work on the one with the fewest edges left to ask about, so running checks aren't wasted.
None is best on every graph, so try them on yours.

| Strategy | Asks about | Checks | Search time |
|-|-|-:|-:|
| `:bisect`, the default | the middle of the longest unasked stretch | 1,257 | 1.1 s |
| `:forward` | the edge nearest the start | 2,948 | 1.2 s |
| `:backward` | the edge nearest the goal | 3,054 | 0.5 s |
| `:alternate` | each end in turn | 3,249 | 0.7 s |
| `:costliest` | the edge with the highest optimistic cost | 3,347 | 1.6 s |

Those figures are from bench/main.stet, on a 300 by 300 grid with 358,202 edges and 30 round
obstacles. Time depends greatly on where those lie. On a 708 by 708 grid, with 2 million edges, a
query takes from 7 s with `:backward` to nearly 3 minutes with `:costliest`, in 260 MB.

- An answer that's blocked, or above the optimistic cost, redoes the search beyond that edge. If every
  answer is like that, time can grow with the square of the graph's size. A grid of 20,000 edges that
  all cost a tenth more than hoped has every edge checked, and takes 9 s.
- Each question reads the whole route, which adds up to about a second on a route of 10,000 edges,
  and 20 s on one of 50,000.
- The planner keeps only the latest query's search, so switching between queries costs a new search,
  though no answer is lost. Even the shortest takes about 20 ms for each million nodes.

## What's proved
These hold on any graph, with any strategy, and after any earlier calls.

**Verdicts**
- A final route leads from the start to the goal, each of its edges was answered as clear, and its
  cost is the sum of those answers.
- No route, final or tentative, visits a node twice, even where a cycle costs nothing.
- No other route is cheaper, whatever the unchecked edges turn out to be, as long as none costs less
  than its optimistic cost.
- The goal is only called unreachable if every route has an edge that was answered as blocked.

**Questions.** Of the routes that are currently cheapest, a *best* one has the fewest edges left to
ask about, and after that, the fewest that lack an answer. `tentative_route` returns one.
- `next` only asks about the edge that your strategy picks from a best route.
- A query that the answers already settle asks nothing, and gets its verdict.
- Nor is anything asked while a cheapest route lacks only the answers to open questions.
- `:waiting` lists just the unanswered edges of a best route, and all of them have been asked about.
- Across any calls of `next`, `tentative_route`, `answer` and `withdraw`, an edge that isn't withdrawn
  is asked about once at most. Once it has an answer, it keeps it and isn't asked about.
- `question_count` starts at 0 and rises by one for each question, up to the largest Int. Nothing
  else changes it.

**Refusals**
- `Planner` accepts a graph exactly when its edges join nodes that exist, and have no negative cost.
- `answer` refuses exactly an unknown edge, a cost below the optimistic one, and an answer that
  contradicts one that stands. A refused answer changes nothing. Nor does repeating an answer, or
  withdrawing an edge that has nothing to withdraw.
- `next` and `tentative_route` only refuse an unknown node, and `withdraw` and `status` an unknown edge.
- Each `Refusal` names a fault that the call really has, with the right node, edge and costs.

**`find_route`,** whatever your check answers, and even if it fails
- It gives the verdicts above, and each question is one that `next` has just put, for your query and
  strategy. So it's on a route that's best given all the answers until then.
- It asks about no edge twice, nor about one that already has an answer or an open question.
- It records just what your check returned, and refuses a cost below the optimistic one. If the check
  fails or is refused, it leaves that edge unasked and asks no more. Every other edge stays as it
  was, including the questions of `next`.
- Your check's failure reaches you unchanged. If that's a `Refusal` or an `Unanswered` from another
  planner, its numbers are that planner's.
- It fails exactly when a node is unknown, your check fails or is refused, or a best route lacks only
  the answers to questions that were already open.

**No call panics or runs forever,** even with cycles that cost nothing, or the largest costs. So your
program can say `must not panic` and `must terminate`. `stet add` still mentions 5 loops that may not
terminate, since it doesn't try the claims that show they do.

### Where the proofs stop
- They don't cover running out of memory, or say how long a call takes.
- Your check is your own code. It's assumed to return or fail, without a panic, and the claims about
  `find_route`'s questions assume that it doesn't run a planner of its own.
- They show that no question is off a best route, and not that a query takes the fewest checks
  possible.

## What's only tested
- That `next` works on the same route that `tentative_route` returns, where several are best.
- That `:bisect` and `:costliest` take the first of the stretches or edges that tie, and that
  `:bisect` is the default.
- That a check can run a planner of its own.
- That a repair keeps the rest of the search, and that the search's queue stays small.

The tests compare `next` and `find_route` with a plain model on small graphs, and with Stet's `graph`
library on a larger one. test/importer.sh adds the package to a new program, and proves and runs that.
