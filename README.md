# lazypath

This Stet package finds a shortest path while asking you to check as few edges as it can. It's for
graphs where learning an edge's true cost is expensive, as in a motion planner, where testing whether
one edge is clear can cost more than the whole search.

You give every edge an *optimistic cost*, which is the least that it could turn out to cost. The
planner asks about an edge of the best route so far, you answer with its true cost or say that it's
blocked, and the search repairs itself. A route is *final* once all its edges are checked and no other
could be cheaper. Your answers serve later queries too, until you withdraw them. The method is known
as LazySP.

## Getting started
Make a program and add the package to it, where DIR is the path of this folder:

```sh
stet new robot tool empty
cd robot
stet add DIR local/lazypath
```

Each example on this page is a whole program. Save it as src/main.stet, and run it with `stet run`.
This one calls `find_route`, which runs a whole query and calls your check for each question.

```stet
import local/lazypath { Answer, Edge, Planner, Question }

// This is your expensive check. Here, something is in the way between nodes 1 and 3.
fn inspect(question: Question) -> Answer {
  if question.from == 1 and question.to == 3 { :blocked } else { :cost(question.optimistic_cost) }
}

fn main() {
  var planner = Planner(4, [
    Edge { from: 0, to: 1, optimistic_cost: 10 },
    Edge { from: 1, to: 3, optimistic_cost: 10 },
    Edge { from: 0, to: 2, optimistic_cost: 15 },
    Edge { from: 2, to: 3, optimistic_cost: 15 },
    Edge { from: 0, to: 3, optimistic_cost: 99 },  // This is never checked.
  ])

  match planner.find_route(0, 3, inspect) {
    some(route) => Console.print("{route.nodes} costs {route.cost}")
    none => Console.print("there's no way through")
  }
}
```

It prints:

```text
[0, 2, 3] costs 30
```

- Nodes are numbered from 0, and an edge's number is its position in your list.
- An edge goes both ways, and one answer covers both. If the two directions can differ, give two
  edges that have `is_one_way: true`.
- Costs are Ints, from 0 up, so that rounding never decides which route is cheapest. Choose a small
  unit, such as millimeters, and round optimistic and true costs the same way.

For a larger example, run `stet run demo/main.stet` in this folder. It draws a robot's way across a
warehouse, before and after a door opens.

## One question at a time
To run the checks yourself, call `next` in place of `find_route`. Each call is a *step*, and a question
that it puts is *open* until you answer or withdraw it.

```stet
import local/lazypath { Answer, Edge, Planner, Question }

fn inspect(question: Question) -> Answer {
  Console.print("checking edge {question.edge}")
  if question.edge == 1 { :blocked } else { :cost(question.optimistic_cost) }
}

fn main() {
  var planner = Planner(4, [
    Edge { from: 0, to: 1, optimistic_cost: 10 },
    Edge { from: 1, to: 3, optimistic_cost: 10 },
    Edge { from: 0, to: 2, optimistic_cost: 15 },
    Edge { from: 2, to: 3, optimistic_cost: 15 },
  ])

  loop {
    match planner.next(0, 3, :forward) {
      :check(question) => {
        id = planner.question_id(question.edge)  // Name it now, and keep that with the check.
        answer = inspect(question)
        planner.answer_question(id, answer) catch :out_of_date(_) {}  // It's been withdrawn since.
      }
      :waiting(_) => panic("this loop answers each question at once")
      :found(route) => return Console.print("{route.nodes} costs {route.cost}")
      :unreachable => return Console.print("there's no way through")
    }
  }
}
```

It prints:

```text
checking edge 0
checking edge 1
checking edge 2
checking edge 3
[0, 2, 3] costs 30
```

A question is put only once. If you call `next` again before you answer, it proposes another edge of
the best route, so several checks can run at the same time. When that route has none left, it returns
`:waiting` with the edges that need an answer. Withdraw any question that you give up on.

| Call | What it does |
|-|-|
| `find_route(start, goal, check, strategy)` | Runs a whole query. If `check` fails, so does this, and calling it again carries on. |
| `next(start, goal, strategy)` | Returns an edge to check, or the verdict. |
| `question_id(edge)` | Names the last question that was put about an edge. |
| `answer_question(id, answer)` | Records `:cost(n)` or `:blocked`, for this query and all later ones, unless that question is out of date. |
| `answer(edge, answer)` | Records an answer that names no question, such as one that you load from elsewhere. |
| `withdraw(edge)` | Forgets an answer or a question, as you would when the world changes. |
| `revise(edge, optimistic_cost)` | Changes an edge's optimistic cost, and keeps its answer or its open question. |
| `status(edge)` | Returns `:unasked`, `:asked` or `:answered(answer)`. |
| `tentative_route(start, goal)` | Returns the best route so far, and asks nothing. |
| `question_count` | Holds the number of questions put so far. |

**Only an answer that names its question is protected from coming too late.** Once you withdraw an
edge, `answer_question` refuses every earlier question about it with `:out_of_date(edge)`, and changes
nothing. So you can let an old check finish. `answer` would accept its result, and could give you a
route through an obstacle that has appeared since.

- Call `question_id` straight after the step, before any other call. By the time that your check ends,
  the edge may have been asked about again, and you'd get the new question's name.
- A revision, another query, or a change to another edge or node doesn't put a question out of date.
- A `QuestionId` is an edge and a number. Give it only to the planner that it came from, since another
  would take it for its own question of that number, if it has one.

A call fails with a `Refusal` for a true cost below the optimistic one, an answer that contradicts
one that still stands, a question that's out of date or was never put, a negative optimistic cost, or a
node or an edge that doesn't exist.

## Revising an optimistic cost
When a speed limit changes, or you find a better estimate, call `revise`. You can do that between
queries, or between the steps of one.

```stet
import local/lazypath { Edge, Planner }

fn show_best_so_far(edit planner: Planner) {
  match planner.tentative_route(0, 3) {
    some(route) => Console.print("{route.nodes} costs at least {route.cost}")
    none => Console.print("there's no way through")
  }
}

fn main() {
  var planner = Planner(4, [
    Edge { from: 0, to: 1, optimistic_cost: 10 },
    Edge { from: 1, to: 3, optimistic_cost: 10 },
    Edge { from: 0, to: 2, optimistic_cost: 15 },
    Edge { from: 2, to: 3, optimistic_cost: 15 },
  ])

  show_best_so_far(edit planner)
  planner.revise(0, 25)
  show_best_so_far(edit planner)
}
```

It prints:

```text
[0, 1, 3] costs at least 20
[0, 2, 3] costs at least 30
```

**A revision above the edge's true cost can give you a dearer route, with no warning.** The planner
can't know, and may never check that edge. If edges 0 and 1 are really clear at 10 each, the revision
above gets you 0, 2, 3 at 30 as final, where 0, 1, 3 costs 20.

- The new cost may be higher or lower, down to 0. Every later question, route and answer goes by it,
  with or without node checks, even after you withdraw the edge.
- A revision asks nothing. An open question stays open, and its answer is held to the new cost. An
  answer stays too, and routes go on using it in place of the optimistic cost.
- **A cost above the edge's answered true cost is refused** with `:below_optimistic`, since they can't
  both be right. If the answer is out of date, withdraw it and then revise. If you know the new true
  cost, `answer` takes it without a check. A blocked edge can be revised to any cost.
- **A running check's result is refused too, if it's below the revised cost.** The question stays
  open. To keep the result, revise the edge down to it and answer again: if 14 is refused after a
  revision to 15, call `revise(edge, 14)`. Don't withdraw the edge, or you'll pay for another check.
- The next query starts a new search, as it does after a switch from another, however many edges you
  revised. In bench/revisions.stet, on 138,864 edges, a thousand revisions and a tentative route take
  20 ms, against 18 ms after a switch. Revising an edge to the cost that it has keeps the search.

## Checking nodes first
Testing one pose is often far cheaper than sweeping an edge, and one blocked node rules out every
edge there. Give a node check too, and no edge is checked until its route's nodes are all clear.

```stet
import local/lazypath { Answer, Edge, NodeAnswer, Planner, Question }

// This is your cheap check. Here, node 1 is inside an obstacle.
fn test_pose(node: Int) -> NodeAnswer {
  if node == 1 { :blocked } else { :clear }
}

fn sweep(question: Question) -> Answer { :cost(question.optimistic_cost) }

fn main() {
  var planner = Planner(4, [
    Edge { from: 0, to: 1, optimistic_cost: 10 },  // These two are never checked.
    Edge { from: 1, to: 3, optimistic_cost: 10 },
    Edge { from: 0, to: 2, optimistic_cost: 15 },
    Edge { from: 2, to: 3, optimistic_cost: 15 },
  ])

  match planner.find_route_with_nodes(0, 3, test_pose, sweep) {
    some(route) => Console.print("{route.nodes} costs {route.cost}")
    none => Console.print("there's no way through")
  }
}
```

It prints:

```text
[0, 2, 3] costs 30
```

| Call | What it does |
|-|-|
| `find_route_with_nodes(start, goal, check_node, check_edge, strategy)` | Runs a whole query. Where a step would be waiting, it fails with `UnansweredWithNodes`. |
| `next_with_nodes(start, goal, strategy)` | Returns `:check_node(node)`, `:check_edge(question)`, `:waiting(nodes, edges)` or the verdict. |
| `tentative_route_with_nodes(start, goal)` | Returns the best route so far, and asks nothing. |
| `node_question_id(node)` | Names the last question that was put about a node. Call it straight after the step. |
| `answer_node_question(id, answer)` | Records `:clear` or `:blocked`, for this query and all later ones. If the node has been withdrawn since that question, it fails with `:node_out_of_date`. |
| `answer_node(node, answer)` | Records an answer that names no question, and so isn't protected from coming too late. |
| `withdraw_node(node)` | Forgets a node's answer or question. |
| `node_status(node)` | Returns `:unasked`, `:asked` or `:answered(answer)`. |

- Every query avoids blocked nodes, and a blocked start or goal is unreachable, even from itself. A
  query without node checks counts any other node as clear, and never asks about one or waits for it.
- Nodes and edges are answered independently. So when you withdraw a blocked node, its edges' answers
  serve again. An answer that contradicts a node's is refused with `:node_already_answered`.
- The start is asked about first, then the goal, and then the rest by your strategy. `:costliest`
  picks nodes as `:bisect` does. `question_count` counts nodes and edges together.
- Several node questions can be open at once. `:waiting` lists the best route's open questions, in
  its order.
- Stet doesn't let two closures in one call share a variable that either changes. If your checks need
  that, reach it through a port, or call `next_with_nodes` in a loop.

bench/roadmap.stet runs ten queries on 20,000 nodes. With `:bisect`, they take 1,731 edge checks, or
else 474 and 913 node checks, and the search takes no longer for each question.

## Strategies
A strategy changes how many checks a query takes, and never the final cost. Of routes that tie, all
of them work on the one with the fewest edges left to ask about, so running checks aren't wasted.
None is best on every graph, so try them on yours.

| Strategy | Asks about | Checks | Search time |
|-|-|-:|-:|
| `:bisect`, the default | the middle of the longest unasked stretch | 1,257 | 1.1 s |
| `:forward` | the edge nearest the start | 2,948 | 1.2 s |
| `:backward` | the edge nearest the goal | 3,054 | 0.5 s |
| `:alternate` | each end in turn | 3,249 | 0.7 s |
| `:costliest` | the edge with the highest optimistic cost | 3,347 | 1.6 s |

Those figures are from bench/main.stet, on a 300 by 300 grid with 358,202 edges and 30 round
obstacles. Time depends greatly on where those lie. On a 708 by 708 grid, with 2 million edges, a
query takes from 7 s with `:backward` to nearly 3 minutes with `:costliest`, in 260 MB.

**Other maps take minutes, and `:bisect` doesn't always need the fewest checks.** These go from corner
to corner of a grid with four neighbors, with optimistic costs of 100 and checks that take no time.

| Map | Strategy | Checks | Search time |
|-|-|-:|-:|
| 400 by 400, a maze with one way through | `:bisect` | 131,636 | 536 s |
| 1000 by 1000, a tenth of the nodes blocked at random | `:bisect` | 10,791 | 274 s |
| The same | `:forward` | 2,248 | 30 s |
| The same | `:backward` | 22,283 | 5 s |
| 150 by 150, every true cost 110 | `:bisect` | all 44,700 | 32 s |

The package suits a map where most edges cost just what you hoped, and checks are slow. Among small,
scattered obstacles, try `:forward` for fewer checks, or `:backward` for less searching. No strategy
is quick in a maze, or where every cost is above your estimate, so an ordinary search may do better.

- An answer that's blocked, or above the optimistic cost, redoes the search beyond that node or edge.
  If many answers are like that, time can grow with the square of the graph's size.
- Each question reads the whole route, which adds up to about a second on a route of 10,000 edges,
  and 20 s on one of 50,000. With node checks it's about three times that.
- The planner keeps only the latest query's search, so switching between queries costs a new search,
  though no answer is lost. Even the shortest takes about 20 ms for each million nodes. Turning node
  checks on or off counts as a switch, even for a tentative route.

## What's proved
These promises hold on any graph, with any strategy, and after any earlier calls.

1. **A final route is clear.** It leads from the start to the goal, each of its edges was answered as
   clear, and its cost is the sum of those answers. With node checks, each of its nodes was answered
   as clear too.
2. **No route is cheaper than a final one,** whatever the unchecked nodes and edges turn out to be, as
   long as no edge costs less than its optimistic cost. The goal is only called unreachable if every
   route has a node or an edge that's answered as blocked.
3. **You never pay for a check twice.** Until you withdraw it, a node or an edge keeps its answer, and
   isn't asked about if it has an answer or an open question.
4. **A true cost below the optimistic one is refused,** and so is an answer that names a withdrawn
   question.
5. **No call panics or runs forever,** even with cycles that cost nothing, or the largest costs. So
   your program can say `must not panic` and `must terminate`.

[The last section](#the-rest-of-whats-proved) lists everything else that's proved.

### Where the proofs stop
- They take the answers that are accepted as true. It's up to you to withdraw what has changed, and to
  name the question that your check was really for.
- They take your optimistic costs on trust. One that's too high can hide a cheaper route, and is only
  noticed if that edge is answered.
- They don't cover running out of memory, or say how long a call takes.
- `Planner` takes its number of nodes as a `Size`. A negative one panics in your code, before the call.
- Your check is assumed to return or fail, without a panic. What's proved of a whole query's questions
  also assumes that your check doesn't run a planner of its own.
- They show that no question is off a best route, and not that a query takes the fewest checks
  possible.

## What's only tested
- A step works on the query's tentative route, where several are best.
- `:bisect` and `:costliest` take the first of the stretches or edges that tie, and `:bisect` is the
  default.
- A check can run a planner of its own.
- A repair keeps the rest of the search, after a node's answer or an edge's, and the search's queue
  stays small.
- A whole query numbers its questions as steps would.
- A query between two unknown nodes is refused for its start, and each failure has the right text.
- No final route crosses an obstacle that appears while eight checks are running.
- A thousand revisions add little to the next query's time, which test/revisions.sh measures.

The tests compare steps and whole queries, with and without node checks, with a plain model on small
graphs, and with Stet's `graph` library on a larger one. test/importer.sh adds the package to a new
program, and proves and runs that. test/readme.sh runs the examples on this page.

## Working on the package
Run `stet prove --thorough` and then `stet test --thorough --scripts`. Both have to pass.

Two messages look worse than they are:
- `stet prove` prints "Not proved, since this program doesn't build their code" because the demo and
  the benchmarks don't each call both whole queries. The lines that it names are proved through
  proved.stet, which does call both.
- `stet add` mentions 6 loops that may not terminate, since it doesn't try the claims that show that
  they do.

| Where | What's there |
|-|-|
| lazypath.stet | The public types and calls, with the claims about each |
| planner/ | The planner's private helpers, and the terms that those claims use |
| core/ | The graph and its answers, the numbering of questions, the search and the strategies |
| proved.stet | Claims about several calls together, and about whole queries with any check |
| lazypath.tests, tests/ | The tests, with a file for each rule, which the top of lazypath.tests lists |
| NOTES.md | The rules that a change has to keep |

## The rest of what's proved
Like the five promises above, these hold on any graph, with any strategy, and after any earlier calls.
A step is a call of `next` or `next_with_nodes`.

**Routes**
- No route, final or tentative, touches a node that's answered as blocked. Nor does it visit a node
  twice, even where a cycle costs nothing.

**Questions.** A *best* route is the cheapest that isn't known to be blocked, counting each unanswered
edge at its optimistic cost. Ties go to the fewest questions left to put, and then to the fewest open
ones. With node checks, that includes questions about nodes.
- `tentative_route` and `tentative_route_with_nodes` return a best route.
- `next` only asks about the edge that your strategy picks from a best route.
- `next_with_nodes` only asks about a best route: its start, its goal, and then its other nodes as your
  strategy picks them. Once all of those are answered as clear, your strategy picks among its edges.
- If your answers already show a final route, or that there's none, you're told so and asked nothing.
- Nor is anything asked while a cheapest route lacks only the answers to open questions.
- `:waiting` lists just a best route's open questions, and only comes when that route has nothing else
  that may be asked yet.
- Asking about, answering or withdrawing one node or edge changes the status of no other.
- `question_count` starts at 0 and rises by one for each question, up to the largest Int. Nothing
  else changes it.

**Answers that name a question**
- If its edge or node has been withdrawn since the question was put, the answer is refused as out of
  date and changes nothing, whatever the answer is and whatever else has happened since.
- Otherwise it's accepted or refused by the same rules as one that names none, as long as
  `question_count` hasn't reached the largest Int. Nothing but that withdrawal puts a question out of
  date, not even a whole query.
- A step gives its question the next number for that edge or node, and numbers nothing else. Only steps
  and whole queries give out numbers, and an answer that names any other number is refused.

**Revisions**
- A revision sets one edge's optimistic cost. It changes nothing else about that edge, any other edge
  or any node, so every answer and open question stays.
- The new cost lasts until that edge is revised again. Everything else that's proved here goes by it.
- No answer that stands is below its edge's optimistic cost.

**Refusals**
- `Planner` accepts a graph exactly when its edges join nodes that exist, and have no negative cost.
- `answer` refuses exactly an unknown edge, a cost below the optimistic one, and an answer that
  contradicts one that stands. `answer_node` refuses exactly an unknown node and such a contradiction.
- `revise` refuses exactly an unknown edge, a negative cost, and a cost above the true cost that's
  answered for the edge.
- A refused answer or revision changes nothing. Nor does repeating an answer, revising an edge to the
  cost that it has, or withdrawing a node or an edge that has nothing to withdraw.
- Steps, tentative routes, `withdraw_node` and `node_status` only refuse an unknown node, and
  `withdraw` and `status` an unknown edge. `question_id` and `node_question_id` refuse exactly an edge
  or a node that's unknown, or has had no number given out.
- Each `Refusal` names a fault that the call really has, with the right node, edge and costs.

**`find_route` and `find_route_with_nodes`,** whatever your checks answer, and even if they fail
- The five promises, and the rules for routes and questions above, hold for a whole query too.
- It asks about no node or edge twice, nor about one that already has an answer or an open question.
- It records just what your checks returned, and refuses a cost below the optimistic one. Every other
  answer and open question stays as it was.
- If a check fails or is refused, the query stops and leaves that node or edge unasked, so a later
  query may ask about it again.
- Your check's failure reaches you unchanged. If that's a `Refusal` or an unanswered failure from
  another planner, its numbers are that planner's.
- It fails exactly when a node is unknown, your check fails or is refused, or a step would be waiting
  for questions that were already open.
