# Reviews

## 2027-01-08, at ae94049
**No bug found.**

I called the package from a built program that had added it with `stet add`, and tried:
- 450,000 random steps, answers, withdrawals and revisions, with and without node checks, on 3,000
  small graphs. They had loops, parallel and one-way edges, many ties, zero costs, the largest costs
  and unknown numbers. Each result agreed with a separate program that lists every route.
- README.md's four examples, the demo and test/revisions.sh. Also an empty graph, a planner copied in
  the middle of a query, and a check that runs another planner.
- Times on grids of up to 2 million edges, with scattered obstacles, a long wall, a start or a goal
  that's walled in, and optimistic costs that are all zero or all too low. Also a node with 20,000
  edges. Changing the strategy never changed the cost.

### For the owner to decide
Each of these is what README.md or NOTES.md says will happen, but could hurt a user. The diamond has
edges 0 to 3, which join 0 and 1 at 10, 1 and 3 at 10, 0 and 2 at 15, and 2 and 3 at 15.

1. **A late answer can make a blocked edge part of a final route.** On the diamond, a forward step
   from 0 to 3 asks about edge 0. The world changes, so withdraw it, and the next step asks again.
   The old check now returns 10, which is accepted, and the query gives 0, 1, 3 at 20 as final. The
   new check's `:blocked` is then refused with `:already_answered`, and that route stays final.
   README.md tells the caller to drop the old result. Should the planner be able to tell them apart?
2. **Lowering a zone's speed limit stops at an aisle that's been checked.** This is NOTES.md's open
   question. On the diamond, answer edge 1 at 14, and revise edges 0 to 3 to 25 in a loop. Edge 1 is
   refused, which ends the loop with only edge 0 revised. A caller who carries on from there gets
   0, 2, 3 at 30, where the whole change would give 50. Withdrawing edge 1 first works, but then it's
   checked again. The ticket says that an answer stays, and doesn't list this refusal.
3. **The default strategy can search for over 6 minutes on an ordinary map.** Take a 1000 by 1000
   grid with four neighbors and costs of 100, block a tenth of the nodes at random, and go from corner
   to corner with checks that take no time. `:bisect` took 382 s for 18,285 checks, and 321 s with node
   checks. `:forward` took 47 s for 2,352, and `:backward` 5 s for 15,799. With costs from 100 to 199,
   `:bisect` took 210 s and `:backward` 147 s. (Up to four ran at once, on four cores.) I don't count
   it as a bug: it's 21 ms for each check, where one whole search takes 700 ms and SPEC.md expects a
   check to cost more than that. But README.md's slowest figure for this many edges is 3 minutes, and
   its table shows `:bisect` with the fewest checks, where here it has the most.
4. **Optimistic costs that are all too low are slow even on a small map.** On a 150 by 150 grid with
   four neighbors, where each edge costs 110 and was hoped to cost 100, all 44,700 edges are checked
   and the search takes about 40 s. With optimistic costs of zero, it takes up to 60 s.

## 2027-01-08, at 7949a2b
**No bug found.**

I looked where the review above didn't, and tried:
- The ticket's rule for a caller who never revises. 450,000 random calls on graphs of up to 150 nodes
  gave the same questions and routes here as before the ticket (ca9545b). bench/main.stet and
  bench/roadmap.stet gave README.md's counts of checks on both, in about the same time.
- A thousand revisions and then a whole query with node checks, on 138,864 edges, with a near, a
  middling and a far goal. Each took about as long as after a switch, or less, and asked nothing again.
- 24 tasks sharing one planner, with answers out of order and revisions in between. Each got the
  right cost, and no edge was asked about twice. Also a deadline that ends in the middle of a check.
- `stet release` of the package, and an importer released for Python, JavaScript and Wasm. The three
  agreed on 40,000 queries, with costs near 0, 2^32, 2^53 and the largest Int. An importer can save
  edges, statuses and routes as JSON, and read them back.
- Answering, withdrawing and revising all of 2 million edges while a search is kept, in three orders.
  Each took under a second. Two million withdrawals and queries on one planner stayed under 14 MB.
- Times on a complete graph of 500 nodes, one goal joined to 45,000 nodes, a corridor of 20,000 edges,
  true costs that are off by rounding, mazes and floors of rooms. All five strategies gave one cost
  wherever I ran them all.

### For the owner to decide
The four items above still stand. These are also what README.md or the ticket says will happen, and
use the same diamond.

5. **A revision can waste a check that's running.** A forward step from 0 to 3 asks about edge 0.
   Revise it to 15 while the check runs. The check's 14 is refused, and the question stays open, so
   `find_route` fails as unanswered. Withdraw it, and edge 0 is asked about again. The ticket holds an
   answer to the new cost, but also says that a revision never makes me pay for a check twice. This is
   NOTES.md's open question with the calls in the other order, so decide the two together.
6. **A revision that's too high gives a dearer route, with no warning.** Revise edge 0 to 25 when it
   really costs 10. The query never checks it, and gives 0, 2, 3 at 30 as final, where 0, 1, 3 costs
   20. The planner can't know, and README.md only warns of this under "Where the proofs stop". Should
   the part on revisions say it too?
7. **Walls make a map of modest size take minutes.** On a 400 by 400 grid with four neighbors and
   costs of 100 (319,200 edges), where the clear edges form a maze with one way through, `:bisect` took
   577 s for 91,566 checks, and `:forward` 396 s for 51,451. On a 600 by 600 floor of rooms 20 nodes
   wide, with a door in three walls of four, `:bisect` took 282 s for 32,893. (Three ran at once, on
   four cores.) As with item 3, I don't count it as a bug: it's 6 to 9 ms for each check, and README.md
   warns that time can grow with the square of the size. But it says so of a graph where every answer
   is a surprise, and its table shows about 1 s for a grid with as many edges as this maze.
