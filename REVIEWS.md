# Reviews

## 2027-01-08, at ae94049
**No bug found.**

I called the package from a built program that had added it with `stet add`, and tried:
- 450,000 random steps, answers, withdrawals and revisions, with and without node checks, on 3,000
  small graphs. They had loops, parallel and one-way edges, many ties, zero costs, the largest costs
  and unknown numbers. Each result agreed with a separate program that lists every route.
- README.md's four examples, the demo and test/revisions.sh. Also an empty graph, a planner copied in
  the middle of a query, and a check that runs another planner.
- Times on grids of up to 2 million edges, with scattered obstacles, a long wall, a start or a goal
  that's walled in, and optimistic costs that are all zero or all too low. Also a node with 20,000
  edges. Changing the strategy never changed the cost.

### For the owner to decide
Each of these is what README.md or NOTES.md says will happen, but could hurt a user. The diamond has
edges 0 to 3, which join 0 and 1 at 10, 1 and 3 at 10, 0 and 2 at 15, and 2 and 3 at 15.

1. **A late answer can make a blocked edge part of a final route.** On the diamond, a forward step
   from 0 to 3 asks about edge 0. The world changes, so withdraw it, and the next step asks again.
   The old check now returns 10, which is accepted, and the query gives 0, 1, 3 at 20 as final. The
   new check's `:blocked` is then refused with `:already_answered`, and that route stays final.
   README.md tells the caller to drop the old result. Should the planner be able to tell them apart?
2. **Lowering a zone's speed limit stops at an aisle that's been checked.** This is NOTES.md's open
   question. On the diamond, answer edge 1 at 14, and revise edges 0 to 3 to 25 in a loop. Edge 1 is
   refused, which ends the loop with only edge 0 revised. A caller who carries on from there gets
   0, 2, 3 at 30, where the whole change would give 50. Withdrawing edge 1 first works, but then it's
   checked again. The ticket says that an answer stays, and doesn't list this refusal.
3. **The default strategy can search for over 6 minutes on an ordinary map.** Take a 1000 by 1000
   grid with four neighbors and costs of 100, block a tenth of the nodes at random, and go from corner
   to corner with checks that take no time. `:bisect` took 382 s for 18,285 checks, and 321 s with node
   checks. `:forward` took 47 s for 2,352, and `:backward` 5 s for 15,799. With costs from 100 to 199,
   `:bisect` took 210 s and `:backward` 147 s. (Up to four ran at once, on four cores.) I don't count
   it as a bug: it's 21 ms for each check, where one whole search takes 700 ms and SPEC.md expects a
   check to cost more than that. But README.md's slowest figure for this many edges is 3 minutes, and
   its table shows `:bisect` with the fewest checks, where here it has the most.
4. **Optimistic costs that are all too low are slow even on a small map.** On a 150 by 150 grid with
   four neighbors, where each edge costs 110 and was hoped to cost 100, all 44,700 edges are checked
   and the search takes about 40 s. With optimistic costs of zero, it takes up to 60 s.
