// Laws that say what must never happen to a user. This file is only here for its proofs, and the
// package's users can't import it.

import ./lazypath { Answer, Planner, Strategy }

pub type Call =
  | next(Int, Int, Strategy)
  | tentative_route(Int, Int)
  | answer(Int, Answer)
  | withdraw(Int)

// Makes a call, which may be refused, and returns the edge that it asked about.
fn make(edit planner: Planner, call: Call) -> Int? {
  match call {
    :next(start, goal, strategy) => {
      step = planner.next(start, goal, strategy) catch _ { return none }
      if step is :check(question) { return question.edge }
    }
    :tentative_route(start, goal) => _ = planner.tentative_route(start, goal) catch _ { none }
    :answer(edge, answer) => planner.answer(edge, answer) catch _ {}
    :withdraw(edge) => planner.withdraw(edge) catch _ {}
  }

  none
}

// Whatever calls are made, an edge that isn't withdrawn is asked about once at most. If it has an
// answer, it keeps that answer and isn't asked about at all.
pub fn times_asked(edit planner: Planner, edge: Int, calls: [Call]) -> Int {
  require not calls.has(:withdraw(edge))

  claim result <= 1
  claim if (old planner).roadmap.statuses.get(edge) is some(:answered(answer)) {
    result == 0 and planner.roadmap.statuses.get(edge) == :answered(answer)
  }

  var count = 0
  for call in calls {
    invariant count == 0 or (count == 1 and planner.roadmap.statuses.get(edge) != :unasked)
    invariant if (old planner).roadmap.statuses.get(edge) is some(:answered(answer)) {
      count == 0 and planner.roadmap.statuses.get(edge) == :answered(answer)
    }

    if make(edit planner, call) == edge { count += 1 }
  }

  count
}
