// A whole query runs its own checks, and can carry on after one goes wrong or a step holds it up.

import ./helpers { ask, diamond, run_until_held_up, with_nodes }

test "a whole query asks what it can, and then says which open questions hold it up" {
  var planner = diamond()
  expect ask(edit planner) == "edge 0"
  expect run_until_held_up(edit planner)
    == ("edge 1", "the questions about edges [0] have to be answered or withdrawn")

  expect ask(edit planner, with_nodes) == "node 0"
  expect run_until_held_up(edit planner, with_nodes)
    == (
      "node 3, node 1",
      "the questions about nodes [0] and edges [0] have to be answered or withdrawn",
    )
}
