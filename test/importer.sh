#!/bin/sh
# Adds the package to a new program that must not panic or hang, and has that proved and run. An
# importer proves the claims again, and can lose a proof that passes here.
set -eu

package=$PWD
scratch=$(mktemp -d)
trap 'rm -rf "$scratch"' EXIT
stet new "$scratch/robot" tool empty
cd "$scratch/robot"

stet add "$package" local/lazypath > ../added.txt 2>&1
cat ../added.txt
if grep -q panic ../added.txt; then
  echo "users are told that the package may panic" >&2
  exit 1
fi

cat > src/main.stet <<'END'
must not panic
must terminate

import local/lazypath { Edge, Planner }

fn cost_after_blocking() -> i128? {
  var planner = Planner(2, [
    Edge { from: 0, to: 1, optimistic_cost: 10 },
    Edge { from: 0, to: 1, optimistic_cost: 30 },
  ])

  if planner.next(0, 1) is :check(question) { planner.withdraw(question.edge) }
  planner.answer(0, :blocked)
  planner.find_route(0, 1, question => :cost(question.optimistic_cost))?.cost
}

fn cost_around_node() -> i128? {
  var planner = Planner(3, [
    Edge { from: 0, to: 1, optimistic_cost: 10 },
    Edge { from: 1, to: 2, optimistic_cost: 10 },
    Edge { from: 0, to: 2, optimistic_cost: 40 },
  ])

  if planner.next_with_nodes(0, 2) is :check_node(node) { planner.withdraw_node(node) }
  planner.answer_node(1, :blocked)
  planner.find_route_with_nodes(0, 2, _ => :clear, edge => :cost(edge.optimistic_cost))?.cost
}

fn cost_after_revising() -> i128? {
  var planner = Planner(2, [Edge { from: 0, to: 1, optimistic_cost: 10 }])
  planner.revise(0, 50)
  planner.tentative_route(0, 1)?.cost
}

fn cost_after_late_answers() -> i128? {
  var planner = Planner(2, [Edge { from: 0, to: 1, optimistic_cost: 60 }])
  :check_node(node) = planner.next_with_nodes(0, 1) else return none
  :check(question) = planner.next(0, 1) else return none
  (node_id, id) = (planner.node_question_id(node), planner.question_id(question.edge))
  planner.withdraw_node(node)
  planner.withdraw(question.edge)
  planner.answer_node_question(node_id, :blocked) catch :node_out_of_date(_) {}
  planner.answer_question(id, :blocked) catch :out_of_date(_) {}
  planner.tentative_route(0, 1)?.cost
}

fn main() -> u8 {
  costs = (cost_after_blocking(), cost_around_node(), cost_after_revising()) catch _ { return 2 }
  late_cost = cost_after_late_answers() catch _ { return 2 }
  if costs.0 == 30 and costs.1 == 40 and costs.2 == 50 and late_cost == 60 { 0 } else { 1 }
}
END

stet prove
stet run
