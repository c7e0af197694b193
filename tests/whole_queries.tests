// A whole query runs its own checks, and can carry on after one goes wrong or a step holds it up.

import lazypath { Answer, Planner, Question, Refusal, Strategy, Unanswered, UnansweredWithNodes }
import ./helpers {
  SensorDown, ask, clear, diamond, lower, run, run_until_held_up, upper, with_nodes,
}

test "find_route runs a query, and a second run asks nothing" {
  strategy = each(Strategy.all)
  var planner = diamond(), asked = List<Int>()
  route = planner.find_route(0, 3, question => {
    asked.push(question.edge)
    if question.edge == 1 { :blocked } else { clear(question) }
  }, strategy)

  expect route == lower
  expect Set.of(asked).size == asked.size and planner.question_count == asked.size
  expect planner.find_route(0, 3, _ => :blocked, strategy) == lower
  expect planner.question_count == asked.size
}

test "find_route returns none if every route is blocked" {
  var planner = diamond()
  expect planner.find_route(0, 3, _ => :blocked) is none
  expect planner.question_count == 2
}

test "find_route carries on after a check that failed" {
  var planner = diamond()
  expect planner.find_route(0, 3, question => {
    if question.edge == 1 { fail SensorDown {} }
    clear(question)
  }, :forward) fails SensorDown {}

  expect planner.status(0) == :answered(:cost(10)) and planner.status(1) == :unasked
  expect planner.find_route(0, 3, clear) == upper
}

test "find_route carries on after an answer that was refused" {
  var planner = diamond()
  expect planner.find_route(0, 3, _ => :cost(9), :forward) fails Refusal.below_optimistic(0, 9, 10)
  expect planner.find_route(0, 3, clear) == upper
}

test "a node check that fails is withdrawn, and one that's open only holds up node checks" {
  var planner = diamond()
  expect planner.find_route_with_nodes(0, 3, node => {
    if node == 1 { fail SensorDown {} }
    :clear
  }, clear, :forward) fails SensorDown {}

  expect [0, 3].all(node => planner.node_status(node) == :answered(:clear))
  expect planner.node_status(1) == :unasked
  expect planner.next_with_nodes(0, 3, :forward) == :check_node(1)
  expect run(edit planner, with_nodes) fails UnansweredWithNodes { nodes: [1], edges: [] }
  expect planner.question_count == 4

  expect run(edit planner) == ("edge 0, edge 1", upper)
  expect planner.node_status(1) == :asked
}

test "the two checks can fail in different ways" {
  var planner = diamond()
  expect planner.find_route_with_nodes(
    0,
    3,
    node => {
      if node == 2 { fail SensorDown {} }
      :clear
    },
    _ => fail Unanswered { edges: [7] },
    :forward,
  ) fails Unanswered { edges: [7] }

  expect planner.status(0) == :unasked and planner.node_status(1) == :answered(:clear)
}

test "find_route doesn't repeat a question that next has put" {
  var planner = diamond()
  expect planner.next(0, 3, :forward) is :check(_)
  expect planner.find_route(0, 3, clear) fails Unanswered { edges: [0] }
  planner.answer(0, :cost(10))
  expect planner.find_route(0, 3, clear) == upper
}

test "a whole query asks what it can, and then says which open questions hold it up" {
  var planner = diamond()
  expect ask(edit planner) == "edge 0"
  expect run_until_held_up(edit planner)
    == ("edge 1", "the questions about edges [0] have to be answered or withdrawn")

  expect ask(edit planner, with_nodes) == "node 0"
  expect run_until_held_up(edit planner, with_nodes)
    == (
      "node 3, node 1",
      "the questions about nodes [0] and edges [0] have to be answered or withdrawn",
    )
}

test "a check that goes wrong leaves open a question that next has put" {
  is_refused = each(false, true)
  var planner = diamond()
  expect planner.next(0, 3, :forward) is :check(Question { edge: 0, .. })
  _ = planner.find_route(0, 3, _ => {
    if not is_refused { fail SensorDown {} }
    :cost(9)
  }) catch _ {
    none
  }

  expect planner.status(0) == :asked and planner.status(1) == :unasked
  expect planner.next(0, 3, :forward) is :check(Question { edge: 1, .. })
  expect planner.question_count == 3
}

test "a check can run a planner of its own, whose failure is passed on" {
  var coarse = diamond(), fine = diamond()
  expect fine.next(0, 3, :backward) is :check(Question { edge: 1, .. })
  expect coarse.find_route(0, 3, _ => cost_across(edit fine)) fails Unanswered { edges: [1] }
  expect coarse.status(0) == :unasked and coarse.status(1) == :unasked

  fine.answer(1, :cost(10))
  expect coarse.find_route(0, 3, _ => cost_across(edit fine))?.cost == 40
  expect fine.question_count == 2
}

fn cost_across(edit planner: Planner) -> Answer {
  route = planner.find_route(0, 3, clear) else return :blocked
  :cost(Int(route.cost))
}
