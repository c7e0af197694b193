// Graphs and ways to follow a planner's questions, which the other tests share. Questions are
// written as in "node 0, node 3, edge 2", in the order that they were put.

import lazypath { Answer, Edge, Planner, Question, Route, StepWithNodes, Strategy }

// Each edge is given as its two ends and its optimistic cost.
pub fn two_way(edges: [(Int, Int, Int)]) -> List<Edge> {
  edges.map(((from, to, optimistic_cost)) => Edge { from, to, optimistic_cost })
}

pub const diamond_edges = two_way([(0, 1, 10), (1, 3, 10), (0, 2, 15), (2, 3, 15)])

// Its two routes from node 0 to node 3 are `upper` and `lower`.
pub fn diamond() -> Planner { Planner(4, diamond_edges) }

pub const upper = Route { nodes: [0, 1, 3], edges: [0, 1], cost: 20 }
pub const lower = Route { nodes: [0, 2, 3], edges: [2, 3], cost: 30 }

// Edge i joins nodes i and i + 1.
pub fn line(costs: [Int]) -> Planner {
  edges = List.filled_by(costs.size, from => (from, from + 1, costs[from]))
  Planner(costs.size + 1, two_way(edges))
}

// A check that finds each edge at its optimistic cost.
pub fn clear(question: Question) -> Answer { :cost(question.optimistic_cost) }

// What a check fails with.
pub data SensorDown {}

// By default, a query crosses the diamond.
pub data Query {
  start: Int = 0,
  goal: Int = 3,
  strategy: Strategy = :forward,
  checks_nodes: Bool = false,
}

pub const with_nodes = Query { checks_nodes: true }

// Takes a step of either kind, so that one loop can follow both.
pub fn take_step(edit planner: Planner, query: Query) -> StepWithNodes {
  Query { start, goal, strategy, checks_nodes } = query
  if checks_nodes { return planner.next_with_nodes(start, goal, strategy) }
  match planner.next(start, goal, strategy) {
    :check(question) => :check_edge(question)
    :waiting(edges) => :waiting([], edges)
    :found(route) => :found(route)
    :unreachable => :unreachable
  }
}

// Takes so many steps, each of which has to put a question, and leaves those open.
pub fn ask(edit planner: Planner, query: Query = Query {}, count: Size = 1) -> Text {
  asked = List.filled_by(count, _ => match take_step(edit planner, query) {
    :check_node(node) => "node {node}"
    :check_edge(question) => "edge {question.edge}"
    :waiting(_, _) | :found(_) | :unreachable => panic("a question is due")
  })

  asked.join(", ")
}

// Expects steps across the diamond to ask about these edges in turn, and answers.
pub fn converse(edit planner: Planner, exchanges: [(Int, Answer)]) {
  for (edge, answer) in exchanges {
    expect ask(edit planner) == "edge {edge}"
    planner.answer(edge, answer)
  }
}

// Runs a whole query, whose checks find only these nodes blocked and each edge at its optimistic
// cost. Returns its questions and its route.
pub fn run(edit planner: Planner, query: Query = Query {}, blocked: [Int] = []) -> (Text, Route?) {
  var asked = Questions {}
  route = run_noting(edit planner, edit asked, query, blocked)
  (asked.lines.join(", "), route)
}

// The same for a query that has to fail, with the failure's text in place of a route.
pub fn run_until_held_up(edit planner: Planner, query: Query = Query {}) -> (Text, Text) {
  var asked = Questions {}
  _ = run_noting(edit planner, edit asked, query, []) catch failure {
    return (asked.lines.join(", "), "{failure}")
  }

  panic("the query should have been held up")
}

fn run_noting(
  edit planner: Planner,
  edit asked: Questions,
  query: Query,
  blocked: [Int],
) -> Route? {
  Query { start, goal, strategy, checks_nodes } = query
  with Diary = edit asked {
    if checks_nodes {
      planner.find_route_with_nodes(
        start,
        goal,
        node => {
          Diary.note("node {node}")
          if blocked.has(node) { :blocked } else { :clear }
        },
        question => note_edge(question),
        strategy,
      )
    } else {
      planner.find_route(start, goal, question => note_edge(question), strategy)
    }
  }
}

fn note_edge(question: Question) -> Answer {
  Diary.note("edge {question.edge}")
  clear(question)
}

// Two closures in one call can't change the same list, so a query's checks write to this.
port Diary {
  note(line: Str)
}

type Questions { lines: List<Text> = [] }

Questions is Diary {
  fn note(edit self, line: Str) { @lines.push(line) }
}
