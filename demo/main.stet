// A robot crosses a warehouse. The planner assumes an empty floor, and learns of the walls and the
// mud only by asking.

import lazypath { Answer, Edge, Planner, Question }

const floor_plan = """
  ..........#..................
  ..........#......~~~~........
  ..........#.....~~~~~~.......
  .S........D.....~~~~~~.....G.
  ..........#.....~~~~~~.......
  ..........#......~~~~........
  ..........#..................
  ..........#..................
  .............................
  """

// A node's number is its cell's position in the plan, in which each row ends with a newline.
const width = 29
const height = 9

fn node_at(x: Int, y: Int) -> Int { y * (width + 1) + x }

// Joins each cell to its eight neighbors. Costs are in centimeters.
fn empty_floor() -> List<Edge> {
  var edges = List<Edge>()
  for y in 0..height {
    for x in 0..width {
      for (dx, dy, optimistic_cost) in [(1, 0, 100), (0, 1, 100), (1, 1, 141), (-1, 1, 141)] {
        if not (0 <= x + dx < width and y + dy < height) { continue }
        edges.push(Edge { from: node_at(x, y), to: node_at(x + dx, y + dy), optimistic_cost })
      }
    }
  }

  edges
}

// This stands for the expensive part, such as a collision check.
fn inspect(question: Question, is_door_open: Bool) -> Answer {
  // What's off the plan counts as a wall.
  cells = [floor_plan.get(question.from) else '#', floor_plan.get(question.to) else '#']
  if cells.has('#') or (cells.has('D') and not is_door_open) { return :blocked }
  :cost(question.optimistic_cost.saturating_mul(if cells.has('~') { 3 } else { 1 }))
}

fn travel(edit planner: Planner, title: Str, start: Int, goal: Int, is_door_open: Bool) {
  asked_before = planner.question_count
  route = planner.find_route(start, goal, question => inspect(question, is_door_open)) else {
    Console.print("{title}: there's no way through")
    return
  }

  Console.print("{title}: cost {route.cost}, after {planner.question_count - asked_before} checks")
  var picture = copy floor_plan.bytes
  for node in route.nodes {
    if node != start and node != goal { picture[node] = 'o' }
  }

  Console.print("{picture.utf8_lossy()}\n")
}

fn main() {
  (start, door, goal) = (node_at(1, 3), node_at(10, 3), node_at(27, 3))
  edges = empty_floor()
  var planner = Planner(floor_plan.size, edges)
  Console.print("The floor has {edges.size} edges.\n")
  travel(edit planner, "There", start, goal, false)
  travel(edit planner, "And back", goal, start, false)

  // The door opens, so the answers about it no longer hold.
  for id, edge in edges {
    if edge.from == door or edge.to == door { planner.withdraw(id) }
  }

  travel(edit planner, "With the door open", start, goal, true)
}
