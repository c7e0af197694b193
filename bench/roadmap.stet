// Compares ten queries with and without node checks, on a roadmap of 20,000 random poses among
// round obstacles.

import lazypath { Answer, Edge, NodeAnswer, Planner, Question, Strategy }
import random

const pose_count = 20_000
const side = 100_000
const reach = 1400
const radius = 4000

type Coordinate = Int where 0 <= it < side

data Point { x: Coordinate, y: Coordinate }

fn distance(a: Point, b: Point) -> Int {
  ((a.x - b.x) * (a.x - b.x) + (a.y - b.y) * (a.y - b.y)).isqrt()
}

fn scatter(edit rng: random.Rng, count: Size) -> List<Point> {
  List.filled_by(count, _ => Point { x: rng.below(side), y: rng.below(side) })
}

// Joins each pose to those within reach. The poses are in order from left to right.
fn join(poses: [Point]) -> List<Edge> {
  var edges = List<Edge>()
  for from, pose in poses {
    for to in from + 1..poses.size {
      if poses[to].x - pose.x > reach { break }
      optimistic_cost = distance(pose, poses[to])
      if optimistic_cost <= reach { edges.push(Edge { from, to, optimistic_cost }) }
    }
  }

  edges
}

// What's off the roadmap counts as blocked.
type World { poses: List<Point>, discs: List<Point> }

fn World.is_free(self, point: Point) -> Bool { @discs.all(disc => distance(disc, point) > radius) }

fn World.check_node(self, node: Int) -> NodeAnswer {
  if @poses.get(node) is some(pose) and @is_free(pose) { :clear } else { :blocked }
}

fn World.check_edge(self, question: Question) -> Answer {
  (some(from), some(to)) = (@poses.get(question.from), @poses.get(question.to)) else return :blocked
  middle = Point { x: (from.x + to.x) / 2, y: (from.y + to.y) / 2 }
  if [from, middle, to].all(point => @is_free(point)) {
    :cost(question.optimistic_cost)
  } else {
    :blocked
  }
}

fn main() {
  var rng = random.new(1)
  poses = scatter(edit rng, pose_count).sorted_by(pose => pose.x)
  world = World { poses, discs: scatter(edit rng, 40) }
  edges = join(world.poses)
  free = List.filled_by(pose_count, node => node).filter(node => world.check_node(node) is :clear)
  queries = List.filled_by(10, _ => (free[rng.below(free.size)], free[rng.below(free.size)]))
  Console.print("{pose_count.with_commas()} nodes, {edges.size.with_commas()} edges")
  for strategy in Strategy.all {
    for checks_nodes in [false, true] {
      var planner = Planner(pose_count, edges), total: i128 = 0, checked = Set<Int>()
      began = Clock.monotonic()
      for (start, goal) in queries {
        route = if checks_nodes {
          planner.find_route_with_nodes(
            start,
            goal,
            node => {
              checked.add(node)
              world.check_node(node)
            },
            question => world.check_edge(question),
            strategy,
          )
        } else {
          planner.find_route(start, goal, question => world.check_edge(question), strategy)
        }

        if route is some(found) { total += found.cost }
      }

      each_micros = (Clock.monotonic() - began).micros() / planner.question_count
      checks = "{planner.question_count - checked.size} edge and {checked.size} node checks"
      Console.print("{strategy.name.pad_end(13)} cost {total}, {checks}, {each_micros} µs each")
    }
  }
}
