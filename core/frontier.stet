// The state of an A* search: the best way found to each node, and the order to expand them in.

import ./roadmap { max_way_cost }

// Ways are compared by cost, then by how many questions they still need, and then by how many
// answers. Otherwise the caller would be asked about a new route that only ties with one that
// they've checked, or are checking now.
pub data Weight { cost: i128, unasked: Int = 0, unchecked: Int = 0 }

pub Weight is Ordered

// `via` is the way's last edge, which only the start lacks. A node is open until it's expanded.
pub data Label { weight: Weight, via: Int?, is_open: Bool }

type Entry { priority: Weight, node: Int }

fn is_sooner(a: Entry, b: Entry) -> Bool { a.priority < b.priority }

pub type Frontier {
  pub readonly labels: List<Label?>,
  pub readonly estimates: List<i128>,
  // Each open node has an entry. One that's out of date is skipped when it reaches the front.
  queue: Heap<Entry>,
}
  claim @labels.size == @estimates.size
  claim is_heap(@queue.items(), is_sooner)
  claim every entry in @queue.items() { 0 <= entry.node < @labels.size }
  claim every estimate in @estimates { is_summable(estimate) }
  claim every label in @labels {
    if label is some(Label { weight, .. }) { is_summable(weight.cost) }
  }
  claim every node, label in @labels {
    if label is some(Label { weight, is_open: true, .. }) {
      any entry in @queue.items() { entry.stands_for(node, weight, @estimates[node]) }
    }
  }

pub fn Frontier.new(take estimates: List<i128>) -> Frontier {
  proved require every estimate in estimates { is_summable(estimate) }
  claim result.estimates == old estimates and every label in result.labels { label is none }

  Frontier { labels: List<Label?>.filled(estimates.size, none), estimates, queue: Heap() }
}

// Records a way to a node, and queues the node to be expanded.
pub fn Frontier.open(edit self, node: Int, weight: Weight, via: Int?) {
  proved require 0 <= node < @labels.size, is_summable(weight.cost)
  claim @labels == (old @labels).with_item_at(node, Label { weight, via, is_open: true })

  @labels[node] = Label { weight, via, is_open: true }
  @queue.push(Entry { priority: priority_of(weight, @estimates[node]), node }, is_sooner)

  // Entries behind the goal's never reach the front, so each repair would add to the pile.
  if @queue.size > 2 * @labels.size { @rebuild_queue() }
}

fn Frontier.rebuild_queue(edit self) {
  @queue.clear()
  for node, label in @labels {
    if label is some(Label { weight, is_open: true, .. }) {
      @queue.push(Entry { priority: priority_of(weight, @estimates[node]), node }, is_sooner)
    }
  }
}

pub fn Frontier.forget(edit self, node: Int) {
  proved require 0 <= node < @labels.size

  @labels[node] = none
}

pub fn Frontier.is_closed(self, node: Int) -> Bool {
  proved require 0 <= node < @labels.size

  @labels[node] is some(label) and not label.is_open
}

// Closes the most promising open node and returns it, or returns none if no open node could lead
// to a better way to the goal.
pub fn Frontier.close_next(edit self, goal: Int) -> Int? {
  proved require 0 <= goal < @labels.size
  claim if result is some(node) {
    (old @labels).get(node) is some(some(label))
      and label.is_open
      and (old self).is_as_promising(node, label.weight)
      and @labels == (old @labels).with_item_at(node, Label { ..label, is_open: false })
  } else {
    @labels == old @labels and @is_settled(goal)
  }

  limit = @labels[goal].map(label => priority_of(label.weight, @estimates[goal]))
  while @queue.peek() is some(entry) {
    if limit is some(best) and best <= entry.priority { return none }
    @queue.pop(is_sooner)
    label = @labels[entry.node] else continue
    if label.is_open and priority_of(label.weight, @estimates[entry.node]) == entry.priority {
      @labels[entry.node] = Label { ..label, is_open: false }
      return entry.node
    }
  }

  none
}

fn priority_of(weight: Weight, estimate: i128) -> Weight {
  proved require is_summable(weight.cost), is_summable(estimate)

  Weight { ..weight, cost: weight.cost + estimate }
}

// Two such costs can be added in an i128.
pub spec fn is_summable(cost: Int) -> Bool { 0 <= cost < 1 << 126 }

// Whether a way over so many edges, and the nodes that they lead to, could have this weight.
pub spec fn Weight.is_within(self, edge_count: Int) -> Bool {
  0 <= @cost <= max_way_cost(edge_count)
    and 0 <= @unasked <= 2 * edge_count
    and 0 <= @unchecked <= 2 * edge_count
}

// Whether a way to a node would be expanded no later than any open node.
pub spec fn Frontier.is_as_promising(self, node: Int, weight: Weight) -> Bool {
  0 <= node < @labels.size and every other, label in @labels {
    if label is some(Label { weight: rival, is_open: true, .. }) {
      weight.score() + score_of(@estimates[node], 0, 0)
        <= rival.score() + score_of(@estimates[other], 0, 0)
    }
  }
}

// A weight's parts as one number, so that proofs can add and compare them. No count that fits in an
// Int makes up for a unit of the part before it.
pub spec fn score_of(cost: Int, unasked: Int, unchecked: Int) -> Int {
  (cost * (1 << 64) + unasked) * (1 << 64) + unchecked
}

pub spec fn Weight.score(self) -> Int { score_of(@cost, @unasked, @unchecked) }

// Whether the goal has a label that no way through this node, having scored so much, could beat.
pub spec fn Frontier.rules_out(self, goal: Int, node: Int, score: Int) -> Bool {
  0 <= node < @labels.size
    and 0 <= goal < @labels.size
    and @labels[goal] is some(best)
    and best.weight.score() + score_of(@estimates[goal], 0, 0)
      <= score + score_of(@estimates[node], 0, 0)
}

pub spec fn Frontier.is_settled(self, goal: Int) -> Bool {
  every node, label in @labels {
    if label is some(Label { weight, is_open: true, .. }) { @rules_out(goal, node, weight.score()) }
  }
}

spec fn Entry.stands_for(self, node: Int, weight: Weight, estimate: i128) -> Bool {
  @node == node
    and @priority.cost == weight.cost + estimate
    and @priority.unasked == weight.unasked
    and @priority.unchecked == weight.unchecked
}

pub spec fn Frontier.unlabeled_count(self) -> Int { @labels.count(label => label is none) }

pub spec fn Frontier.open_count(self) -> Int {
  @labels.count(label => label is some(Label { is_open: true, .. }))
}

pub spec fn Frontier.labels_score(self) -> Int {
  @labels.sum(label => if label is some(Label { weight, .. }) { weight.score() } else { 0 })
}

// Whether the labels are the earlier ones, or else more nodes have one, or else they score less.
pub spec fn Frontier.is_no_worse(self, earlier: Frontier) -> Bool {
  @labels == earlier.labels
    or (@unlabeled_count(), @labels_score()) < (earlier.unlabeled_count(), earlier.labels_score())
}
