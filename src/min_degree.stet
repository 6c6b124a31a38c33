// Chooses which node to eliminate next, by its degree: its number of remaining neighbors.

import ./elimination { Elimination }
import ./graphs { Graph }
import ./order_fill { OrderFill }

// Always eliminates a node of the least degree, and of those the lowest.
pub fn eliminate_all(graph: Graph) -> Elimination {
  claim result.extends(graph) and result.done == graph.node_count()
  claim never panics
  claim terminates

  var elimination = Elimination(graph), queue = Queue(graph.node_count())
  for done in 0..graph.node_count() {
    invariant elimination.extends(graph) and elimination.done == done and queue.tracks(elimination)
    invariant every other in 0..graph.node_count() {
      if elimination.is_remaining(other) { queue.has(other) }
    }

    prove queue.has(elimination.order.nodes[done])
    node = queue.pop(edit elimination, max_degree: Int.max_value())
      else panic("each remaining node is in the queue")
    elimination.eliminate(node)
    queue.lower_keys(elimination.rows[node])
    queue.requeue(elimination.rows[node])
  }

  elimination
}

// Adds only edges that the given order would. A node of low degree may go ahead of its turn if it
// keeps to those, which saves making most of a poor order's waste just to take it out again.
pub fn eliminate_within(graph: Graph, allowed: OrderFill) -> Elimination {
  proved require allowed.describes(graph)
  claim result.extends(graph) and result.done == graph.node_count()
  claim keeps_within(graph, allowed, result)
  claim never panics
  claim terminates

  var elimination = Elimination(graph), queue = Queue(graph.node_count())
  var gaps = List<(Int, Int)?>.filled(graph.node_count(), none)
  for turn, due in allowed.order.nodes {
    // The node that's due comes first of those that remain, so the order would join its neighbors.
    invariant keeps_within(graph, allowed, elimination) and are_gaps(graph.node_count(), gaps)
    invariant elimination.extends(graph) and queue.tracks(elimination)
    invariant every node: Int {
      if elimination.is_remaining(node) { allowed.order.rank(node) >= turn }
    }

    if not elimination.remains(due) { continue }
    elimination.update(due)

    // Without this margin, each node on a mesh's wide front would be tried after every elimination.
    max_degree = elimination.rows[due].size * 7 / 8
    while elimination.remains(due) {
      invariant elimination.extends(graph) and queue.tracks(elimination)
      invariant keeps_within(graph, allowed, elimination) and are_gaps(graph.node_count(), gaps)
      invariant every node: Int {
        if elimination.is_remaining(node) { allowed.order.rank(node) >= turn }
      }

      decreases (graph.node_count() - elimination.done, queue.entries.size)

      node = queue.pop(edit elimination, max_degree) else due

      // A node that can't go yet may come back to the queue when one of its neighbors goes.
      if node != due and allowed.find_gap(elimination.rows[node]) is some(gap) {
        gaps[node] = gap
        continue
      }

      spec before = elimination
      elimination.eliminate(node)
      row = elimination.rows[node]
      prove every a in row, b in row { a == b or order_fill.joins(graph, allowed.order, a, b) } by {
        if node == due {
          prove order_fill.closes(graph, allowed.order, node, a, b)
        } else {
          prove before.rows[node].has(a) and before.rows[node].has(b)
        }
      }

      queue.lower_keys(row)
      queue.requeue(worth_trying(allowed, elimination, gaps, row))
    }
  }

  prove elimination.done == graph.node_count() by {
    if elimination.done < graph.node_count() {
      prove elimination.is_remaining(elimination.order.nodes[elimination.done])
    }
  }

  elimination
}

// Returns those of an eliminated node's neighbors that may now be able to go. Trying each again
// would take time for every pair of them. But a node's last gap, of two neighbors that the order
// wouldn't join, usually still shows that it can't: both remain, or one has a gap with an end of
// the row.
fn worth_trying(
  allowed: OrderFill,
  elimination: Elimination,
  gaps: [(Int, Int)?],
  row: [Int],
) -> List<Int> {
  proved require allowed.order.nodes.size == elimination.rows.size,
    are_gaps(elimination.rows.size, gaps)
  proved require every node in row { 0 <= node < gaps.size }
  claim every node in result { 0 <= node < gaps.size }
  claim never panics

  first = row.min_by(node => allowed.order.ranks[node]) else return []
  last = row.max_by(node => allowed.order.ranks[node]) else first
  row.filter(node => {
    (a, b) = gaps[node] else return true
    allowed.find_gap([a, b, first, last].filter(other => elimination.remains(other))) is none
  })
}

// Nodes wait under a key that's no more than their degree, which is only worked out once they reach
// the front. An entry whose key has changed since stays in the heap, and is skipped.
type Queue { entries: Heap<(Int, Int)>, keys: List<Int>, is_exact: List<Bool> }
  claim @keys.size == @is_exact.size
  claim every (_, node) in @entries.items() { 0 <= node < @keys.size }

fn Queue.new(node_count: Size) -> Queue {
  claim result.keys.size == node_count
  claim every node in 0..node_count { result.has(node) and not result.is_exact[node] }

  var queue = Queue {
    entries: Heap(),
    keys: List.filled(node_count, 0),
    is_exact: List.filled(node_count, false),
  }

  for node in 0..node_count { queue.push(node, 0, is_exact: false) }

  queue
}

fn Queue.push(edit self, node: Int, key: Int, is_exact: Bool) {
  proved require 0 <= node < @keys.size
  claim @entries.size == old @entries.size + 1
  claim @is_exact == (old @is_exact).with_item_at(node, is_exact)
  claim @has(node) and @keeps(old self)

  @entries.push((key, node), (a, b) => a < b)
  @keys[node] = key
  @is_exact[node] = is_exact
}

// Takes out a node of the least degree, unless that's over `max_degree`, and updates its row.
fn Queue.pop(edit self, edit elimination: Elimination, max_degree: Int) -> Int? {
  proved require @tracks(elimination)
  claim @tracks(elimination) and elimination.only_updates(old elimination)
  claim every node in 0..@keys.size {
    if elimination.is_remaining(node) and (old self).has(node) { @has(node) or result == node }
  }

  claim if result is some(node) {
    elimination.is_remaining(node)
      and elimination.is_current(node)
      and @entries.size < old @entries.size
  }

  claim if result is none and max_degree == Int.max_value() { @entries.size == 0 }
  claim never panics
  claim terminates

  while @entries.peek() is some((key, node)) and key <= max_degree {
    invariant @tracks(elimination) and elimination.only_updates(old elimination)
    invariant @entries.size <= old @entries.size
    invariant every other in 0..@keys.size {
      if elimination.is_remaining(other) and (old self).has(other) { @has(other) }
    }

    decreases (@is_exact.count(is_exact => not is_exact), @entries.size)

    @entries.pop((a, b) => a < b)
    if key != @keys[node] or not elimination.remains(node) { continue }
    if @is_exact[node] { return node }
    elimination.update(node)
    @push(node, elimination.rows[node].size, is_exact: true)
  }

  none
}

// An eliminated node's neighbors have each lost one neighbor, and are now joined to each other.
// Their entries are out of date until they're requeued.
fn Queue.lower_keys(edit self, neighbors: [Int]) {
  proved require every node in neighbors { 0 <= node < @keys.size }
  claim @keys.size == old @keys.size
  claim every node in 0..@keys.size {
    @has(node) or neighbors.has(node) or not (old self).has(node)
  }

  claim every node, is_exact in @is_exact {
    is_exact == ((old @is_exact)[node] and not neighbors.has(node))
  }

  claim never panics

  for node in neighbors {
    @keys[node] = max(@keys[node], neighbors.size) - 1
    @is_exact[node] = false
  }
}

fn Queue.requeue(edit self, nodes: [Int]) {
  proved require every node in nodes { 0 <= node < @keys.size }
  claim @keeps(old self) and every node in nodes { @has(node) }
  claim every node, is_exact in @is_exact { not is_exact or (old @is_exact)[node] }
  claim never panics

  for node in nodes { @push(node, @keys[node], is_exact: false) }
}

spec fn are_gaps(node_count: Int, gaps: [(Int, Int)?]) -> Bool {
  gaps.size == node_count and every gap in gaps {
    if gap is some((a, b)) { 0 <= a < node_count and 0 <= b < node_count }
  }
}

spec fn Queue.has(self, node: Int) -> Bool {
  0 <= node < @keys.size and @entries.items().has((@keys[node], node))
}

spec fn Queue.keeps(self, before: Queue) -> Bool {
  @keys.size == before.keys.size
    and every node in 0..@keys.size { @has(node) or not before.has(node) }
}

// Each key that's exact comes from a row that's still up to date.
spec fn Queue.tracks(self, elimination: Elimination) -> Bool {
  @keys.size == elimination.rows.size
    and every node, is_exact in @is_exact { not is_exact or elimination.is_current(node) }
}

pub spec fn keeps_within(graph: Graph, allowed: OrderFill, elimination: Elimination) -> Bool {
  every a: Int, b: Int {
    if elimination.joins(a, b) { order_fill.joins(graph, allowed.order, a, b) }
  }
}
