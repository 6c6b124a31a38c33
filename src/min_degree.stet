// Chooses which node to eliminate next, by its degree: its number of remaining neighbors.

import ./degree_queue { Queue }
import ./elimination { Elimination }
import ./graphs { Graph }
import ./order_fill { OrderFill }

// Always eliminates a node of the least degree, and of those the lowest.
pub fn eliminate_all(graph: Graph) -> Elimination {
  claim result.extends(graph) and result.done == graph.node_count()
  claim never panics
  claim terminates

  var elimination = Elimination(graph), queue = Queue(graph.node_count())
  for done in 0..graph.node_count() {
    invariant elimination.extends(graph) and elimination.done == done and queue.tracks(elimination)
    invariant every other in 0..graph.node_count() {
      if elimination.is_remaining(other) { queue.has(other) }
    }

    prove queue.has(elimination.order.nodes[done])
    node = queue.pop(edit elimination, max_degree: Int.max_value())
      else panic("each remaining node is in the queue")
    elimination.eliminate(node)
    queue.note_elimination(elimination.rows[node], to_retry: elimination.rows[node])
  }

  elimination
}

// Adds only edges that the given order would. A node of low degree may go ahead of its turn if it
// keeps to those, which saves making most of a poor order's waste just to take it out again.
pub fn eliminate_within(graph: Graph, allowed: OrderFill) -> Elimination {
  proved require allowed.describes(graph)
  claim result.extends(graph) and result.done == graph.node_count()
  claim keeps_within(graph, allowed, result)
  claim never panics
  claim terminates

  var elimination = Elimination(graph), queue = Queue(graph.node_count())
  var gaps = List<(Int, Int)?>.filled(graph.node_count(), none)
  for turn, due in allowed.order.nodes {
    // The node that's due comes first of those that remain, so the order would join its neighbors.
    invariant keeps_within(graph, allowed, elimination) and are_gaps(graph.node_count(), gaps)
    invariant elimination.extends(graph) and queue.tracks(elimination)
    invariant every node: Int {
      if elimination.is_remaining(node) { allowed.order.rank(node) >= turn }
    }

    if not elimination.remains(due) { continue }
    elimination.update(due)

    // Without this margin, each node on a mesh's wide front would be tried after every elimination.
    max_degree = elimination.rows[due].size * 7 / 8
    while elimination.remains(due) {
      invariant elimination.extends(graph) and queue.tracks(elimination)
      invariant keeps_within(graph, allowed, elimination) and are_gaps(graph.node_count(), gaps)
      invariant every node: Int {
        if elimination.is_remaining(node) { allowed.order.rank(node) >= turn }
      }

      decreases (graph.node_count() - elimination.done, queue.size())

      node = queue.pop(edit elimination, max_degree) else due

      // A node that can't go yet may come back to the queue when one of its neighbors goes.
      if node != due and allowed.find_gap(elimination.rows[node]) is some(gap) {
        gaps[node] = gap
        continue
      }

      spec before = elimination
      elimination.eliminate(node)
      row = elimination.rows[node]
      prove every a in row, b in row { a == b or order_fill.joins(graph, allowed.order, a, b) } by {
        if node == due {
          prove order_fill.closes(graph, allowed.order, node, a, b)
        } else {
          prove before.rows[node].has(a) and before.rows[node].has(b)
        }
      }

      queue.note_elimination(row, to_retry: worth_trying(allowed, elimination, gaps, row))
    }
  }

  prove elimination.done == graph.node_count() by {
    if elimination.done < graph.node_count() {
      prove elimination.is_remaining(elimination.order.nodes[elimination.done])
    }
  }

  elimination
}

// Returns those of an eliminated node's neighbors that may now be able to go. Trying each again
// would take time for every pair of them. But a node's last gap, of two neighbors that the order
// wouldn't join, usually still shows that it can't: both remain, or one has a gap with an end of
// the row.
fn worth_trying(
  allowed: OrderFill,
  elimination: Elimination,
  gaps: [(Int, Int)?],
  row: [Int],
) -> List<Int> {
  proved require allowed.order.nodes.size == elimination.rows.size,
    are_gaps(elimination.rows.size, gaps)
  proved require every node in row { 0 <= node < gaps.size }
  claim every node in result { 0 <= node < gaps.size }
  claim never panics

  first = row.min_by(node => allowed.order.ranks[node]) else return []
  last = row.max_by(node => allowed.order.ranks[node]) else first
  row.filter(node => {
    (a, b) = gaps[node] else return true
    allowed.find_gap([a, b, first, last].filter(other => elimination.remains(other))) is none
  })
}

spec fn are_gaps(node_count: Int, gaps: [(Int, Int)?]) -> Bool {
  gaps.size == node_count and every gap in gaps {
    if gap is some((a, b)) { 0 <= a < node_count and 0 <= b < node_count }
  }
}

pub spec fn keeps_within(graph: Graph, allowed: OrderFill, elimination: Elimination) -> Bool {
  every a: Int, b: Int {
    if elimination.joins(a, b) { order_fill.joins(graph, allowed.order, a, b) }
  }
}
