// Chooses which node to eliminate next, by its degree: its number of remaining neighbors.

import ./elimination { Elimination }
import ./graphs { Graph }
import ./order_fill { OrderFill }

// Always eliminates a node of the least degree, and of those the lowest.
pub fn eliminate_all(graph: Graph) -> Elimination {
  var elimination = Elimination(graph), queue = Queue(graph.node_count())
  for _ in 0..graph.node_count() {
    node = queue.pop(edit elimination, max_degree: Int.max_value())
      else panic("each remaining node is in the queue")
    elimination.eliminate(node)
    queue.requeue(elimination.rows[node])
  }

  elimination
}

// Adds only edges that the given order would. A node of low degree may go ahead of its turn if it
// keeps to those, which saves making most of a poor order's waste just to take it out again.
pub fn eliminate_within(graph: Graph, allowed: OrderFill) -> Elimination {
  var elimination = Elimination(graph), queue = Queue(graph.node_count())
  for due in allowed.order.nodes {
    if not elimination.remains(due) { continue }
    elimination.update(due)

    // Without this margin, each node on a mesh's wide front would be tried after every elimination.
    max_degree = elimination.rows[due].size * 7 / 8
    while elimination.remains(due) {
      node = queue.pop(edit elimination, max_degree) else due

      // A node that can't go yet comes back to the queue when one of its neighbors goes.
      if node == due or allowed.is_clique(elimination.rows[node]) {
        elimination.eliminate(node)
        queue.requeue(elimination.rows[node])
      }
    }
  }

  elimination
}

// Nodes wait under a key that's no more than their degree, which is only worked out once they reach
// the front. An entry whose key has changed since stays in the heap, and is skipped.
type Queue { entries: Heap<(Int, Int)>, keys: List<Int>, is_exact: List<Bool> }

fn Queue.new(node_count: Size) -> Queue {
  var queue = Queue {
    entries: Heap(),
    keys: List.filled(node_count, 0),
    is_exact: List.filled(node_count, false),
  }

  for node in 0..node_count { queue.push(node, 0, is_exact: false) }
  queue
}

fn Queue.push(edit self, node: Int, key: Int, is_exact: Bool) {
  @entries.push((key, node), (a, b) => a < b)
  @keys[node] = key
  @is_exact[node] = is_exact
}

// Takes out a node of the least degree, unless that's over `max_degree`, and updates its row.
fn Queue.pop(edit self, edit elimination: Elimination, max_degree: Int) -> Int? {
  while @entries.peek() is some((key, node)) and key <= max_degree {
    @entries.pop((a, b) => a < b)
    if key != @keys[node] or not elimination.remains(node) { continue }
    if @is_exact[node] { return node }
    elimination.update(node)
    @push(node, elimination.rows[node].size, is_exact: true)
  }

  none
}

// An eliminated node's neighbors have each lost one neighbor, and are now joined to each other.
fn Queue.requeue(edit self, neighbors: [Int]) {
  for node in neighbors {
    @push(node, max(@keys[node], neighbors.size) - 1, is_exact: false)
  }
}
