// Orders of a graph's nodes, and what follows when one is perfect.
//
// An order is perfect if each node's earlier neighbors are a clique. With the node itself, they're
// that node's own clique. Eliminating takes such a graph apart from its last node back, so an
// elimination order is a perfect order reversed. Only `Elimination.perfect_order` and
// `Structure.elimination_order` turn one into the other.

import ./graphs { Graph }
import ./rising_lists { is_rising }

// The nodes in any order, such as one that they're eliminated in.
// `ranks[node]` is where a node stands in `nodes`.
pub type Order { pub readonly nodes: List<Int>, pub readonly ranks: List<Int> }
  claim @ranks.size == @nodes.size
  claim every rank, node in @nodes { 0 <= node < @ranks.size and @ranks[node] == rank }
  claim every node, rank in @ranks { 0 <= rank < @nodes.size and @nodes[rank] == node }

pub fn Order.new(node_count: Size) -> Order {
  claim result.nodes.size == node_count

  Order { nodes: List.filled_by(node_count, i => i), ranks: List.filled_by(node_count, i => i) }
}

// Gives a node a new rank, and gives its old one to the node that was there.
pub fn Order.move(edit self, node: Int, rank: Int) {
  claim @nodes.size == old @nodes.size

  displaced = @nodes[rank]
  @nodes.swap(rank, @ranks[node])
  @ranks.swap(node, displaced)
}

pub fn Order.reversed(self) -> Order {
  claim result.nodes.size == @nodes.size
  claim every node in 0..@nodes.size { result.ranks[node] == @nodes.size - 1 - @ranks[node] }

  Order { nodes: @nodes.reversed(), ranks: @ranks.map(rank => @nodes.size - 1 - rank) }
}

pub fn earlier_neighbors(graph: Graph, order: Order, node: Int) -> List<Int> {
  require 0 <= node < graph.node_count() == order.nodes.size
  claim are_earlier_neighbors(graph, order, node, result)

  graph.neighbors(node).filter(other => order.ranks[other] < order.ranks[node])
}

pub fn latest(order: Order, nodes: [Int]) -> Int? {
  proved require every node in nodes { 0 <= node < order.ranks.size }
  claim is_latest(order, nodes, result)

  nodes.max_by(node => order.ranks[node])
}

// For claims, which can then ask about any number.
pub spec fn Order.rank(self, node: Int) -> Int {
  if 0 <= node < @ranks.size { @ranks[node] } else { -1 }
}

pub spec fn Order.is_perfect(self, graph: Graph) -> Bool {
  @nodes.size == graph.node_count() and every node: Int, a: Int, b: Int {
    if a != b and graph.joins_both(node, a, b) and max(@rank(a), @rank(b)) < @rank(node) {
      graph.joins(a, b)
    }
  }
}

pub spec fn are_earlier_neighbors(graph: Graph, order: Order, node: Int, nodes: [Int]) -> Bool {
  is_rising(nodes)
    and (every other in nodes {
      graph.joins(node, other) and order.rank(other) < order.rank(node)
    })
    and every other: Int {
      if graph.joins(node, other) and order.rank(other) < order.rank(node) { nodes.has(other) }
    }
}

pub spec fn is_latest(order: Order, nodes: [Int], found: Int?) -> Bool {
  match found {
    some(last) => nodes.has(last) and every node in nodes { order.rank(node) <= order.rank(last) }
    none => nodes.size == 0
  }
}

pub spec fn latest_place(order: Order, nodes: [Int]) -> Int {
  require nodes.size > 0
  claim 0 <= result < nodes.size
  claim every node in nodes { order.rank(node) <= order.rank(nodes[result]) }

  last = nodes.size - 1
  if last == 0 { return 0 }
  best = latest_place(order, nodes[..last])
  if order.rank(nodes[best]) < order.rank(nodes[last]) { last } else { best }
}

// The latest node of a loop has both of its neighbors on the loop before it, so they're joined.
pub proof fn Order.leaves_no_hole(self, graph: Graph, nodes: [Int]) {
  require @is_perfect(graph)
  claim not graph.is_hole(nodes)

  if graph.is_hole(nodes) {
    at = latest_place(self, nodes)
    before = nodes[if at == 0 { nodes.size - 1 } else { at - 1 }]
    after = nodes[if at == nodes.size - 1 { 0 } else { at + 1 }]
    prove graph.joins_both(nodes[at], before, after)

    // This is an edge across the loop.
    prove before != after and graph.joins(before, after)
  }
}
