// Orders of a graph's nodes.

import ./graphs { Graph }

// The nodes in some order. `ranks[node]` is where a node stands in `nodes`.
pub type Order { pub readonly nodes: List<Int>, pub readonly ranks: List<Int> }
  claim @ranks.size == @nodes.size
  claim every rank, node in @nodes { 0 <= node < @ranks.size and @ranks[node] == rank }
  claim every node, rank in @ranks { 0 <= rank < @nodes.size and @nodes[rank] == node }

pub fn Order.new(node_count: Size) -> Order {
  claim result.nodes.size == node_count

  Order { nodes: List.filled_by(node_count, i => i), ranks: List.filled_by(node_count, i => i) }
}

// Gives a node a new rank, and gives its old one to the node that was there.
pub fn Order.move(edit self, node: Int, rank: Int) {
  claim @nodes.size == old @nodes.size

  displaced = @nodes[rank]
  @nodes.swap(rank, @ranks[node])
  @ranks.swap(node, displaced)
}

pub fn Order.reversed(self) -> Order {
  claim result.nodes.size == @nodes.size
  claim every node in 0..@nodes.size { result.ranks[node] == @nodes.size - 1 - @ranks[node] }

  Order { nodes: @nodes.reversed(), ranks: @ranks.map(rank => @nodes.size - 1 - rank) }
}

// For claims, which can then ask about any number.
pub spec fn Order.rank(self, node: Int) -> Int {
  if 0 <= node < @ranks.size { @ranks[node] } else { -1 }
}

// Each node's later neighbors are a clique.
pub spec fn Order.is_perfect(self, graph: Graph) -> Bool {
  @nodes.size == graph.node_count() and every node: Int, a: Int, b: Int {
    if a != b and graph.joins_both(node, a, b) and @rank(node) < min(@rank(a), @rank(b)) {
      graph.joins(a, b)
    }
  }
}
