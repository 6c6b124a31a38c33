// What eliminating in an order does, and why an edge into a subtree reaches its top.

part of order_fill

proof fn has_filled_edges(graph: Graph, order: Order) {
  require order.nodes.size == graph.node_count()
  claim is_filled(graph, order)

  count = order.nodes.size
  prove every a: Int, b: Int { keeps_edge(graph, order, a, b) } by {
    stays_simple(graph, order.nodes, count, a, b)
  }

  prove every node in 0..count, a in 0..count, b in 0..count {
    closes(graph, order, node, a, b)
  } by {
    closes_corner(graph, order, node, a, b)
  }
}

proof fn stays_simple(graph: Graph, order: [Int], count: Int, a: Int, b: Int) {
  decreases count
  claim graph.joins_after(order, count, a, b) == graph.joins_after(order, count, b, a)
  claim if graph.joins(a, b) { graph.joins_after(order, count, a, b) }

  if count > 0 { stays_simple(graph, order, count - 1, a, b) }
}

proof fn closes_corner(graph: Graph, order: Order, node: Int, a: Int, b: Int) {
  require 0 <= node < order.nodes.size, 0 <= a < order.nodes.size, 0 <= b < order.nodes.size
  claim closes(graph, order, node, a, b)

  (rank, count) = (order.ranks[node], order.nodes.size)
  if rank < order.rank(a) and rank < order.rank(b) {
    // The node had both edges when it went, so eliminating it joined their ends.
    gains_none_once_gone(graph, order, node, a, count)
    gains_none_once_gone(graph, order, node, b, count)  // This is the same for the other edge.
    loses_none(graph, order.nodes, a, b, rank + 1, count)
  }
}

proof fn gains_none_once_gone(graph: Graph, order: Order, node: Int, other: Int, count: Int) {
  require 0 <= order.rank(node) <= count <= order.nodes.size
  decreases count
  claim graph.joins_after(order.nodes, count, node, other)
    == graph.joins_after(order.nodes, order.rank(node), node, other)

  if count > order.rank(node) { gains_none_once_gone(graph, order, node, other, count - 1) }
}

proof fn loses_none(graph: Graph, order: [Int], a: Int, b: Int, from: Int, to: Int) {
  require 0 <= from <= to <= order.size
  decreases to
  claim if graph.joins_after(order, from, a, b) { graph.joins_after(order, to, a, b) }

  if from < to { loses_none(graph, order, a, b, from, to - 1) }
}

// An edge to a later node passes up the tree, from each node to its parent.
proof fn reaches_the_top(
  graph: Graph,
  order: Order,
  parents: [Int],
  low: Int,
  top: Int,
  later: Int,
) {
  require is_filled(graph, order), are_links(graph, order, parents)
  require 0 <= low <= top < order.rank(later), lies_under(parents, low, top)
  require joins(graph, order, order.nodes[low], later)
  decreases top - low
  claim joins(graph, order, order.nodes[top], later)

  if low < top {
    reaches_the_top(graph, order, parents, parents[low], top, later)
  }
}
