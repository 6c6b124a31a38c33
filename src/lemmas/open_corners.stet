// Why a corner that the search's order leaves open is on a hole.
//
// Say that a node has two earlier neighbors that aren't joined. The later of them was visited
// before it, so some still earlier node told those two apart, and is joined to that neighbor alone.
// That makes an earlier corner, and a way around it is a way around this one, with one more step.

part of chordal

spec fn is_in_order(order: Order, corner: Corner) -> Bool {
  0 <= order.rank(corner.right) < order.rank(corner.left) < order.rank(corner.node)
}

proof fn has_a_bypass(graph: Graph, order: Order, corner: Corner) {
  require order.nodes.size == graph.node_count(), is_lexicographic(graph, order, graph.node_count())
  require corner.is_in(graph), is_in_order(order, corner)
  claim any walk: List<Int> { corner.is_bypassed_by(graph, walk) }

  walk = bypass(graph, order, corner)
  prove corner.is_bypassed_by(graph, walk)
}

// Between its ends, the walk only has nodes that come before the whole corner.
spec fn bypass(graph: Graph, order: Order, corner: Corner) -> [Int] {
  opaque

  require order.nodes.size == graph.node_count(), is_lexicographic(graph, order, graph.node_count())
  require graph.joins(corner.right, corner.node), is_in_order(order, corner)
  decreases order.rank(corner.right)

  claim corner.is_bypassed_by(graph, result) and result.size <= order.rank(corner.right) + 2
  claim every i in 1..result.size - 1 { 0 <= order.rank(result[i]) < order.rank(corner.right) }

  if graph.joins(corner.right, corner.left) { return [corner.right, corner.left] }

  decider = first_to_tell_apart(graph, order, corner.left, corner.node, order.rank(corner.right))
  prove graph.joins(decider, corner.left) and not graph.joins(decider, corner.node)
  earlier = Corner { node: corner.left, left: corner.right, right: decider }
  bypass(graph, order, earlier).reversed() + [corner.left]
}

spec fn first_to_tell_apart(graph: Graph, order: Order, a: Int, b: Int, limit: Int) -> Int {
  opaque

  require 0 <= limit <= order.nodes.size, not ties(graph, order, a, b, limit)
  decreases limit

  claim 0 <= order.rank(result) < limit and graph.joins(result, a) != graph.joins(result, b)
  claim ties(graph, order, a, b, order.rank(result))

  if ties(graph, order, a, b, limit - 1) { return order.nodes[limit - 1] }
  first_to_tell_apart(graph, order, a, b, limit - 1)
}
