import random
import ../tests/model { fill_of_order, is_clique }
import ../tests/samples { edges_of, graph_of, pairs, random_order, random_sparse_graph }

test "the nodes that an order is said to join are those that eliminating joins" (seed: u32) {
  var rng = random.new(seed), order = Order(30)
  graph = random_sparse_graph(edit rng, 30)
  for rank, node in random_order(edit rng, graph) { order.move(node, rank) }
  filled = graph_of(30, edges_of(graph) + fill_of_order(graph, order.nodes))

  allowed = OrderFill(graph, order)
  for (a, b) in pairs(30) {
    expect (allowed.find_gap([a, b]) is none) == filled.has_edge(a, b)
  }

  for node in 0..30 {
    nodes = filled.neighbors(node).filter(_ => rng.below(2) == 0)
    gap = allowed.find_gap(nodes)
    expect (gap is none) == is_clique(filled, nodes)
    if gap is some((a, b)) { expect a != b and not filled.has_edge(a, b) }
  }
}
