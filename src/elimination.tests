import random
import ../tests/model { fill_of_order }
import ../tests/samples { edges_of, graph_of, random_order, random_sparse_graph }

test "eliminating a node joins its remaining neighbors" {
  var elimination = Elimination(Graph(5, [(0, 1), (1, 2), (2, 3), (3, 4), (4, 0)]))
  for node in 0..5 { elimination.eliminate(node) }
  expect elimination.rows == [[1, 4], [2, 4], [3, 4], [4], []]
}

test "a node has the model's neighbors when it goes, whenever it was updated before" (seed: u32) {
  var rng = random.new(seed)
  graph = random_sparse_graph(edit rng, 30)
  order = random_order(edit rng, graph)
  filled = graph_of(30, edges_of(graph) + fill_of_order(graph, order))

  var elimination = Elimination(graph)
  for at, node in order {
    elimination.update(order[at + rng.below(30 - at)])
    elimination.eliminate(node)
    expect elimination.rows[node] == filled.neighbors(node).filter(other => order[at..].has(other))
  }

  expect elimination.order.nodes == order
}
