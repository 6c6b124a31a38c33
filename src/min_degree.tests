import random
import ../tests/model { fill_of_order, is_clique }
import ../tests/samples { edges_of, graph_of, random_order, random_sparse_graph }
import ./orders { Order }

test "the node that goes next is the lowest of those with the fewest neighbors" (seed: u32) {
  var rng = random.new(seed)
  graph = random_sparse_graph(edit rng, 30)
  order = eliminate_all(graph).order.nodes

  var neighbors = graph.nodes().map(node => Set.of(graph.neighbors(node)))
  for at, node in order {
    expect order[at..].min_by(other => (neighbors[other].size, other)) == node
    eliminate(edit neighbors, node)
  }
}

// A missed chance would only be slow, but it can make a mesh in a random order take gigabytes.
test "within an order, no node of low degree misses its chance to go ahead" (seed: u32) {
  var rng = random.new(seed), given = Order(30)
  graph = random_sparse_graph(edit rng, 30)
  for rank, node in random_order(edit rng, graph) { given.move(node, rank) }
  filled = graph_of(30, edges_of(graph) + fill_of_order(graph, given.nodes))

  var neighbors = graph.nodes().map(node => Set.of(graph.neighbors(node))), order = List<Int>()
  for due in given.nodes {
    max_degree = neighbors[due].size * 7 / 8
    while not order.has(due) {
      ready = graph.nodes().filter(node => {
        not order.has(node)
          and neighbors[node].size <= max_degree
          and is_clique(filled, neighbors[node].keys())
      })

      node = ready.min_by(other => (neighbors[other].size, other)) else due
      eliminate(edit neighbors, node)
      order.push(node)
    }
  }

  expect eliminate_within(graph, OrderFill(graph, given)).order.nodes == order
}

fn eliminate(edit neighbors: List<Set<Int>>, node: Int) {
  beside = neighbors[node].keys()
  for other in beside {
    neighbors[other].extend(beside)
    neighbors[other].retain(kept => kept != node and kept != other)
  }
}
