import random
import ../tests/samples { each_small_graph, random_graph }

// The textbook rule: label each node with its visited neighbors, and visit one whose label is
// greatest. An earlier neighbor adds a greater number.
fn follows_the_textbook(graph: Graph, nodes: [Int]) -> Bool {
  if nodes.sorted() != List.filled_by(graph.node_count(), i => i) { return false }

  var labels = List.filled(nodes.size, List<Int>())
  for visit, node in nodes {
    if nodes[visit..].any(waiting => labels[waiting] > labels[node]) { return false }
    for neighbor in graph.neighbors(node) { labels[neighbor].push(nodes.size - visit) }
  }

  true
}

test "the search breaks a tie that a plain breadth-first search wouldn't" {
  graph = Graph(4, [(0, 1), (0, 2), (0, 3), (1, 3)])
  expect search(graph).nodes == [0, 1, 3, 2]
  expect not follows_the_textbook(graph, [0, 1, 2, 3])
}

test "the search follows the textbook rule on every small graph" {
  each_small_graph(6, graph => { expect follows_the_textbook(graph, search(graph).nodes) })
}

test "the search follows the textbook rule on larger graphs" (seed: u32) {
  var rng = random.new(seed)
  graph = random_graph(edit rng, 40)
  expect follows_the_textbook(graph, search(graph).nodes)
}
