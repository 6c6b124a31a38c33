import chordal { Graph, recognize }
import random
import ./model
import ./samples { each_small_graph, edges_of, graph_of, random_chordal_graph, random_graph }

// Either verdict carries its own evidence, so this works on a graph of any size.
fn expect_evidence(graph: Graph) {
  match recognize(graph) {
    :hole(nodes) => { expect model.is_hole(graph, nodes) }
    :chordal(structure) => {
      order = structure.elimination_order()
      expect order.sorted() == model.all_nodes(graph)
      for at, node in order {
        expect model.is_clique(graph, order[at..].filter(other => graph.has_edge(node, other)))
      }
    }
  }
}

test "a square is refused until it has a diagonal" {
  square = [(0, 1), (1, 2), (2, 3), (3, 0)]
  expect recognize(Graph(4, square)) is :hole([2, 3, 0, 1])
  expect recognize(Graph(4, square + [(0, 2)])) is :chordal(_)
}

test "a wheel's rim is a hole, though each of its edges is in a triangle" {
  rim = List.filled_by(5, i => (1 + i, 1 + (i + 1) % 5))
  spokes = List.filled_by(5, i => (0, 1 + i))
  expect recognize(Graph(6, rim + spokes)) is :hole(nodes) and nodes.sorted() == [1, 2, 3, 4, 5]
}

test "every small graph gets the verdict that a search of all its subsets does" {
  each_small_graph(6, graph => {
    expect (recognize(graph) is :hole(_)) == model.has_hole(graph)
    expect_evidence(graph)
  })
}

test "a random graph's verdict has sound evidence" (seed: u32) {
  var rng = random.new(seed)
  expect_evidence(random_graph(edit rng, 30))
}

test "a chordal graph is accepted, and its verdict is sound once an edge is flipped" (seed: u32) {
  var rng = random.new(seed)
  graph = random_chordal_graph(edit rng, 40)
  expect recognize(graph) is :chordal(_)
  expect_evidence(graph)

  edges = edges_of(graph)
  for _ in 0..10 {
    flipped = rng.choice(samples.pairs(40)) else panic("there are pairs")
    others = edges.filter(edge => edge != flipped)
    expect_evidence(graph_of(40, if edges.has(flipped) { others } else { others + [flipped] }))
  }
}

test "a large graph's only hole is found, and it's accepted once that's filled in" (seed: u32) {
  var rng = random.new(seed)
  node_count = 600
  ring_size = 4 + rng.below(if rng.below(2) == 0 { 3 } else { 60 })
  ring = List.filled_by(ring_size, node => (node, (node + 1) % ring_size))
  edges = samples.grown_from(edit rng, ring_size, ring, node_count)

  // The search starts from node 0, which is the last one that was grown.
  var numbers = List.filled_by(node_count, node => node_count - 1 - node)
  rng.shuffle(edit numbers[..node_count - 1])
  renumbered = edges.map(((a, b)) => (numbers[a], numbers[b]))
  graph = graph_of(node_count, renumbered)
  expect recognize(graph) is :hole(nodes)
    and model.is_hole(graph, nodes)
    and nodes.sorted() == numbers[..ring_size].sorted()

  chords = numbers[2..ring_size].map(node => (numbers[0], node))
  expect recognize(graph_of(node_count, renumbered + chords)) is :chordal(_)
}
