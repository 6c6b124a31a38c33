import chordal { Graph, Structure, recognize }
import random
import ./samples {
  each_small_structure, edges_of, graph_of, pairs, random_chordal_graph, structure_of,
}

// Adds each missing edge in turn, and tests the graph again.
fn safe_by_trial(graph: Graph) -> List<(Int, Int)> {
  edges = edges_of(graph)
  pairs(graph.node_count()).filter(pair => {
    not edges.has(pair) and recognize(graph_of(graph.node_count(), edges + [pair])) is :chordal(_)
  })
}

fn expect_same_as_trial(structure: Structure) {
  safe = safe_by_trial(structure.graph)
  all = pairs(structure.graph.node_count())
  expect all.filter(((a, b)) => structure.is_safe_edge(a, b)) == safe
  expect all.filter(((a, b)) => structure.is_safe_edge(b, a)) == safe
  expect structure.safe_edges() == safe

  nodes = structure.graph.nodes()
  for a in nodes {
    expect structure.safe_partners(a) == nodes.filter(b => safe.has((min(a, b), max(a, b))))
  }
}

test "a path may be given a triangle but not a square, and may be joined to another part" {
  structure = structure_of(Graph(5, [(0, 1), (1, 2), (2, 3)]))
  expect structure.is_safe_edge(0, 2) and structure.is_safe_edge(3, 1)
  expect not structure.is_safe_edge(0, 3)
  expect structure.is_safe_edge(each(0..4), 4)
  expect structure.safe_partners(0) == [2, 4]
  expect structure.safe_edges() == [(0, 2), (0, 4), (1, 3), (1, 4), (2, 4), (3, 4)]
}

test "a common neighbor isn't enough, if there's a way around it" {
  fan = structure_of(Graph(5, [(0, 1), (1, 2), (2, 3), (4, 0), (4, 1), (4, 2), (4, 3)]))
  expect fan.is_safe_edge(0, 2) and not fan.is_safe_edge(0, 3)
}

test "an edge that's there already, or from a node to itself, can't be added" {
  structure = structure_of(Graph(3, [(0, 1)]))
  expect not structure.is_safe_edge(0, 1) and not structure.is_safe_edge(1, 0)
  node = each(0..3)
  expect not structure.is_safe_edge(node, node)
}

test "two safe edges may make a hole together" {
  graph = Graph(4, [(0, 1), (2, 3)])
  expect structure_of(graph).is_safe_edge(1, 2) and structure_of(graph).is_safe_edge(3, 0)
  expect not structure_of(graph.with_edge(1, 2)).is_safe_edge(3, 0)
}

test "in every small chordal graph, the safe edges are those that pass a trial" {
  each_small_structure(6, structure => expect_same_as_trial(structure))
}

test "in larger chordal graphs, the safe edges are those that pass a trial" (seed: u32) {
  var rng = random.new(seed)
  expect_same_as_trial(structure_of(random_chordal_graph(edit rng, 24)))
}
