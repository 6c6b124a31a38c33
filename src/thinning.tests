import chordal { recognize }
import random
import ../tests/samples { edges_of, graph_of, random_chordal_graph }
import ./lex_bfs

fn waste_of(graph: Graph, chordal: Graph) -> List<(Int, Int)> {
  edges = waste(graph, chordal, lex_bfs.search(chordal))
  edges.map(((a, b)) => (min(a, b), max(a, b))).sorted()
}

test "the search for waste spreads from the first that it finds" {
  // At first only (0, 4) can go, and each edge that goes frees the next.
  path = [(0, 1), (1, 2), (2, 3), (3, 4)]
  fan = [(0, 2), (0, 3), (0, 4)]
  expect waste_of(Graph(5, path), Graph(5, path[..] + fan)) == fan
}

test "without its waste a graph is chordal, and needs all of its fill" (seed: u32) {
  var rng = random.new(seed)
  chordal = random_chordal_graph(edit rng, 14)
  graph = graph_of(14, edges_of(chordal).filter(_ => rng.below(3) > 0))
  wasted = waste_of(graph, chordal)
  expect wasted.all(((a, b)) => chordal.has_edge(a, b) and not graph.has_edge(a, b))

  kept = edges_of(chordal).filter(edge => not wasted.has(edge))
  expect recognize(graph_of(14, kept)) is :chordal(_)
  for (a, b) in kept.filter(((x, y)) => not graph.has_edge(x, y)) {
    expect recognize(graph_of(14, kept.filter(edge => edge != (a, b)))) is :hole(_)
  }
}

// It's proved that no waste is missed, but suspecting too many would only be slow.
test "the first suspects are just the later ends of the wasted edges" (seed: u32) {
  var rng = random.new(seed)
  chordal = random_chordal_graph(edit rng, 16)
  graph = graph_of(16, edges_of(chordal).filter(_ => rng.below(4) > 0))
  order = lex_bfs.search(chordal)
  (cover, suspects) = cliques_and_suspects(graph, chordal, order)
  expect suspects == order.nodes.reversed().filter(node => chordal.neighbors(node).any(other => {
    order.ranks[other] < order.ranks[node]
      and not graph.has_edge(node, other)
      and cover.cliques.count(clique => clique.has(node) and clique.has(other)) == 1
  }))
}
