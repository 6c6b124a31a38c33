import chordal { Graph, recognize }
import random
import ../src/lex_bfs
import ../src/thinning
import ./samples { edges_of, graph_of, random_chordal_graph }

fn waste_of(graph: Graph, chordal: Graph) -> List<(Int, Int)> {
  waste = thinning.waste(graph, chordal, lex_bfs.search(chordal).reversed())
  waste.map(((a, b)) => (min(a, b), max(a, b))).sorted()
}

test "the search for waste spreads from the first that it finds" {
  // At first only (0, 4) can go, and each edge that goes frees the next.
  path = [(0, 1), (1, 2), (2, 3), (3, 4)]
  fan = [(0, 2), (0, 3), (0, 4)]
  expect waste_of(Graph(5, path), Graph(5, path[..] + fan)) == fan
}

test "without its waste a graph is chordal, and needs all of its fill" (seed: u32) {
  var rng = random.new(seed)
  chordal = random_chordal_graph(edit rng, 14)
  graph = graph_of(14, edges_of(chordal).filter(_ => rng.below(3) > 0))
  waste = waste_of(graph, chordal)
  expect waste.all(((a, b)) => chordal.has_edge(a, b) and not graph.has_edge(a, b))

  kept = edges_of(chordal).filter(edge => not waste.has(edge))
  expect recognize(graph_of(14, kept)) is :chordal(_)
  for (a, b) in kept.filter(((x, y)) => not graph.has_edge(x, y)) {
    expect recognize(graph_of(14, kept.filter(edge => edge != (a, b)))) is :hole(_)
  }
}
