import random
import ../tests/samples { edges_of, graph_of, random_chordal_graph }

// It's proved that no waste is missed, but suspecting too many would only be slow.
test "the first suspects are just the earlier ends of the wasted edges" (seed: u32) {
  var rng = random.new(seed)
  chordal = random_chordal_graph(edit rng, 16)
  graph = graph_of(16, edges_of(chordal).filter(_ => rng.below(4) > 0))
  order = lex_bfs.search(chordal).reversed()
  (cover, suspects) = cliques_and_suspects(graph, chordal, order)
  expect suspects == order.nodes.filter(node => own_clique(chordal, order, node).any(other => {
    other != node
      and not graph.has_edge(node, other)
      and cover.cliques.count(clique => clique.has(node) and clique.has(other)) == 1
  }))
}
