// A graph gets the same answers however its edges were given.

import chordal { Graph, complete, complete_in_order, recognize }
import random
import ./samples { edges_of, graph_of, random_chordal_graph, random_graph }

// The same edges in a random order, each in either direction, and some more than once.
fn scrambled(edit rng: random.Rng, edges: [(Int, Int)]) -> List<(Int, Int)> {
  var given = List<(Int, Int)>()
  for (a, b) in edges {
    for _ in 0..=rng.below(2) {
      given.push(if rng.below(2) == 0 { (a, b) } else { (b, a) })
    }
  }

  rng.shuffle(edit given)
  given
}

fn expect_same_answers(this: Graph, that: Graph, weights: [Int]) {
  expect this.nodes().all(node => this.neighbors(node) == that.neighbors(node))
  expect complete(this).fill == complete(that).fill
  expect complete_in_order(this, this.nodes()).fill == complete_in_order(that, this.nodes()).fill
  match recognize(this) {
    :hole(nodes) => { expect recognize(that) is :hole(other) and other == nodes }
    :chordal(first) => {
      :chordal(second) = recognize(that) else panic("only one of them was accepted")
      expect first.elimination_order() == second.elimination_order()
      expect first.maximal_cliques() == second.maximal_cliques()
      expect first.largest_clique() == second.largest_clique()
      expect first.best_coloring() == second.best_coloring()
      expect first.heaviest_independent_set(weights) == second.heaviest_independent_set(weights)
      expect first.largest_independent_set() == second.largest_independent_set()
      expect first.safe_edges() == second.safe_edges()
      expect this.nodes().all(node => first.safe_partners(node) == second.safe_partners(node))
    }
  }
}

test "the answers are the same in whatever order the edges are given or added" (seed: u32) {
  var rng = random.new(seed)
  node_count = 20

  // With so few different weights, several sets are usually the heaviest.
  weights = List.filled_by(node_count, _ => rng.below(3))
  for graph in [random_chordal_graph(edit rng, node_count), random_graph(edit rng, node_count)] {
    edges = scrambled(edit rng, edges_of(graph))
    expect_same_answers(graph, graph_of(node_count, edges), weights)

    at_once = rng.below(edges.size + 1)
    var grown = graph_of(node_count, edges[..at_once])
    for (a, b) in edges[at_once..] { grown = grown.with_edge(a, b) }
    expect_same_answers(graph, grown, weights)
  }
}
