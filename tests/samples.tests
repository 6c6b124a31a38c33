// Graphs for the tests to try.

import chordal { Graph }
import random

// Returns each pair of nodes once, in rising order, with its lower node first.
pub fn pairs(node_count: Size) -> List<(Int, Int)> {
  var all = List<(Int, Int)>()
  for a in 0..node_count {
    for b in a + 1..node_count { all.push((a, b)) }
  }

  all
}

// Calls `visit` with every graph that has up to `max_nodes` nodes, under every numbering.
pub fn each_small_graph<E>(max_nodes: Size, visit: fn(Graph) fails E) fails E {
  for node_count in 0..=max_nodes {
    possible = pairs(node_count)
    for chosen in 0..1 << possible.size {
      var edges = List<(Int, Int)>()
      for bit, pair in possible {
        if ((chosen >> bit) & 1) == 1 { edges.push(pair) }
      }

      visit(graph_of(node_count, edges))
    }
  }
}

pub fn graph_of(node_count: Size, edges: [(Int, Int)]) -> Graph {
  Graph(node_count, edges) catch e { panic("a sample is wrong: {e}") }
}

// Its density is random too.
pub fn random_graph(edit rng: random.Rng, node_count: Size) -> Graph {
  percent = rng.below(101)
  graph_of(node_count, pairs(node_count).filter(_ => rng.below(100) < percent))
}
