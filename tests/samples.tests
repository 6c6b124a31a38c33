// Graphs for the tests to try.

import chordal { Graph, Structure, recognize }
import random

// Returns each pair of nodes once, in rising order, with its lower node first.
pub fn pairs(node_count: Size) -> List<(Int, Int)> {
  var all = List<(Int, Int)>()
  for a in 0..node_count {
    for b in a + 1..node_count { all.push((a, b)) }
  }

  all
}

// Calls `visit` with every graph that has up to `max_nodes` nodes, under every numbering.
pub fn each_small_graph<E>(max_nodes: Size, visit: fn(Graph) fails E) fails E {
  for node_count in 0..=max_nodes {
    possible = pairs(node_count)
    for chosen in 0..1 << possible.size {
      var edges = List<(Int, Int)>()
      for bit, pair in possible {
        if ((chosen >> bit) & 1) == 1 { edges.push(pair) }
      }

      visit(graph_of(node_count, edges))
    }
  }
}

pub fn graph_of(node_count: Size, edges: [(Int, Int)]) -> Graph {
  Graph(node_count, edges) catch e { panic("a sample is wrong: {e}") }
}

// Its density is random too.
pub fn random_graph(edit rng: random.Rng, node_count: Size) -> Graph {
  percent = rng.below(101)
  graph_of(node_count, pairs(node_count).filter(_ => rng.below(100) < percent))
}

pub fn edges_of(graph: Graph) -> List<(Int, Int)> {
  pairs(graph.node_count()).filter(((a, b)) => graph.has_edge(a, b))
}

// Each node is a random connected part of a random tree, and two are joined if their parts meet.
// Every chordal graph can be made that way, and no other can.
pub fn random_chordal_graph(edit rng: random.Rng, node_count: Size) -> Graph {
  tree_size = 1 + rng.below(node_count + 1)
  reach = 1 + rng.below(tree_size)
  parents = List.filled_by(tree_size, at => max(0, at - 1 - rng.below(reach)))
  percent = rng.below(90)
  parts = List.filled_by(node_count, _ => {
    top = rng.below(tree_size)
    var part = Set.of([top])
    for at in top + 1..tree_size {
      if part.has(parents[at]) and rng.below(100) < percent { part.add(at) }
    }

    part
  })

  graph_of(node_count, pairs(node_count).filter(((a, b)) => parts[a].has_any(parts[b])))
}

// Grows a graph by joining each new node to a clique, which makes no new hole. Most are joined to
// recent nodes, so the last ones end up far from the edges that it started with.
pub fn grown_from(
  edit rng: random.Rng,
  start_count: Size,
  start: [(Int, Int)],
  node_count: Size,
) -> List<(Int, Int)> {
  var edges = copy start, cliques = start.map(((a, b)) => List.filled(1, a) + [b])
  for node in start_count..node_count {
    reach = if rng.below(50) == 0 { cliques.size } else { min(3, cliques.size) }
    var clique = copy cliques[cliques.size - 1 - rng.below(reach)]
    rng.shuffle(edit clique)
    if clique.size > 1 and rng.below(2) == 0 { clique.truncate(clique.size - 1) }
    clique.truncate(6)
    for other in clique { edges.push((other, node)) }
    cliques.push(clique + [node])
  }

  edges
}

pub fn structure_of(graph: Graph) -> Structure {
  :chordal(structure) = recognize(graph) else panic("a sample isn't chordal")
  structure
}

pub fn each_small_structure<E>(max_nodes: Size, visit: fn(Structure) fails E) fails E {
  each_small_graph(max_nodes, graph => {
    if recognize(graph) is :chordal(structure) { visit(structure) }
  })
}

// Each node has a few neighbors, so there are long holes, and often several pieces.
pub fn random_sparse_graph(edit rng: random.Rng, node_count: Size) -> Graph {
  degree = 1 + rng.below(5)
  graph_of(node_count, pairs(node_count).filter(_ => rng.below(node_count) < degree))
}

pub fn random_order(edit rng: random.Rng, graph: Graph) -> List<Int> {
  var order = graph.nodes()
  rng.shuffle(edit order)
  order
}

// The nodes from `first` on, each joined to the next, and the last to the first.
pub fn ring(first: Int, length: Size) -> List<(Int, Int)> {
  List.filled_by(length, at => (first + at, first + (at + 1) % length))
}
