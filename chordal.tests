// Tests of what's private to this module. An inner module's tests are beside it in src/, and those
// in tests/ use the package as its callers do.

import random
import ./tests/model
import ./tests/samples { each_small_structure, pairs, random_chordal_graph, structure_of }

// The search runs along it from node 0, so each node's parent is the one before.
fn path(node_count: Size) -> Structure {
  graph = Graph(node_count, List.filled_by(node_count - 1, node => (node, node + 1)))
  :chordal(structure) = recognize(graph) else panic("a path is chordal")
  structure
}

test "a climb stops at the last node that ranks high enough" {
  structure = path(70)
  for node in 0..70 {
    for from in 0..=70 { expect structure.climb(node, from) == min(node, from) }

    for top in 0..70 { expect structure.is_under(node, top) == (top <= node) }
  }
}

test "the jumps reach the root of a deep tree in few steps" {
  structure = path(4096)
  for start in 0..4096 {
    var at = start, steps = 0
    while at != 0 {
      at = structure.jumps[at]
      steps += 1
    }

    expect steps <= 12
  }
}

fn expect_finds_nodes_between(structure: Structure) {
  for (a, b) in pairs(structure.graph.node_count()) {
    expect structure.nodes_between(a, b) == model.nodes_between(structure.graph, a, b)
  }
}

test "the nodes between two others are those on a path with no edge across it" {
  each_small_structure(6, structure => expect_finds_nodes_between(structure))
}

test "so they are in larger graphs" (seed: u32) {
  var rng = random.new(seed)
  expect_finds_nodes_between(structure_of(random_chordal_graph(edit rng, 16)))
}
