import chordal { Graph, Structure }
import random
import ./model
import ./samples { each_small_structure, random_chordal_graph, structure_of }

fn expect_model_cliques(structure: Structure) {
  expect structure.maximal_cliques().sorted() == model.maximal_cliques(structure.graph).sorted()

  largest = structure.largest_clique()
  expect model.is_clique(structure.graph, largest) and Set.of(largest).size == largest.size
  expect largest.size == model.clique_number(structure.graph)
}

test "a triangle with a tail, and a node on its own" {
  structure = structure_of(Graph(5, [(3, 1), (1, 0), (0, 3), (3, 2)]))
  expect structure.maximal_cliques().sorted() == [[0, 1, 3], [2, 3], [4]]
  expect structure.largest_clique() == [0, 1, 3]
}

test "a graph with no nodes has no cliques" {
  structure = structure_of(Graph(0, []))
  expect structure.maximal_cliques().is_empty() and structure.largest_clique().is_empty()
}

test "every small chordal graph has the cliques that a search of all its subsets finds" {
  each_small_structure(6, structure => expect_model_cliques(structure))
}

test "larger chordal graphs have the cliques that a search of all their subsets finds" (seed: u32) {
  var rng = random.new(seed)
  expect_model_cliques(structure_of(random_chordal_graph(edit rng, 11)))
}
