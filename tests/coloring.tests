import chordal { Coloring, Graph, Structure }
import random
import ./model
import ./samples { each_small_structure, edges_of, random_chordal_graph, structure_of }

fn expect_coloring_with(color_count: Int, structure: Structure) {
  coloring = structure.best_coloring()
  expect coloring.color_count == color_count
  expect coloring.colors.size == structure.graph.node_count()
  expect Set.of(coloring.colors) == Set.of(List.filled_by(color_count, color => color))
  expect edges_of(structure.graph).all(((a, b)) => coloring.colors[a] != coloring.colors[b])
}

test "a path takes two colors, though coloring it by its numbers would take three" {
  path = structure_of(Graph(4, [(0, 2), (2, 3), (3, 1)]))
  expect path.best_coloring() == Coloring { colors: [0, 1, 1, 0], color_count: 2 }
}

test "no nodes take no colors, and no edges take one" {
  expect structure_of(Graph(0, [])).best_coloring() == Coloring { colors: [], color_count: 0 }
  expect structure_of(Graph(2, [])).best_coloring() == Coloring { colors: [0, 0], color_count: 1 }
}

test "every small chordal graph takes as many colors as its largest clique has members" {
  each_small_structure(6, structure => {
    expect_coloring_with(model.clique_number(structure.graph), structure)
  })
}

test "a larger graph takes as many colors as a clique in it has members" (seed: u32) {
  var rng = random.new(seed)
  structure = structure_of(random_chordal_graph(edit rng, 60))
  clique = structure.largest_clique()
  expect model.is_clique(structure.graph, clique)
  expect_coloring_with(Set.of(clique).size, structure)
}
