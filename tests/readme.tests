import chordal { Graph, IndependentSet, complete, complete_in_order }
import ./samples { structure_of }

test "the example in README.md gets the answers that it shows" {
  structure = structure_of(Graph(5, [(0, 1), (1, 2), (2, 0), (2, 3), (3, 4)]))
  expect structure.maximal_cliques() == [[0, 1, 2], [2, 3], [3, 4]]
  expect structure.best_coloring().colors == [0, 1, 2, 0, 1]
  expect structure.heaviest_independent_set([1, 2, 9, 5, 1])
    == IndependentSet { nodes: [2, 4], weight: 10 }
  expect structure.safe_edges() == [(0, 3), (1, 3), (2, 4)]
}

test "the example of completion in README.md gets the answers that it shows" {
  graph = Graph(5, [(0, 1), (1, 2), (2, 3), (3, 0), (0, 4)])
  completion = complete(graph)
  expect completion.fill == [(1, 3)]
  expect completion.structure.elimination_order() == [2, 4, 3, 1, 0]
  expect complete_in_order(graph, [0, 1, 2, 3, 4]).fill == [(1, 3)]
}

test "the example of adding an edge in README.md gets the answers that it shows" {
  first = complete(Graph(6, [(0, 1), (1, 2), (2, 3), (3, 0), (2, 4), (4, 5)]))
  expect first.fill == [(1, 3)]
  second = first.with_edge(0, 5)
  expect second.fill == [(1, 3), (1, 5), (2, 5), (3, 5)]
  expect second.with_edge(5, 2).fill == [(1, 3), (1, 5), (3, 5)]
}
