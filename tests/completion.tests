import chordal { BadOrder, Completion, Graph, complete, complete_in_order, recognize }
import random
import ./model { fill_of_order }
import ./samples {
  each_small_graph, edges_of, graph_of, pairs, random_graph, random_order, random_sparse_graph,
  ring, structure_of,
}

// Checks what holds of every completion, by trying each fill edge and by the model of elimination.
pub fn expect_completes(graph: Graph, completion: Completion) {
  Completion { fill, structure } = completion
  edges = edges_of(graph)
  expect fill == edges_of(structure.graph).filter(edge => not edges.has(edge))

  completed = graph_of(graph.node_count(), edges + fill)
  expect structure.graph.node_count() == graph.node_count()
  expect edges_of(structure.graph) == edges_of(completed)
  expect structure.elimination_order() == structure_of(completed).elimination_order()
  expect fill_of_order(graph, structure.elimination_order()) == fill

  for left_out in fill {
    rest = fill.filter(edge => edge != left_out)
    expect recognize(graph_of(graph.node_count(), edges + rest)) is :hole(_)
  }
}

fn expect_completes_in_order(graph: Graph, order: [Int]) {
  completion = complete_in_order(graph, order) catch e { panic("{e}") }
  expect_completes(graph, completion)
  allowed = fill_of_order(graph, order)
  expect completion.fill.all(edge => allowed.has(edge))
}

test "a ring of five gets the two edges that its order adds" {
  completion = complete_in_order(Graph(5, ring(0, 5)), [0, 1, 2, 3, 4])
  expect completion.fill == [(1, 4), (2, 4)]
  expect completion.structure.maximal_cliques().sorted() == [[0, 1, 4], [1, 2, 4], [2, 3, 4]]
  expect completion.structure.best_coloring().color_count == 3
}

test "a completion's structure answers for the completed graph" {
  square = complete(Graph(4, ring(0, 4)))
  expect square.fill == [(1, 3)]

  // In the square itself, nodes 1 and 3 would weigh 9.
  heaviest = square.structure.heaviest_independent_set([1, 5, 1, 4])
  expect heaviest.nodes == [1] and heaviest.weight == 5
  expect square.structure.best_coloring().color_count == 3
  expect square.structure.safe_edges() == [(0, 2)]
}

test "a caller can loop over the fill without naming the completion" {
  var seen = List<(Int, Int)>()
  for edge in complete(Graph(4, ring(0, 4))).fill { seen.push(edge) }
  expect seen == [(1, 3)]
}

test "an order's waste is removed" {
  graph = Graph(5, ring(0, 4) + [(0, 4)])
  expect fill_of_order(graph, [0, 1, 2, 3, 4]) == [(1, 3), (1, 4), (2, 4), (3, 4)]
  expect complete_in_order(graph, [0, 1, 2, 3, 4]).fill == [(1, 3)]
}

test "the order is kept to, even if another would add less" {
  graph = Graph(5, [(0, 2), (0, 3), (0, 4), (1, 2), (1, 3), (1, 4)])
  expect complete_in_order(graph, [0, 1, 2, 3, 4]).fill == [(2, 3), (2, 4), (3, 4)]
  expect complete_in_order(graph, [2, 3, 4, 0, 1]).fill == [(0, 1)]
}

test "two cliques on a path need no fill, and a separate square needs one edge" {
  cliques = pairs(4) + pairs(4).map(((a, b)) => (a + 5, b + 5))
  fill = complete(Graph(13, cliques + [(3, 4), (4, 5)] + ring(9, 4))).fill
  expect fill == [(9, 11)] or fill == [(10, 12)]
}

test "a star gets no fill, even if its hub is to go first" {
  star = Graph(4, [(0, 1), (0, 2), (0, 3)])
  for completion in [complete(star), complete_in_order(star, [0, 1, 2, 3])] {
    expect completion.fill == []
    expect completion.structure.elimination_order() == structure_of(star).elimination_order()
    expect edges_of(completion.structure.graph) == edges_of(star)
  }
}

test "a graph with no nodes gets no fill" { expect complete_in_order(Graph(0, []), []).fill == [] }

test "a bad order is refused for its length, or else for its first bad entry" {
  path = Graph(3, [(0, 1), (1, 2)])
  expect complete_in_order(path, [0, 7]) fails :wrong_length(2, 3)
  expect complete_in_order(path, [0, 1, 2, 0]) fails :wrong_length(4, 3)
  expect complete_in_order(path, []) fails :wrong_length(0, 3)
  expect complete_in_order(Graph(0, []), [0]) fails :wrong_length(1, 0)
  expect complete_in_order(path, [0, 3, 0]) fails :unknown_node(3)
  expect complete_in_order(path, [-1, 0, 1]) fails :unknown_node(-1)
  expect complete_in_order(path, [1, 1, 5]) fails :repeated_node(1)
  expect complete_in_order(Graph(4, ring(0, 4)), [3, 0, 0, 3]) fails :repeated_node(0)

  far = each(Int.min_value(), Int.max_value())
  expect complete_in_order(path, [2, far, far]) fails :unknown_node(entry) and entry == far
}

test "a refusal says what's wrong with the order" {
  expect "{BadOrder.wrong_length(2, 3)}" == "the order has 2 entries, but the graph has 3 nodes"
  expect "{BadOrder.wrong_length(1, 0)}" == "the order has 1 entry, but the graph has 0 nodes"
  expect "{BadOrder.unknown_node(-1)}" == "the order has -1, which isn't a node of the graph"
  expect "{BadOrder.repeated_node(1)}" == "the order has node 1 more than once"
}

test "every small graph is completed" {
  each_small_graph(6, graph => expect_completes(graph, complete(graph)))
}

// Each graph comes under every numbering, so one order stands for them all.
test "every small graph is completed within its order" {
  each_small_graph(6, graph => expect_completes_in_order(graph, graph.nodes()))
}

test "larger graphs are completed, with no order and within any" (seed: u32) {
  var rng = random.new(seed)
  for graph in [random_graph(edit rng, 14), random_sparse_graph(edit rng, 30)] {
    expect_completes(graph, complete(graph))
    expect_completes_in_order(graph, random_order(edit rng, graph))
  }
}
