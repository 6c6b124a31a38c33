// Completes meshes in orders that solvers use, and fails if one takes too long or gets more fill
// than its order adds.

import chordal { Completion, Graph }
import ./checks { add_edge, expect_at_most, in_order }
import ./shapes {
  Edges, breadth_first, by_degree, graph_of, mesh, spokes, strip, wrap_columns, wrap_rows,
}

fn torus(side: Size) -> Edges {
  mesh(side, 2) + wrap_rows(side, side) + wrap_columns(side, side)
}

// This goes from the first node to the middle of the last row but one.
fn far_edge(side: Size) -> (Int, Int) { (0, side * side - side * 3 / 2) }

fn expect_fill_within(completion: Completion, max_fill: Size) {
  expect_at_most("fill edges", completion.fill.size, max_fill)
}

fn torus_with_an_edge(side: Size, limit: Duration) -> Completion {
  graph = graph_of(torus(side) + [far_edge(side)])
  in_order("torus of {side} and {far_edge(side)}, row by row", graph, graph.nodes(), limit)
}

fn grid_by_degree(side: Size, limit: Duration) -> Completion {
  graph = graph_of(mesh(side, 2))
  in_order("grid of {side}, by degree", graph, by_degree(graph), limit)
}

fn ladder_with_a_hub(rungs: Size) -> (Graph, List<Int>) {
  graph = graph_of(strip(2, rungs) + spokes(2 * rungs, rungs, step: 2))
  (graph, breadth_first(graph, [0]).reversed())
}

fn ladder_in_reverse(rungs: Size, limit: Duration) -> Completion {
  (graph, order) = ladder_with_a_hub(rungs)
  in_order("ladder of {rungs} with a hub, in reverse", graph, order, limit)
}

fn add_an_edge_to_a_torus(side: Size, limit: Duration) -> Completion {
  graph = graph_of(torus(side))
  before = in_order("torus of {side}, row by row", graph, graph.nodes(), 30s)
  (a, b) = far_edge(side)
  add_edge("torus of {side}", before, a, b, limit)
}

// A chordal graph stays so without an edge just when that's in only one maximal clique.
fn expect_no_waste(completion: Completion) {
  cliques = completion.structure.maximal_cliques()
  node_count = completion.structure.graph.node_count()
  var ids_at = List.filled(node_count, List<Int>())
  for id, clique in cliques {
    for node in clique { ids_at[node].push(id) }
  }

  for edges in completion.fill.chunks_by(edge => edge.0) {
    var shared = List.filled(node_count, 0)
    for id in ids_at[edges[0].0] {
      for node in cliques[id] { shared[node] += 1 }
    }

    if edges.any(edge => shared[edge.1] < 2) { panic("some fill is wasted") }
  }
}

fn main() {
  if ladder_with_a_hub(5).1 != [9, 7, 5, 8, 6, 4, 3, 10, 2, 1, 0] { panic("that's another order") }
  expect_fill_within(torus_with_an_edge(100, 5s), 1_959_946)
  expect_fill_within(grid_by_degree(100, 5s), 2_823_481)
  expect_fill_within(ladder_in_reverse(2500, 5s), 6_237_510)
  expect_no_waste(add_an_edge_to_a_torus(120, 4s))

  _ = torus_with_an_edge(200, 30s)
  _ = grid_by_degree(200, 30s)
  _ = ladder_in_reverse(5000, 30s)
  _ = add_an_edge_to_a_torus(200, 30s)
}
