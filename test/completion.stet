// Completes large graphs and adds edges to them, and fails if one gets too much fill or takes too
// long.

import chordal { Completion, Graph, complete, complete_in_order }
import ./checks { add_edge, complete_in_time, expect_at_most, expect_count, in_order }
import ./shapes { Edges, band, graph_of, mesh, random_order, renumbered, ring, spokes }
import ./timing { expect_quick, time_to_recognize }

const limit = 10s

fn numbered_at_random(edges: Edges) -> Graph {
  graph_of(renumbered(edges, random_order(graph_of(edges).node_count())))
}

fn own_fill(name: Str, graph: Graph) -> Size {
  complete_in_time(name, limit, () => complete(graph)).fill.size
}

fn fill_within(name: Str, graph: Graph, order: [Int]) -> Size {
  in_order(name, graph, order, limit).fill.size
}

fn complete_grid(side: Size, max_fill: Size) {
  expect_at_most("fill edges", own_fill("grid of {side}", graph_of(mesh(side, 2))), max_fill)
  fill = own_fill("grid of {side}, renumbered", numbered_at_random(mesh(side, 2)))
  expect_at_most("fill edges", fill, max_fill)
}

// Row by row, each node after the first row ends up joined to the `side` nodes before it.
fn complete_grid_by_rows(side: Size) {
  grid = graph_of(mesh(side, 2))
  fill = fill_within("grid of {side}, row by row", grid, grid.nodes())
  expect_at_most("fill edges", fill, (side - 1).pow(3) - 1)
}

// Every minimal fill of these shapes has the same size. A hub is the last node, so the backward
// order would join every two of its neighbors.
fn complete_every_way(name: Str, edges: Edges, size: Size) {
  graph = graph_of(edges)
  expect_count("fill edges", own_fill(name, graph), size)
  expect_count("fill edges", own_fill("{name}, renumbered", numbered_at_random(edges)), size)
  expect_count("fill edges", fill_within("{name}, in order", graph, graph.nodes()), size)
  expect_count("fill edges", fill_within("{name}, backward", graph, graph.nodes().reversed()), size)
  shuffled = random_order(graph.node_count())
  expect_count("fill edges", fill_within("{name}, in a random order", graph, shuffled), size)
}

// Two hubs have few neighbors left once those between them have gone, and are on a long ring.
fn complete_spent_hubs(count: Size) {
  edges = spokes(count, count) + spokes(count + 1, count) + ring(count, count)
  expect_count("fill edges", own_fill("hubs on a ring", graph_of(edges)), count - 3)
}

fn expect_as_quick_as_recognizing(graph: Graph) {
  fill = expect_quick(
    "  against recognizing it",
    () => own_fill("chordal band", graph),
    _ => time_to_recognize(graph) * 2,
  )

  expect_count("fill edges", fill, 0)
}

// Adds the edge, and returns how many old fill edges were lost and how many new ones came.
fn fill_change(name: Str, before: Completion, a: Int, b: Int) -> (Size, Size) {
  after = add_edge(name, before, a, b, limit)
  lost = before.fill.count(((x, y)) => not after.structure.graph.has_edge(x, y))
  added = after.fill.count(((x, y)) => not before.structure.graph.has_edge(x, y))
  Console.print("  lost {lost.with_commas()} and added {added.with_commas()}")
  (lost, added)
}

fn close_a_path_beside_a_grid() {
  path = band(1000, 1).map(((a, b)) => (a + 40_000, b + 40_000))
  before = complete(graph_of(mesh(200, 2) + path))
  (lost, added) = fill_change("grid and path", before, 40_000, 40_999)
  expect_count("lost fill edges", lost, 0)
  expect_count("new fill edges", added, 997)
}

// Under a thousandth of the old fill may be lost.
fn add_to_mesh(name: Str, before: Completion, edges: Edges) {
  for (a, b) in edges {
    (lost, _) = fill_change(name, before, a, b)
    expect_at_most("lost fill edges", lost, before.fill.size / 1000 - 1)
  }
}

// Only the first and last rows cross the crack. With new fill at the node above it, all of the old
// fill across it would be waste.
fn add_above_a_crack(side: Size) {
  top = side / 2
  crack = List.filled_by(side - 2, row => top + (row + 1) * side).map(node => (node, node + 1))
  grid = graph_of(mesh(side, 2).filter(edge => not crack.has(edge)))
  before = complete_in_order(grid, grid.nodes())
  add_to_mesh("cracked grid of {side}, row by row", before, [(top, side * side - 1)])
}

fn add_edges() {
  close_a_path_beside_a_grid()
  add_above_a_crack(150)
  grid = graph_of(mesh(200, 2))
  add_to_mesh("grid of 200", complete(grid), [(0, 39_999), (5050, 30_120), (20_100, 20_102)])
  add_to_mesh("grid of 200, row by row", complete_in_order(grid, grid.nodes()), [(0, 39_999)])
  add_to_mesh("cube of 25", complete(graph_of(mesh(25, 3))), [(0, 15_624)])

  // In order, the ring's fill is a fan from its last node. The edge frees each that it crosses.
  length = 100_000
  for (name, hub) in [("ring", Edges()), ("wheel", spokes(length, length))] {
    graph = graph_of(ring(0, length) + hub)
    before = complete_in_order(graph, graph.nodes())
    (lost, added) = fill_change(name, before, length / 4, length * 3 / 4)
    expect_count("lost fill edges", lost, added + 1)
  }
}

fn main() {
  complete_grid(30, 10_000)
  complete_grid(200, 1_500_000)
  complete_grid_by_rows(30)
  complete_grid_by_rows(150)
  grid = graph_of(mesh(200, 2))
  _ = fill_within("grid of 200, in a random order", grid, random_order(grid.node_count()))
  _ = own_fill("cube of 25", graph_of(mesh(25, 3)))

  length = 100_000
  complete_every_way("ring", ring(0, length), length - 3)
  complete_every_way("wheel", ring(0, length) + spokes(length, length), length - 3)
  complete_every_way("star with a square", ring(0, 4) + spokes(length, length / 4, step: 4), 1)

  // Eliminating the path's middle makes waste, each edge of which hides the next.
  squares = ring(0, 4) + ring(length - 4, 4)
  complete_every_way("path between squares", band(length, 1) + squares, 2)

  few_spokes = graph_of(ring(0, length) + spokes(length, length / 10, step: 10))
  _ = own_fill("wheel with few spokes", few_spokes)
  _ = fill_within("wheel with few spokes, backward", few_spokes, few_spokes.nodes().reversed())
  complete_spent_hubs(length)
  expect_as_quick_as_recognizing(numbered_at_random(band(10_000, 200)))
  add_edges()
}
