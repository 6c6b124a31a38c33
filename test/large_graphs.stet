// Times the package on large graphs of the shapes that strain it, and checks its answers against
// what each shape is known to have.

import chordal { Graph, recognize }
import random
import ./checks { expect_count }
import ./shapes { Edges, band, random_order, renumbered }
import ./timing { timed }

// Numbers the nodes at random, so that no shape is helped by the order that it was built in.
fn build(name: Str, node_count: Size, edges: Edges) -> Graph {
  given = renumbered(edges, random_order(node_count))
  Console.print("{name}: {node_count.with_commas()} nodes, {edges.size.with_commas()} edges")
  report("build", () => Graph(node_count, given) catch e { panic("{e}") })
}

// Prints how long the work took, and sets no limit.
fn report<T>(name: Str, work: fn() -> T) -> T {
  (answer, spent) = timed(work)
  Console.print("  {name.pad_end(16)} {spent.ms()} ms")
  answer
}

data Known { colors: Int, cliques: Int, independent: Int, safe_edges: Int }

fn solve(graph: Graph, known: Known) {
  :chordal(structure) = report("recognize", () => recognize(graph)) else panic("it's chordal")
  coloring = report("coloring", () => structure.best_coloring())
  expect_count("colors", coloring.color_count, known.colors)
  expect_count("cliques", report("cliques", () => structure.maximal_cliques()).size, known.cliques)
  independent = report("independent set", () => structure.largest_independent_set())
  expect_count("independent nodes", independent.size, known.independent)
  _ = report("safe partners", () => structure.safe_partners(graph.node_count() - 1))
  safe_edges = report("safe edges", () => structure.safe_edges())
  expect_count("safe edges", safe_edges.size, known.safe_edges)
}

fn solve_band(name: Str, node_count: Size, width: Size) {
  solve(build(name, node_count, band(node_count, width)), Known {
    colors: width + 1,
    cliques: node_count - width,
    independent: node_count.ceil_div(width + 1),
    safe_edges: node_count - width - 1,
  })
}

// A path, and a hub that's joined to all of it. Every two nodes have a common neighbor.
fn solve_fan(path_size: Size) {
  edges = band(path_size, 1) + List.filled_by(path_size, node => (node, path_size))
  solve(build("fan", path_size + 1, edges), Known {
    colors: 3,
    cliques: path_size - 1,
    independent: path_size.ceil_div(2),
    safe_edges: path_size - 2,
  })
}

// Every missing edge is safe.
fn solve_star(leaves: Size) {
  solve(build("star", leaves + 1, List.filled_by(leaves, leaf => (leaf, leaves))), Known {
    colors: 2,
    cliques: leaves,
    independent: leaves,
    safe_edges: leaves * (leaves - 1) / 2,
  })
}

// A clique of 20, and leaves that are each joined to a different half of it. Only the edges from a
// leaf to the other half are safe, but listing them takes time quadratic in the number of leaves.
fn solve_halves(leaves: Size) {
  var rng = random.new(1), members = List.filled_by(20, node => node), halves = Set<List<Int>>()
  while halves.size < leaves {
    rng.shuffle(edit members)
    halves.add(members[..10].sorted())
  }

  var edges = band(20, 19)
  for leaf, half in halves.keys() { edges.append(half.map(member => (member, 20 + leaf))) }
  solve(build("halves of a clique", 20 + leaves, edges), Known {
    colors: 20,
    cliques: leaves + 1,
    independent: leaves,
    safe_edges: 10 * leaves,
  })
}

// Returns the size of the hole that the graph is refused for.
fn refuse(graph: Graph) -> Size {
  :hole(nodes) = report("recognize", () => recognize(graph)) else panic("it has a hole")
  members = Set.of(nodes)
  expect_count("different nodes in the hole", members.size, nodes.size)
  for at, node in nodes {
    if not graph.has_edge(node, nodes[(at + 1) % nodes.size]) { panic("the hole has a gap") }
    expect_count(
      "neighbors on the hole",
      graph.neighbors(node).count(other => members.has(other)),
      2,
    )
  }

  nodes.size
}

fn refuse_ring(node_count: Size) {
  graph = build("ring", node_count, band(node_count, 1) + [(0, node_count - 1)])
  expect_count("nodes in the hole", refuse(graph), node_count)
}

// One edge is missing from the middle of a band. That opens a square, and no other hole.
fn refuse_torn_band(node_count: Size) {
  middle = node_count / 2
  edges = band(node_count, 2).filter(edge => edge != (middle, middle + 1))
  expect_count("nodes in the hole", refuse(build("torn band", node_count, edges)), 4)
}

// One edge spans the middle tenth of a band, and there are very many ways back to close a hole.
fn refuse_bridged_band(node_count: Size, width: Size) {
  span = node_count / 10
  bridge = ((node_count - span) / 2, (node_count + span) / 2)
  size = refuse(build("bridged band", node_count, band(node_count, width) + [bridge]))
  if size <= span / width { panic("no way back is as short as {size} nodes") }
}

fn main() {
  solve_band("path", 200_000, 1)
  solve_band("narrow band", 1_000_000, 10)
  solve_band("wide band", 10_000, 500)
  solve_band("clique", 3_000, 2_999)
  solve_fan(200_000)
  solve_star(3_000)
  solve_halves(5_000)
  refuse_ring(1_000_000)
  refuse_torn_band(500_000)
  refuse_bridged_band(500_000, 10)
}
