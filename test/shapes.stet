// Large graphs for the scripts to try, and orders of their nodes.

import chordal { Graph }
import random

pub type Edges = List<(Int, Int)>

// Each node is joined to those beside it, in every direction. They're numbered row by row.
pub fn mesh(side: Size, dimensions: Size) -> Edges {
  var edges = Edges()
  for axis in 0..dimensions {
    step = side.pow(axis)
    for node in 0..side.pow(dimensions) {
      if (node / step) % side > 0 { edges.push((node - step, node)) }
    }
  }

  edges
}

// A grid that needn't be square.
pub fn strip(width: Size, rows: Size) -> Edges {
  nodes = List.filled_by(width * rows, node => node)
  nodes.filter(node => node % width > 0).map(node => (node - 1, node))
    + nodes[width..].map(node => (node - width, node))
}

// The edges that wrap a strip from its last row to its first.
pub fn wrap_rows(width: Size, rows: Size) -> Edges {
  List.filled_by(width, column => (column, (rows - 1) * width + column))
}

// The edges that wrap it from its last column to its first.
pub fn wrap_columns(width: Size, rows: Size) -> Edges {
  List.filled_by(rows, row => (row * width, (row + 1) * width - 1))
}

pub fn ring(first: Int, length: Size) -> Edges {
  List.filled_by(length, at => (first + at, first + (at + 1) % length))
}

pub fn spokes(hub: Int, count: Size, step: Size = 1) -> Edges {
  List.filled_by(count, at => (hub, at * step))
}

// Each node is joined to the `width` nodes before it, so a width of 1 makes a path.
pub fn band(node_count: Size, width: Size) -> Edges {
  var edges = Edges()
  for node in 0..node_count {
    for other in max(0, node - width)..node { edges.push((other, node)) }
  }

  edges
}

pub fn graph_of(edges: Edges) -> Graph {
  highest = edges.map(((a, b)) => max(a, b)).max() else panic("it has edges")
  Graph(highest + 1, edges) catch e { panic("{e}") }
}

pub fn shuffled_nodes(edit rng: random.Rng, node_count: Size) -> List<Int> {
  var nodes = List.filled_by(node_count, node => node)
  rng.shuffle(edit nodes)
  nodes
}

// It's the same on every call.
pub fn random_order(node_count: Size) -> List<Int> {
  var rng = random.new(1)
  shuffled_nodes(edit rng, node_count)
}

// Each node becomes `numbers[node]`.
pub fn renumbered(edges: Edges, numbers: [Int]) -> Edges {
  edges.map(((a, b)) => (numbers[a], numbers[b]))
}

// Of nodes with as many neighbors, the lowest comes first.
pub fn by_degree(graph: Graph) -> List<Int> {
  graph.nodes().sorted_by(node => graph.neighbors(node).size)
}

// The graph has to be in one piece.
pub fn breadth_first(graph: Graph, starts: [Int]) -> List<Int> {
  var order = copy starts, seen = Set.of(starts)
  for at in 0..graph.node_count() {
    found = graph.neighbors(order[at]).filter(node => not seen.has(node))
    seen.extend(found)
    order.extend(found)
  }

  order
}
