// Harms that never happen, stated over a caller's own edge list and the calls that they'd make.
// This file is only here for its proofs, and the package's users can't import it.

import ./chordal { Graph, Structure, Verdict, recognize }
import ./src/graphs

// No list of edges can crash or hang its caller. Unless one of them is bad, there's a verdict.
pub fn always_gets_a_verdict(node_count: Size, edges: [(Int, Int)]) -> Verdict {
  claim succeeds == every (a, b) in edges { 0 <= a < node_count and 0 <= b < node_count and a != b }
  claim never panics
  claim terminates

  recognize(Graph(node_count, edges))
}

// Two things that were said to conflict never share a color, and are never both chosen.
pub fn keeps_conflicts_apart(
  node_count: Size,
  edges: [(Int, Int)],
  weights: [Int],
  a: Int,
  b: Int,
) -> Bool {
  require edges.has((a, b))
  claim if succeeds { result }
  claim never panics
  claim terminates

  :chordal(structure) = recognize(Graph(node_count, edges)) else return true
  colors = structure.best_coloring().colors
  chosen = structure.heaviest_independent_set(weights).nodes
  colors[a] != colors[b] and not (chosen.has(a) and chosen.has(b))
}

// A graph is never refused because of an edge that was called safe, and always is after another.
pub fn safe_edges_are_accepted(structure: Structure, a: Int, b: Int) -> Bool {
  require 0 <= a < structure.graph.node_count(), 0 <= b < structure.graph.node_count()
  require a != b, not structure.graph.has_edge(a, b)
  claim succeeds and result
  claim never panics
  claim terminates

  structure.is_safe_edge(a, b) == (recognize(structure.graph.with_edge(a, b)) is :chordal(_))
}

// A square with no diagonal is never accepted, wherever it is in a graph. This doesn't rest on the
// definition of a hole, and so is a check on it.
pub fn squares_are_refused(graph: Graph, a: Int, b: Int, c: Int, d: Int) -> Bool {
  require graph.has_edge(a, b), graph.has_edge(b, c), graph.has_edge(c, d), graph.has_edge(d, a)
  require a != c, b != d, not graph.has_edge(a, c), not graph.has_edge(b, d)
  claim result
  claim never panics
  claim terminates

  prove graph.is_hole([a, b, c, d])
  recognize(graph) is :hole(_)
}

// The order of the edges, their directions and their repeats make no difference to the verdict.
// That covers the hole, and all of the structure, which every other answer is worked out from.
pub fn ignores_edge_order(
  node_count: Size,
  these: [(Int, Int)],
  those: [(Int, Int)],
) -> ProofOnly<Bool> {
  proved require every (a, b) in these { those.has((a, b)) or those.has((b, a)) }
  proved require every (a, b) in those { these.has((a, b)) or these.has((b, a)) }
  claim if succeeds { result }

  this = Graph(node_count, these)
  that = Graph(node_count, those)
  proof graphs.edges_decide_the_graph(this, that)
  (first, second) = (recognize(this), recognize(that))
  proof_only(identical(first, second))
}

// Nor does it matter whether an edge was there from the start, or was added later.
pub fn ignores_when_an_edge_came(
  node_count: Size,
  edges: [(Int, Int)],
  a: Int,
  b: Int,
) -> ProofOnly<Bool> {
  claim if succeeds { result }

  at_once = Graph(node_count, edges + [(a, b)])
  grown = Graph(node_count, edges).with_edge(a, b)
  proof graphs.edges_decide_the_graph(at_once, grown)
  (first, second) = (recognize(at_once), recognize(grown))
  proof_only(identical(first, second))
}
