// Harms that never happen, stated over a caller's own edge list and the calls that they'd make.
// This file is only here for its proofs, and the package's users can't import it.

import ./chordal { Completion, Graph, Structure, Verdict, complete, complete_in_order, recognize }
import ./src/graphs

// No list of edges can crash or hang its caller. Unless one of them is bad, there's a verdict.
pub fn always_gets_a_verdict(node_count: Size, edges: [(Int, Int)]) -> Verdict {
  claim succeeds == every (a, b) in edges { 0 <= a < node_count and 0 <= b < node_count and a != b }
  claim never panics
  claim terminates

  recognize(Graph(node_count, edges))
}

// Two things that were said to conflict never share a color, and are never both chosen.
pub fn keeps_conflicts_apart(
  node_count: Size,
  edges: [(Int, Int)],
  weights: [Int],
  a: Int,
  b: Int,
) -> Bool {
  require edges.has((a, b))
  claim if succeeds { result }
  claim never panics
  claim terminates

  :chordal(structure) = recognize(Graph(node_count, edges)) else return true
  colors = structure.best_coloring().colors
  chosen = structure.heaviest_independent_set(weights).nodes
  colors[a] != colors[b] and not (chosen.has(a) and chosen.has(b))
}

// A graph is never refused because of an edge that was called safe, and always is after another.
pub fn safe_edges_are_accepted(structure: Structure, a: Int, b: Int) -> Bool {
  require 0 <= a < structure.graph.node_count(), 0 <= b < structure.graph.node_count()
  require a != b, not structure.graph.has_edge(a, b)
  claim succeeds and result
  claim never panics
  claim terminates

  structure.is_safe_edge(a, b) == (recognize(structure.graph.with_edge(a, b)) is :chordal(_))
}

// A square with no diagonal is never accepted, wherever it is in a graph. This doesn't rest on the
// definition of a hole, and so is a check on it.
pub fn squares_are_refused(graph: Graph, a: Int, b: Int, c: Int, d: Int) -> Bool {
  require graph.has_edge(a, b), graph.has_edge(b, c), graph.has_edge(c, d), graph.has_edge(d, a)
  require a != c, b != d, not graph.has_edge(a, c), not graph.has_edge(b, d)
  claim result
  claim never panics
  claim terminates

  prove graph.is_hole([a, b, c, d])
  recognize(graph) is :hole(_)
}

// The order of the edges, their directions and their repeats make no difference to the verdict.
// That covers the hole, and all of the structure, which every other answer is worked out from.
pub fn ignores_edge_order(
  node_count: Size,
  these: [(Int, Int)],
  those: [(Int, Int)],
) -> ProofOnly<Bool> {
  proved require every (a, b) in these { those.has((a, b)) or those.has((b, a)) }
  proved require every (a, b) in those { these.has((a, b)) or these.has((b, a)) }
  claim if succeeds { result }

  this = Graph(node_count, these)
  that = Graph(node_count, those)
  proof graphs.edges_decide_the_graph(this, that)
  (first, second) = (recognize(this), recognize(that))
  proof_only(identical(first, second))
}

// Nor does it matter whether an edge was there from the start, or was added later.
pub fn ignores_when_an_edge_came(
  node_count: Size,
  edges: [(Int, Int)],
  a: Int,
  b: Int,
) -> ProofOnly<Bool> {
  claim if succeeds { result }

  at_once = Graph(node_count, edges + [(a, b)])
  grown = Graph(node_count, edges).with_edge(a, b)
  proof graphs.edges_decide_the_graph(at_once, grown)
  (first, second) = (recognize(at_once), recognize(grown))
  proof_only(identical(first, second))
}

// The next few are about both ways to ask for a completion.
fn completion_of(graph: Graph, order: List<Int>?) -> Completion {
  if order is some(nodes) { complete_in_order(graph, nodes) } else { complete(graph) }
}

// A caller who adds the fill to their own edges is accepted, and gets the very same structure.
pub fn completion_is_recognized(
  node_count: Size,
  edges: [(Int, Int)],
  order: List<Int>?,
) -> ProofOnly<Bool> {
  claim if succeeds { result }

  completion = completion_of(Graph(node_count, edges), order)
  Completion { fill, structure } = completion
  by_hand = Graph(node_count, edges + fill)
  proof graphs.edges_decide_the_graph(by_hand, structure.graph)
  verdict = recognize(by_hand)
  proof_only(verdict is :chordal(again) and identical(again, structure))
}

// A caller who leaves out any one edge of the fill is refused.
pub fn no_fill_can_be_spared(
  node_count: Size,
  edges: [(Int, Int)],
  order: List<Int>?,
  a: Int,
  b: Int,
) -> Bool {
  claim if succeeds { result }

  graph = Graph(node_count, edges)
  completion = completion_of(graph, order)
  if not completion.fill.has((a, b)) { return true }
  rest = completion.fill.filter(edge => edge != (a, b))
  prove every x: Int, y: Int {
    rest.has((x, y)) == (completion.fill.has((x, y)) and (x, y) != (a, b))
  }

  smaller = Graph(node_count, edges + copy rest)
  prove every x: Int, y: Int {
    smaller.joins(x, y) == (graph.joins(x, y) or rest.has((x, y)) or rest.has((y, x)))
  }

  prove completion.structure.graph.adds_edge(smaller, a, b) and not smaller.joins(a, b)
  recognize(smaller) is :hole(_)
}

// A solver that follows the structure's order makes just the fill that it was shown.
pub fn order_makes_the_fill(graph: Graph, order: List<Int>?, a: Int, b: Int) -> ProofOnly<Bool> {
  require a < b, not graph.has_edge(a, b)
  claim if succeeds { result }

  completion = completion_of(graph, order)
  followed = completion.structure.elimination_order()
  proof_only(graph.joins_in_order(followed, a, b) == completion.fill.has((a, b)))
}

// If none of the graph's edges leaves some piece of it, no fill does.
pub fn pieces_stay_apart(graph: Graph, order: List<Int>?, piece: [Int], a: Int, b: Int) -> Bool {
  proved require is_closed(graph, piece)
  claim if succeeds { result }

  completion = completion_of(graph, order)
  followed = completion.structure.elimination_order()
  proof elimination_stays_inside(graph, piece, followed, followed.size, a, b)
  not completion.fill.has((a, b)) or piece.has(a) == piece.has(b)
}

spec fn is_closed(graph: Graph, piece: [Int]) -> Bool {
  every a: Int, b: Int {
    if graph.joins(a, b) { piece.has(a) == piece.has(b) }
  }
}

proof fn elimination_stays_inside(
  graph: Graph,
  piece: [Int],
  order: [Int],
  count: Int,
  a: Int,
  b: Int,
) {
  require is_closed(graph, piece), 0 <= count <= order.size
  decreases count
  claim if graph.joins_after(order, count, a, b) { piece.has(a) == piece.has(b) }

  if count > 0 {
    elimination_stays_inside(graph, piece, order, count - 1, a, b)
    elimination_stays_inside(graph, piece, order, count - 1, order[count - 1], a)
    elimination_stays_inside(graph, piece, order, count - 1, order[count - 1], b)
  }
}

// The order of the edges, their directions and their repeats make no difference to the completion.
pub fn completion_ignores_edge_order(
  node_count: Size,
  these: [(Int, Int)],
  those: [(Int, Int)],
  order: List<Int>?,
) -> ProofOnly<Bool> {
  proved require every (a, b) in these { those.has((a, b)) or those.has((b, a)) }
  proved require every (a, b) in those { these.has((a, b)) or these.has((b, a)) }
  claim if succeeds { result }

  this = Graph(node_count, these)
  that = Graph(node_count, those)
  proof graphs.edges_decide_the_graph(this, that)
  (first, second) = (completion_of(this, order), completion_of(that, order))
  proof_only(identical(first, second))
}

// However many edges are added, one at a time, the result is a completion of the graph with them.
pub fn completion_takes_edges(
  graph: Graph,
  order: List<Int>?,
  edges: [(Int, Int)],
) -> ProofOnly<Bool> {
  claim if succeeds { result }

  var grown = graph, completion = completion_of(graph, order)
  for (a, b) in edges {
    // What one call promises is all that the next one needs.
    invariant completion.completes(grown)

    grown = grown.with_edge(a, b)
    completion = completion.with_edge(a, b)
  }

  proof_only(completion.completes(grown))
}

// A solver never has to make room for new fill because of an edge that was its own, was fill or was
// called safe, nor anywhere but at the edge's ends.
pub fn new_fill_is_expected(
  graph: Graph,
  before: Completion,
  a: Int,
  b: Int,
  x: Int,
  y: Int,
) -> Bool {
  proved require before.completes(graph)
  claim if succeeds { result }

  after = before.with_edge(a, b)
  if before.fill.has((x, y)) or not after.fill.has((x, y)) { return true }

  prove x < y and not before.has_fill(x, y)

  // An edge is safe from both of its ends or from neither, since each is about this graph.
  larger = before.structure.graph.with_edge(a, b)
  prove larger.adds_edge(before.structure.graph, min(a, b), max(a, b))
  not (graph.has_edge(a, b) or before.fill.has((a, b)) or before.fill.has((b, a)))
    and not before.structure.is_safe_edge(a, b)
    and (x == a or x == b or y == a or y == b)
}

// An edge that the caller had already changes nothing.
pub fn own_edge_changes_nothing(
  graph: Graph,
  before: Completion,
  a: Int,
  b: Int,
) -> ProofOnly<Bool> {
  proved require before.completes(graph), graph.joins(a, b)
  claim succeeds and result

  after = before.with_edge(a, b)
  prove every edge in before.fill { edge != (min(a, b), max(a, b)) }
  proof_only(identical(after, before))
}

// An edge that was added is never lost or listed as fill, so its ends never share a color.
pub fn added_edge_is_kept(graph: Graph, before: Completion, a: Int, b: Int) -> Bool {
  proved require before.completes(graph)
  claim if succeeds { result }

  larger = graph.with_edge(a, b)
  after = before.with_edge(a, b)
  prove after.completes(larger)
  colors = after.structure.best_coloring().colors
  colors[a] != colors[b] and not after.fill.has((a, b)) and not after.fill.has((b, a))
}

// It doesn't matter which end of an added edge is named first.
pub fn ignores_which_end_is_first(before: Completion, a: Int, b: Int) -> ProofOnly<Bool> {
  claim if succeeds { result }

  (first, second) = (before.with_edge(a, b), before.with_edge(b, a))
  proof_only(identical(first, second))
}
