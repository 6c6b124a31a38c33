import chordal { Completion, Graph, complete, complete_in_order, recognize }
import random
import ./completion { expect_completes }
import ./samples {
  each_small_graph, edges_of, graph_of, pairs, random_graph, random_order, random_sparse_graph,
  ring,
}

fn in_rising_order(node_count: Size, edges: [(Int, Int)]) -> Completion {
  graph = Graph(node_count, edges)
  complete_in_order(graph, graph.nodes())
}

fn expect_same_structure(this: Completion, that: Completion) {
  expect edges_of(this.structure.graph) == edges_of(that.structure.graph)
  expect this.structure.elimination_order() == that.structure.elimination_order()
}

// Checks each rule of adding an edge to a completion of this graph, and returns the new completion.
fn expect_adds(graph: Graph, before: Completion, a: Int, b: Int) -> Completion {
  after = before.with_edge(a, b)
  expect_completes(graph.with_edge(a, b), after)
  expect before.with_edge(b, a).fill == after.fill

  new_fill = after.fill.filter(edge => not before.fill.has(edge))
  expect new_fill.all(((x, y)) => x == a or x == b or y == a or y == b)
  if before.structure.graph.has_edge(a, b) {
    expect after.fill == before.fill.filter(edge => edge != (a, b) and edge != (b, a))
    expect_same_structure(after, before)
  } else {
    expect new_fill.is_empty() == before.structure.is_safe_edge(a, b)
  }

  after
}

test "an edge that was fill leaves it, and the old completion is as it was" {
  first = in_rising_order(5, ring(0, 5))
  second = first.with_edge(4, 1)
  expect second.fill == [(2, 4)]
  expect_same_structure(second, first)
  expect second.with_edge(4, 2).fill == []
  expect first.fill == [(1, 4), (2, 4)]
}

test "an edge that the graph had changes nothing, and a bad one is refused" {
  first = in_rising_order(5, ring(0, 5))
  expect first.with_edge(1, 0).fill == first.fill
  expect_same_structure(first.with_edge(1, 0), first)
  expect first.with_edge(0, 5) fails :unknown_node(0, 5)
  expect first.with_edge(-1, 0) fails :unknown_node(-1, 0)
  expect first.with_edge(2, 2) fails :self_loop(2)
  expect first.with_edge(7, 7) fails :unknown_node(7, 7)
  expect complete(Graph(0, [])).with_edge(0, 1) fails :unknown_node(0, 1)
}

test "a safe edge brings no fill" {
  after = in_rising_order(5, ring(0, 4) + [(0, 4)]).with_edge(1, 4)
  expect after.fill == [(1, 3)]
  expect after.structure.maximal_cliques().sorted() == [[0, 1, 3], [0, 1, 4], [1, 2, 3]]
}

test "closing a path brings fill at the edge's ends" {
  path = complete(Graph(5, [(0, 1), (1, 2), (2, 3), (3, 4)]))
  fill = path.with_edge(0, 4).fill
  expect fill == [(0, 2), (0, 3)] or fill == [(0, 2), (2, 4)] or fill == [(1, 4), (2, 4)]
  expect path.with_edge(4, 0).fill == fill
}

test "another piece keeps its fill" {
  before = in_rising_order(8, ring(0, 4) + [(4, 5), (5, 6), (6, 7)])
  expect before.fill == [(1, 3)]
  fill = before.with_edge(4, 7).fill
  expect fill == [(1, 3), (4, 6)] or fill == [(1, 3), (5, 7)]
  expect before.with_edge(0, 4).fill == [(1, 3)]
}

test "fill that the edge makes needless is dropped, even if the edge was safe" {
  square = in_rising_order(4, ring(0, 4))
  expect square.fill == [(1, 3)] and square.structure.is_safe_edge(0, 2)
  expect square.with_edge(0, 2).fill == []
}

test "the new fill goes at the end that keeps the old" {
  // The square 0 1 2 3, with a tail 2 4 5. New fill at node 0 would take (0, 2), and waste (1, 3).
  edges = ring(0, 4) + [(2, 4), (4, 5)]
  before = in_rising_order(6, edges)
  expect before.fill == [(1, 3)]
  expect before.with_edge(0, 5).fill == [(1, 3), (1, 5), (2, 5), (3, 5)]

  mirrored = complete_in_order(Graph(6, edges.map(((a, b)) => (5 - a, 5 - b))), [5, 4, 3, 2, 1, 0])
  expect mirrored.with_edge(0, 5).fill == [(0, 2), (0, 3), (0, 4), (2, 4)]
}

test "if both ends keep the old fill, the one that needs less new fill is used" {
  // Node 5 is joined to both 3 and 4 already, and node 0 to neither.
  before = in_rising_order(6, [(0, 1), (1, 2), (2, 3), (2, 4), (3, 4), (3, 5), (4, 5)])
  expect before.with_edge(0, 5).fill == [(1, 5), (2, 5)]
}

test "if the ends tie, the new fill is at the lower, whatever the earlier order would add" {
  path = in_rising_order(5, [(0, 1), (1, 2), (2, 3), (3, 4)])
  expect path.with_edge(4, 0).fill == [(0, 2), (0, 3)]
  expect in_rising_order(5, ring(0, 5)).fill == [(1, 4), (2, 4)]
}

test "the ends also tie if each loses as much old fill, and needs as much new" {
  before = in_rising_order(6, ring(0, 6))
  expect before.fill == [(1, 5), (2, 5), (3, 5)]
  expect before.with_edge(3, 0).fill == [(0, 2), (3, 5)]
}

test "keeping old fill counts for more than needing little new fill" {
  // New fill at node 0 would be just (0, 2), but would keep none of the old.
  before = in_rising_order(6, ring(0, 5) + [(5, 0), (5, 2)])
  expect before.fill == [(1, 4), (1, 5), (2, 4), (4, 5)]
  expect before.with_edge(0, 3).fill == [(1, 3), (1, 5), (3, 5)]
}

// Tries every set of new edges at the two ends.
fn can_keep_all_fill(graph: Graph, before: Completion, a: Int, b: Int) -> Bool {
  own = edges_of(graph) + [(a, b)]
  allowed = pairs(graph.node_count()).filter(((x, y)) => {
    (x == a or x == b) != (y == a or y == b) and not before.structure.graph.has_edge(x, y)
  })

  for chosen in 0..1 << allowed.size {
    var fill = before.fill
    for bit, edge in allowed {
      if ((chosen >> bit) & 1) == 1 { fill.push(edge) }
    }

    if is_minimal_fill(graph.node_count(), own, fill) { return true }
  }

  false
}

fn is_minimal_fill(node_count: Size, own: [(Int, Int)], fill: [(Int, Int)]) -> Bool {
  recognize(graph_of(node_count, own + fill)) is :chordal(_) and fill.all(left_out => {
    recognize(graph_of(node_count, own + fill.filter(edge => edge != left_out))) is :hole(_)
  })
}

test "old fill is only lost where no result could keep it all" (seed: u32) {
  var rng = random.new(seed)
  graph = graph_of(8, ring(0, 5) + pairs(8).filter(_ => rng.below(5) == 0))
  before = complete_in_order(graph, random_order(edit rng, graph))
  for (a, b) in pairs(8).filter(((x, y)) => not before.structure.graph.has_edge(x, y)) {
    fill = before.with_edge(a, b).fill
    expect before.fill.all(edge => fill.has(edge)) or not can_keep_all_fill(graph, before, a, b)
  }
}

test "any edge can be added to a completion of every small graph" {
  each_small_graph(5, graph => {
    before = complete_in_order(graph, graph.nodes())
    for (a, b) in pairs(graph.node_count()) { _ = expect_adds(graph, before, a, b) }
  })
}

test "larger graphs take one edge after another" (seed: u32) {
  var rng = random.new(seed)
  for start in [random_graph(edit rng, 10), random_sparse_graph(edit rng, 20)] {
    var graph = start, completion = complete_in_order(start, random_order(edit rng, start))
    for _ in 0..6 {
      ends = random_order(edit rng, graph)
      completion = expect_adds(graph, completion, ends[0], ends[1])
      graph = graph.with_edge(ends[0], ends[1])
    }
  }
}

test "using up a copy of the fill doesn't spoil the next answer" {
  square = complete(Graph(4, ring(0, 4)))
  var mine = copy square.fill
  expect mine.pop() == (1, 3) and mine.is_empty()

  after = square.with_edge(0, 2)
  expect after.fill == []
  expect after.structure.maximal_cliques().sorted() == [[0, 1, 2], [0, 2, 3]]
  expect after.structure.best_coloring().color_count == 3
}
