// Why adding an edge to a completion leaves a completion.

part of chordal

// Of the graph's edges, this structure lacks just the one between `a` and `b`.
spec fn Structure.lacks_only(self, graph: Graph, a: Int, b: Int) -> Bool {
  @graph.node_count() == graph.node_count()
    and every x: Int, y: Int {
      (graph.joins(x, y) and not @graph.joins(x, y)) == ((x == a and y == b) or (x == b and y == a))
    }
    and graph.joins(a, b)
}

proof fn owning_an_edge_keeps_every_promise(before: Completion, after: Completion, a: Int, b: Int) {
  require a < b, before.structure.graph.joins(a, b), identical(after.structure, before.structure)
  require after.fill == before.fill.filter(edge => edge != (a, b))
  claim every own: Graph, larger: Graph {
    if before.completes(own) and larger.adds_edge(own, a, b) { after.completes(larger) }
  }

  prove every own: Graph, larger: Graph {
    if before.completes(own) and larger.adds_edge(own, a, b) { after.completes(larger) }
  } by {
    prove every x: Int, y: Int {
      after.fill.has((x, y)) == (before.fill.has((x, y)) and (x, y) != (a, b))
    }

    keeps_every_promise(larger, after)
  }
}
