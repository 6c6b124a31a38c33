// The terms in which the package makes its promises about completions.

part of chordal

// All that's promised of a completion, however it was made.
pub spec fn Completion.completes(self, graph: Graph) -> Bool {
  completed = @structure.graph

  // It's chordal, and is exactly the graph plus the fill.
  completed.completes(graph)
    and completed.adds_edges(graph, @fill)
    // The fill is in rising order, and each of its edges is new and can't be spared.
    and (every j in 0..@fill.size, i in 0..j { @fill[i] < @fill[j] })
    and (every (a, b) in @fill {
      a < b and not graph.joins(a, b) and completed.is_chordal_only_with(a, b)
    })
    // A graph that `recognize` accepts gets no fill. Such a graph is one that some structure holds.
    // This doesn't say `is_chordal`, since the proof needs that structure's order, and a lemma
    // can't call `recognize` to get one: the call might run out of memory.
    and (@fill.size == 0 or every accepted: Structure { not identical(accepted.graph, graph) })
    and @structure.order_fills(graph)
}

// Eliminating the smaller graph in this structure's order gives just this structure's graph.
spec fn Structure.order_fills(self, smaller: Graph) -> Bool {
  every a: Int, b: Int {
    smaller.joins_in_order(@order.nodes.reversed(), a, b) == @graph.joins(a, b)
  }
}

pub spec fn Completion.has_fill(self, a: Int, b: Int) -> Bool {
  @fill.has((a, b)) or @fill.has((b, a))
}

// This is the order's first fault, and a wrong length comes before any other.
spec fn BadOrder.is_first_in(self, graph: Graph, order: [Int]) -> Bool {
  match self {
    :wrong_length(entry_count, node_count) =>
      entry_count == order.size and node_count == graph.node_count() and entry_count != node_count
    :unknown_node(entry) => order.size == graph.node_count() and any at in 0..order.size {
      order[at] == entry and graph.has_distinct_nodes(order[..at]) and not graph.has_node(entry)
    }
    :repeated_node(node) => order.size == graph.node_count() and any at in 0..order.size {
      order[at] == node and graph.has_distinct_nodes(order[..at]) and order[..at].has(node)
    }
  }
}
