// Adds an edge to a completion, and leaves as much of its fill as it can.
//
// An edge that isn't safe closes a hole with each path between its ends that has no edge across it.
// Joining one end, the hub, to all of those paths' nodes makes the graph chordal again. That may
// leave some of the fill wasted, as a safe edge may too, and the waste is then taken out.

part of chordal

// Returns a completion of the caller's graph with this edge in it. Each new fill edge touches `a`
// or `b`, and there's none if the edge was in the structure's graph or was safe there.
pub fn Completion.with_edge(self, a: Int, b: Int) -> Completion fails BadEdge {
  graphs.check_edge(@structure.graph.node_count(), a, b)
  if @structure.graph.has_edge(a, b) {
    fill = @fill.filter(edge => edge != lower_first(a, b))
    return Completion { fill, structure: @structure }
  }

  graph = graphs.without_edges(@structure.graph, @fill).with_edge(a, b)
  spokes: List<Int> = if @structure.is_safe_edge(a, b) {
    [a, b]
  } else {
    @structure.nodes_between(a, b)
  }

  completion_from(graph, @structure.refill(graph, min(a, b), spokes))
}

// Joins the hub to these nodes, and takes out what's then waste as a completion of `graph`.
fn Structure.refill(self, graph: Graph, hub: Int, nodes: [Int]) -> Graph {
  :chordal(joined) =
    recognize(graphs.with_hub(@graph, hub, nodes)) else panic("the hub's edges cross every hole")

  // An old edge is only freed by a new one across its square, so its ends are the hub's neighbors.
  suspects = @graph.neighbors(hub) + [hub]
  waste = thinning.waste(graph, joined.graph, joined.maximal_cliques(), suspects)
  graphs.without_edges(joined.graph, waste)
}
