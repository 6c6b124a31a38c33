// Adds an edge to a completion, and leaves as much of its fill as it can.
//
// An edge that isn't safe closes a hole with each path between its ends that has no edge across it.
// Joining one end, the hub, to all of those paths' nodes makes the graph chordal again. That may
// leave some of the fill wasted, as a safe edge may too, and the waste is then taken out.

part of chordal

// Returns a completion of the caller's graph with this edge in it. Each new fill edge touches `a`
// or `b`, and there's none if the edge was in the structure's graph or was safe there.
pub fn Completion.with_edge(self, a: Int, b: Int) -> Completion fails BadEdge {
  graphs.check_edge(@structure.graph.node_count(), a, b)
  (low, high) = lower_first(a, b)
  if @structure.graph.has_edge(low, high) {
    return Completion { fill: @fill.filter(edge => edge != (low, high)), structure: @structure }
  }

  graph = graphs.without_edges(@structure.graph, @fill).with_edge(low, high)
  refill = @structure.best_refill(graph, low, high)
  completion_from(graph, graphs.without_edges(refill.joined, refill.waste))
}

// A chordal graph that has the new edge, and the waste to take out of it. The cost is how many of
// the old edges that loses, and then how many new ones it leaves.
type Refill { joined: Graph, waste: List<(Int, Int)>, cost: (Int, Int) }

// Either end will do as the hub, but one may waste old fill that the other doesn't. Sharing the new
// edges between the two could only waste more at first, so if any way keeps all of the old fill,
// one of these does.
fn Structure.best_refill(self, graph: Graph, a: Int, b: Int) -> Refill {
  if @is_safe_edge(a, b) { return @refill(graph, a, b, [b]) }

  between = @nodes_between(a, b)
  at_a = @refill(graph, a, b, between)
  at_b = @refill(graph, b, a, between)
  if at_b.cost < at_a.cost { at_b } else { at_a }
}

// Joins the hub to these nodes, and finds what's then waste in a completion of `graph`.
fn Structure.refill(self, graph: Graph, hub: Int, far: Int, nodes: [Int]) -> Refill {
  :chordal(joined) =
    recognize(graphs.with_hub(@graph, hub, nodes)) else panic("the hub's edges cross every hole")

  // An old edge is only freed by a new one across its square, so its ends are the hub's neighbors.
  suspects = @graph.neighbors(hub) + [hub]
  turns = sweep(@graph, hub, far)
  waste = thinning.waste(graph, joined.graph, joined.maximal_cliques(), suspects, turns)
  lost = waste.count(((a, b)) => @graph.has_edge(a, b))
  added = nodes.count(node => node != hub and not @graph.has_edge(hub, node))
  Refill { cost: (lost, added - (waste.size - lost)), joined: joined.graph, waste }
}

// Waste spreads from the hub toward the edge's far end. If the nodes take their turns that way, and
// the hub goes last, each sheds its waste at once, and not an edge at a time.
fn sweep(graph: Graph, hub: Int, far: Int) -> List<Int> {
  var turns = lex_bfs.search(graph, far).ranks.map(rank => -rank)
  turns[hub] = 1
  turns
}
