// Adds an edge to a completion, and leaves as much of its fill as it can.
//
// An edge that isn't safe closes a hole with each path between its ends that has no edge across it.
// Joining one end, the hub, to all of those paths' nodes makes the graph chordal again. That may
// leave some of the fill wasted, as a safe edge may too, and the waste is then taken out.

part of chordal

// Returns a completion of the caller's graph with this edge in it. Each new fill edge touches `a`
// or `b`, and there's none if the edge was in the structure's graph or was safe there.
pub fn Completion.with_edge(self, a: Int, b: Int) -> Completion fails BadEdge {
  spec filled = @structure.graph

  claim succeeds == (filled.has_node(a) and filled.has_node(b) and a != b)
  claim if fails :unknown_node(x, y) {
    x == a and y == b and not (filled.has_node(a) and filled.has_node(b))
  }

  claim if fails :self_loop(node) { node == a == b }
  claim every own: Graph, larger: Graph {
    if succeeds and @completes(own) and larger.adds_edge(own, a, b) { result.completes(larger) }
  }

  claim if succeeds and filled.joins(a, b) {
    identical(result.structure, @structure)
      and result.fill == @fill.filter(edge => edge != lower_first(a, b))
  }

  claim if succeeds and @structure.is_safe_edge(min(a, b), max(a, b)) {
    every (x, y) in result.fill { @has_fill(x, y) }
  }

  claim if succeeds {
    every (x, y) in result.fill { @has_fill(x, y) or x == a or x == b or y == a or y == b }
  }

  claim never panics
  claim terminates

  graphs.check_edge(@structure.graph.node_count(), a, b)
  (low, high) = lower_first(a, b)
  if @structure.graph.has_edge(low, high) {
    after = Completion {
      fill: @fill.filter(edge => edge != (low, high)),
      structure: copy @structure,
    }

    proof owning_an_edge_keeps_every_promise(self, after, low, high)
    return after
  }

  graph = graphs.without_edges(@structure.graph, @fill).with_edge(low, high)
  refill = @structure.best_refill(graph, low, high)
  completed = graphs.without_edges(refill.joined, refill.waste)
  prove every own: Graph, larger: Graph {
    if @completes(own) and larger.adds_edge(own, a, b) { identical(larger, graph) }
  } by {
    graphs.edges_decide_the_graph(larger, graph)
  }

  after = completion_from(graph, completed)
  prove every (x, y) in after.fill {
    @has_fill(x, y)
      or (refill.joined.joins(x, y) and not @structure.graph.joins(x, y) and not graph.joins(x, y))
  }

  after
}

// A chordal graph that has the new edge, and the waste to take out of it. The cost is how many of
// the old edges that loses, and then how many new ones it leaves.
type Refill { joined: Graph, waste: List<(Int, Int)>, cost: (Int, Int) }

// Either end will do as the hub, but one may waste old fill that the other doesn't. Sharing the new
// edges between the two could only waste more at first, so if any way keeps all of the old fill,
// one of these does.
fn Structure.best_refill(self, graph: Graph, a: Int, b: Int) -> Refill {
  proved require @lacks_only(graph, a, b)
  claim result.joined.can_shed(graph, result.waste)
  claim every x: Int, y: Int {
    if result.joined.joins(x, y) and not @graph.joins(x, y) and not graph.joins(x, y) {
      not @is_safe_edge(a, b) and (x == a or x == b or y == a or y == b)
    }
  }

  claim never panics
  claim terminates

  if @is_safe_edge(a, b) {
    prove every larger: Graph {
      if larger.adds_hub(@graph, a, [b]) { larger.adds_edge(@graph, a, b) }
    }

    return @refill(graph, a, [b])
  }

  between = @nodes_between(a, b)
  at_a = @refill(graph, a, between)
  at_b = @refill(graph, b, between)
  if at_b.cost < at_a.cost { at_b } else { at_a }
}

// Joins the hub to these nodes, and finds what's then waste in a completion of `graph`.
fn Structure.refill(self, graph: Graph, hub: Int, nodes: [Int]) -> Refill {
  proved require any far in nodes { @lacks_only(graph, hub, far) }, @graph.can_join(hub, nodes)
  proved require every node in nodes { @graph.has_node(node) }
  claim result.joined.can_shed(graph, result.waste) and result.joined.adds_hub(@graph, hub, nodes)
  claim never panics
  claim terminates

  :chordal(joined) =
    recognize(graphs.with_hub(@graph, hub, nodes)) else panic("the hub's edges cross every hole")

  waste = thinning.waste(graph, joined.graph, joined.order)
  lost = waste.count(((a, b)) => @graph.has_edge(a, b))
  added = nodes.count(node => node != hub and not @graph.has_edge(hub, node))
  Refill { cost: (lost, added - (waste.size - lost)), joined: joined.graph, waste }
}
