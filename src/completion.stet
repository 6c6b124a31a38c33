// Makes any graph chordal, by adding edges of which none is wasted.

part of chordal

// The fill is the edges that were added, in rising order and with their lower nodes first. The
// structure is that of the graph with those edges in it. The two say together which edges are the
// caller's, so only this package can make or change one. To use up the fill, copy it.
pub type Completion { pub readonly fill: List<(Int, Int)>, pub readonly structure: Structure }
  // Whoever holds one, its fill has only edges that the structure has, and can't do without.
  claim every (a, b) in @fill {
    @structure.graph.joins(a, b) and @structure.graph.needs_edge(a, b)
  }

// A wrong length holds the order's number of entries, and then the graph's number of nodes.
pub type BadOrder = wrong_length(Int, Int) | unknown_node(Int) | repeated_node(Int)

BadOrder is Shown {
  fn text(self) -> Text {
    match self {
      :wrong_length(entry_count, node_count) => {
        entries = entry_count.with_noun("entry", "entries")
        "the order has {entries}, but the graph has {node_count.with_noun("node", "nodes")}"
      }

      :unknown_node(entry) => "the order has {entry}, which isn't a node of the graph"
      :repeated_node(node) => "the order has node {node} more than once"
    }
  }
}

// Completes a graph with little fill, though not always the least possible.
pub fn complete(graph: Graph) -> Completion {
  claim result.completes(graph)
  claim if graph.is_chordal() { result.fill.size == 0 }
  claim never panics
  claim terminates

  if recognize(graph) is :chordal(structure) { return with_no_fill(structure) }
  without_waste(graph, min_degree.eliminate_all(graph))
}

// Completes a graph with only edges that eliminating its nodes in this order would add. The order
// has each node once, and its first is eliminated first.
pub fn complete_in_order(graph: Graph, order: [Int]) -> Completion fails BadOrder {
  claim succeeds == (order.size == graph.node_count() and graph.has_distinct_nodes(order))
  claim if fails BadOrder(fault) { fault.is_first_in(graph, order) }
  claim if succeeds { result.completes(graph) }
  claim if succeeds and graph.is_chordal() { result.fill.size == 0 }
  claim if succeeds {
    every (a, b) in result.fill { graph.joins_in_order(order, a, b) }
  }

  claim never panics
  claim terminates

  checked = check_order(graph, order)
  if recognize(graph) is :chordal(structure) { return with_no_fill(structure) }
  without_waste(graph, min_degree.eliminate_within(graph, OrderFill(graph, checked)))
}

fn check_order(graph: Graph, entries: [Int]) -> Order fails BadOrder {
  claim succeeds == (entries.size == graph.node_count() and graph.has_distinct_nodes(entries))
  claim if fails BadOrder(fault) { fault.is_first_in(graph, entries) }
  claim if succeeds { result.nodes == entries }
  claim never panics

  node_count = graph.node_count()
  if entries.size != node_count { fail :wrong_length(entries.size, node_count) }

  var order = Order(node_count)
  for at, entry in entries {
    invariant order.nodes.size == node_count and every i in 0..at { order.nodes[i] == entries[i] }

    if not 0 <= entry < node_count { fail :unknown_node(entry) }
    if order.ranks[entry] < at { fail :repeated_node(entry) }
    order.move(entry, at)
  }

  order
}

fn with_no_fill(take structure: Structure) -> Completion {
  claim result.completes(structure.graph) and result.fill.size == 0

  proof has_no_hole(structure)
  proof order_adds_the_fill(structure.graph, structure)
  Completion { fill: [], structure }
}

fn without_waste(graph: Graph, elimination: Elimination) -> Completion {
  proved require elimination.extends(graph), elimination.done == graph.node_count()
  claim result.completes(graph)
  claim every (a, b) in result.fill { elimination.joins(a, b) }
  claim never panics
  claim terminates

  filled = elimination.filled_graph()
  waste = thinning.waste(graph, filled, elimination.perfect_order())
  completion_from(graph, graphs.without_edges(filled, waste))
}

fn completion_from(graph: Graph, take completed: Graph) -> Completion {
  proved require completed.completes(graph)
  claim identical(result.structure.graph, completed) and result.completes(graph)
  claim every a: Int, b: Int {
    result.fill.has((a, b)) == (a < b and completed.joins(a, b) and not graph.joins(a, b))
  }

  claim never panics
  claim terminates

  :chordal(structure) = recognize(completed) else panic("thinning keeps a graph chordal")
  fill = fill_of(graph, structure.graph)
  completion = Completion { fill, structure }
  proof keeps_every_promise(graph, completion)
  completion
}

// Returns the edges that only the completed graph has.
fn fill_of(graph: Graph, completed: Graph) -> List<(Int, Int)> {
  claim every j in 0..result.size, i in 0..j { result[i] < result[j] }
  claim every a: Int, b: Int {
    result.has((a, b)) == (a < b and completed.joins(a, b) and not graph.joins(a, b))
  }

  claim never panics

  var fill = List<(Int, Int)>()
  for a in 0..completed.node_count() {
    for done, b in completed.neighbors(a) {
      invariant every x: Int, y: Int {
        fill.has((x, y))
          == (x < y
            and completed.joins(x, y)
            and not graph.joins(x, y)
            and (x < a or (x == a and completed.neighbors(a)[..done].has(y))))
      }

      prove every (x, y) in fill { x < a or (x == a and y < b) } by { prove fill.has((x, y)) }
      if a < b and not graph.has_edge(a, b) { fill.push((a, b)) }
    }
  }

  fill
}
