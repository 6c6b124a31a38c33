// Makes any graph chordal, by adding edges of which none is wasted.

part of chordal

// The fill is the edges that were added, in rising order and with their lower nodes first. The
// structure is that of the graph with those edges in it.
pub data Completion { fill: List<(Int, Int)>, structure: Structure }

// A wrong length holds the order's number of entries, and then the graph's number of nodes.
pub type BadOrder = wrong_length(Int, Int) | unknown_node(Int) | repeated_node(Int)

BadOrder is Shown {
  fn text(self) -> Text {
    match self {
      :wrong_length(entry_count, node_count) => {
        entries = entry_count.with_noun("entry", "entries")
        "the order has {entries}, but the graph has {node_count.with_noun("node", "nodes")}"
      }

      :unknown_node(entry) => "the order has {entry}, which isn't a node of the graph"
      :repeated_node(node) => "the order has node {node} more than once"
    }
  }
}

// Completes a graph with little fill, though not always the least possible.
pub fn complete(graph: Graph) -> Completion {
  if recognize(graph) is :chordal(structure) { return Completion { fill: [], structure } }
  without_waste(graph, min_degree.eliminate_all(graph))
}

// Completes a graph with only edges that eliminating its nodes in this order would add. The order
// has each node once, and its first is eliminated first.
pub fn complete_in_order(graph: Graph, order: [Int]) -> Completion fails BadOrder {
  checked = check_order(graph.node_count(), order)
  if recognize(graph) is :chordal(structure) { return Completion { fill: [], structure } }
  without_waste(graph, min_degree.eliminate_within(graph, OrderFill(graph, checked)))
}

fn check_order(node_count: Size, entries: [Int]) -> Order fails BadOrder {
  claim if succeeds { result.nodes.size == node_count }

  if entries.size != node_count { fail :wrong_length(entries.size, node_count) }

  var order = Order(node_count)
  for at, entry in entries {
    if not 0 <= entry < node_count { fail :unknown_node(entry) }
    if order.ranks[entry] < at { fail :repeated_node(entry) }
    order.move(entry, at)
  }

  order
}

fn without_waste(graph: Graph, elimination: Elimination) -> Completion {
  proved require elimination.extends(graph), elimination.done == graph.node_count()

  completed = thinning.thinned(graph, elimination)
  fill = added_edges(graph, completed)
  :chordal(structure) = recognize(completed) else panic("thinning keeps a graph chordal")
  Completion { fill, structure }
}

fn added_edges(graph: Graph, completed: Graph) -> List<(Int, Int)> {
  var added = List<(Int, Int)>()
  for a in 0..completed.node_count() {
    for b in completed.neighbors(a) {
      if a < b and not graph.has_edge(a, b) { added.push((a, b)) }
    }
  }

  added
}
