// Adds or takes out many edges at once, for the steps inside a completion.

part of graphs

// Returns the graph with the hub joined to each of these nodes, apart from itself.
pub fn with_hub(graph: Graph, hub: Int, nodes: [Int]) -> Graph {
  proved require graph.has_node(hub), every node in nodes { graph.has_node(node) }
  claim result.adds_hub(graph, hub, nodes)
  claim never panics

  var adjacent = copy graph.adjacent
  for done, node in nodes {
    invariant every x, row in adjacent { x == hub or is_rising(row) }
    invariant every x in 0..adjacent.size {
      every y: Int {
        adjacent[x].has(y) == (graph.joins(x, y) or is_spoke(hub, nodes[..done], x, y))
      }
    }

    if node == hub { continue }
    add_uniquely(edit adjacent[node], hub)
    adjacent[hub].push(node)
  }

  sort_uniquely(edit adjacent[hub])
  Graph { adjacent }
}

pub fn without_edges(graph: Graph, edges: [(Int, Int)]) -> Graph {
  proved require every (a, b) in edges { graph.joins(a, b) }
  claim result.drops_edges(graph, edges)
  claim never panics

  unwanted = Graph(graph.node_count(), edges) catch _ { panic("each edge joins two nodes") }
  adjacent = List.filled_by(graph.node_count(), node => {
    without_nodes(graph.adjacent[node], unwanted.adjacent[node])
  })

  Graph { adjacent }
}

// This graph is the larger one without these edges, and is otherwise the same.
pub spec fn Graph.drops_edges(self, larger: Graph, edges: [(Int, Int)]) -> Bool {
  @node_count() == larger.node_count() and every a: Int, b: Int {
    @joins(a, b) == (larger.joins(a, b) and not edges.has((a, b)) and not edges.has((b, a)))
  }
}

// This graph has these edges, and without them it's a completion of the smaller one.
pub spec fn Graph.can_shed(self, smaller: Graph, edges: [(Int, Int)]) -> Bool {
  (every (a, b) in edges { @joins(a, b) }) and every thinner: Graph {
    if thinner.drops_edges(self, edges) { thinner.completes(smaller) }
  }
}

// This graph is the smaller one with the hub joined to these nodes, and is otherwise the same.
pub spec fn Graph.adds_hub(self, smaller: Graph, hub: Int, nodes: [Int]) -> Bool {
  @node_count() == smaller.node_count() and every a: Int, b: Int {
    @joins(a, b) == (smaller.joins(a, b) or is_spoke(hub, nodes, a, b))
  }
}

pub spec fn is_spoke(hub: Int, nodes: [Int], a: Int, b: Int) -> Bool {
  a != b and ((a == hub and nodes.has(b)) or (b == hub and nodes.has(a)))
}

// With the hub joined to these nodes, this graph is chordal.
pub spec fn Graph.can_join(self, hub: Int, nodes: [Int]) -> Bool {
  every larger: Graph {
    if larger.adds_hub(self, hub, nodes) { larger.is_chordal() }
  }
}
