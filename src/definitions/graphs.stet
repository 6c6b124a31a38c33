// The terms of graph theory in which the package makes its promises. This folder has the terms that
// a user has to trust, and none that only inner steps use. They're never compiled.

part of graphs

pub spec fn Graph.has_node(self, node: Int) -> Bool { 0 <= node < @adjacent.size }

pub spec fn Graph.joins(self, a: Int, b: Int) -> Bool {
  claim if result { @has_node(a) and @has_node(b) and a != b }

  @has_node(a) and @adjacent[a].has(b)
}

pub spec fn Graph.has_distinct_nodes(self, nodes: [Int]) -> Bool {
  (every node in nodes { @has_node(node) })
    and every j in 0..nodes.size, i in 0..j { nodes[i] != nodes[j] }
}

// A hole is a loop of at least four different nodes with no edge across it, so two of its nodes are
// joined just when they're next to each other.
pub spec fn Graph.is_hole(self, nodes: [Int]) -> Bool {
  nodes.size >= 4 and every j in 0..nodes.size {
    every i in 0..j {
      nodes[i] != nodes[j]
        and @joins(nodes[i], nodes[j]) == (j == i + 1 or (i == 0 and j == nodes.size - 1))
    }
  }
}

pub spec fn Graph.is_chordal(self) -> Bool {
  every nodes: List<Int> { not @is_hole(nodes) }
}

// Different nodes, of which every two are joined.
pub spec fn Graph.is_clique(self, nodes: [Int]) -> Bool {
  (every node in nodes { @has_node(node) })
    and every i in 0..nodes.size, j in 0..nodes.size { i == j or @joins(nodes[i], nodes[j]) }
}

pub spec fn Graph.is_maximal_clique(self, nodes: [Int]) -> Bool {
  @is_clique(nodes) and every other in 0..@node_count() { not @joins_all(other, nodes) }
}

pub spec fn Graph.joins_all(self, node: Int, others: [Int]) -> Bool {
  every other in others { @joins(node, other) }
}

pub spec fn Graph.joins_both(self, node: Int, a: Int, b: Int) -> Bool {
  @joins(node, a) and @joins(node, b)
}

// Each node has one of the colors in `0..color_count`, and no edge joins two of the same color.
pub spec fn Graph.is_coloring(self, colors: [Int], color_count: Int) -> Bool {
  color_count >= 0
    and colors.size == @node_count()
    and (every color in colors { 0 <= color < color_count })
    and every a in 0..colors.size, b in 0..colors.size {
      if @joins(a, b) { colors[a] != colors[b] }
    }
}

// Different nodes, of which no two are joined.
pub spec fn Graph.is_independent(self, nodes: [Int]) -> Bool {
  (every node in nodes { @has_node(node) }) and every j in 0..nodes.size, i in 0..j {
    nodes[i] != nodes[j] and not @joins(nodes[i], nodes[j])
  }
}

// This graph is the smaller one with an edge between `a` and `b`, and is otherwise the same.
pub spec fn Graph.adds_edge(self, smaller: Graph, a: Int, b: Int) -> Bool {
  @node_count() == smaller.node_count() and @joins(a, b) and every x: Int, y: Int {
    @joins(x, y) == (smaller.joins(x, y) or (x == a and y == b) or (x == b and y == a))
  }
}

// Whether two nodes are joined once the first `count` nodes of the order have been eliminated, or
// were when the first of the two went.
pub spec fn Graph.joins_after(self, order: [Int], count: Int, a: Int, b: Int) -> Bool {
  decreases count

  if not 0 < count <= order.size { return @joins(a, b) }
  node = order[count - 1]
  remaining = order[count..]
  @joins_after(order, count - 1, a, b)
    or (a != b
      and remaining.has(a)
      and remaining.has(b)
      and @joins_after(order, count - 1, node, a)
      and @joins_after(order, count - 1, node, b))
}

// Whether the graph has this edge, or eliminating its nodes in this order adds it.
pub spec fn Graph.joins_in_order(self, order: [Int], a: Int, b: Int) -> Bool {
  @joins_after(order, order.size, a, b)
}

// Two nodes that aren't joined to each other are both joined to `a` and `b`. So without an edge
// between `a` and `b`, the four would be a hole.
pub spec fn Graph.needs_edge(self, a: Int, b: Int) -> Bool {
  any left in 0..@node_count(), right in 0..@node_count() {
    left != right
      and not @joins(left, right)
      and @joins_both(left, a, b)
      and @joins_both(right, a, b)
  }
}

pub spec fn Graph.extends(self, smaller: Graph) -> Bool {
  @node_count() == smaller.node_count()
    and every a: Int, b: Int { @joins(a, b) or not smaller.joins(a, b) }
}

// This graph is chordal and has all of the smaller one, and it needs each of its other edges.
pub spec fn Graph.completes(self, smaller: Graph) -> Bool {
  @is_chordal() and @extends(smaller) and every a: Int, b: Int {
    if @joins(a, b) and not smaller.joins(a, b) { @needs_edge(a, b) }
  }
}

// This graph is the smaller one with these edges, and is otherwise the same.
pub spec fn Graph.adds_edges(self, smaller: Graph, edges: [(Int, Int)]) -> Bool {
  @node_count() == smaller.node_count() and every a: Int, b: Int {
    @joins(a, b) == (smaller.joins(a, b) or edges.has((a, b)) or edges.has((b, a)))
  }
}

// Without just this edge, the graph isn't chordal.
pub spec fn Graph.is_chordal_only_with(self, a: Int, b: Int) -> Bool {
  every smaller: Graph {
    if @adds_edge(smaller, a, b) and not smaller.joins(a, b) { not smaller.is_chordal() }
  }
}
