// Undirected graphs, whose nodes are the numbers from 0 up to their count.

part definitions/graphs, graph_edits

import ./rising_lists {
  add_uniquely, find_sorted, has_same_nodes, is_rising, sort_uniquely, without_nodes,
}

pub type Graph { adjacent: List<List<Int>> }
  claim every row in @adjacent { is_rising(row) }
  claim every node, row in @adjacent {
    every other in row {
      0 <= other < @adjacent.size and other != node and @adjacent[other].has(node)
    }
  }

pub type BadEdge = unknown_node(Int, Int) | self_loop(Int)

BadEdge is Shown {
  fn text(self) -> Text {
    match self {
      :unknown_node(a, b) => "the edge ({a}, {b}) has an end that isn't a node of the graph"
      :self_loop(node) => "an edge joins node {node} to itself"
    }
  }
}

// An edge may be given in either direction, and more than once.
pub fn Graph.new(node_count: Size, edges: [(Int, Int)]) -> Graph fails BadEdge {
  claim succeeds == every (a, b) in edges { 0 <= a < node_count and 0 <= b < node_count and a != b }
  claim if fails :unknown_node(a, b) {
    edges.has((a, b)) and not (0 <= a < node_count and 0 <= b < node_count)
  }

  claim if fails :self_loop(node) { edges.has((node, node)) }
  claim if succeeds { result.node_count() == node_count }
  claim if succeeds {
    every a: Int, b: Int {
      result.joins(a, b) == (edges.has((a, b)) or edges.has((b, a)))
    }
  }

  claim never panics
  claim terminates

  var adjacent = List.filled(node_count, List<Int>())
  for done, (a, b) in edges {
    invariant every (x, y) in edges[..done] { adjacent[x].has(y) and adjacent[y].has(x) }
    invariant every x, row in adjacent {
      every y in row { edges[..done].has((x, y)) or edges[..done].has((y, x)) }
    }

    check_edge(node_count, a, b)
    adjacent[a].push(b)
    adjacent[b].push(a)
  }

  spec given = adjacent
  for node in 0..node_count {
    invariant every x in 0..node_count { has_same_nodes(adjacent[x], given[x]) }

    sort_uniquely(edit adjacent[node])
  }

  Graph { adjacent }
}

// Returns this graph with an edge added, unless it has that edge already.
pub fn Graph.with_edge(self, a: Int, b: Int) -> Graph fails BadEdge {
  claim succeeds == (@has_node(a) and @has_node(b) and a != b)
  claim if fails :unknown_node(x, y) { x == a and y == b and not (@has_node(a) and @has_node(b)) }
  claim if fails :self_loop(node) { node == a == b }
  claim if succeeds { result.adds_edge(self, a, b) }
  claim never panics
  claim terminates

  check_edge(@node_count(), a, b)
  var adjacent = copy @adjacent
  add_uniquely(edit adjacent[a], b)
  add_uniquely(edit adjacent[b], a)
  Graph { adjacent }
}

pub fn check_edge(node_count: Size, a: Int, b: Int) fails BadEdge {
  if not (0 <= a < node_count and 0 <= b < node_count) { fail :unknown_node(a, b) }

  // A node that's its own neighbor could have no color at all.
  if a == b { fail :self_loop(a) }
}

// The fill and the safe edges list each edge in this form.
pub fn lower_first(a: Int, b: Int) -> (Int, Int) { (min(a, b), max(a, b)) }

pub fn Graph.node_count(self) -> Size { @adjacent.size }

pub fn Graph.nodes(self) -> List<Int> {
  claim result.size == @node_count() and every at, node in result { node == at }
  claim never panics
  claim terminates

  List.filled_by(@node_count(), node => node)
}

// Returns a node's neighbors in rising order.
pub fn Graph.neighbors(self, node: Int) -> [Int] {
  require 0 <= node < @node_count()
  claim is_rising(result)
  claim every other: Int { result.has(other) == @joins(node, other) }
  claim never panics
  claim terminates

  @adjacent[node]
}

// A number that isn't a node has no edges.
pub fn Graph.has_edge(self, a: Int, b: Int) -> Bool {
  claim result == @joins(a, b)
  claim never panics
  claim terminates

  row = @adjacent.get(a) else return false
  find_sorted(row, b) is not none
}

// A graph keeps no trace of how its edges were given, so no answer can depend on that.
pub proof fn edges_decide_the_graph(this: Graph, that: Graph) {
  require this.node_count() == that.node_count()
  require every a: Int, b: Int { this.joins(a, b) == that.joins(a, b) }
  claim identical(this, that)

  prove every node in 0..this.node_count() {
    identical(this.adjacent[node], that.adjacent[node])
  } by {
    same_members_sorted(this.adjacent[node], that.adjacent[node], (a, b) => a < b)
  }
}
