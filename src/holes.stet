// Finds and checks holes, which are loops of at least four nodes with no edge across them.

import ./graphs { Graph }

// A node and two of its neighbors that aren't joined to each other.
pub data Corner { node: Int, left: Int, right: Int }

// Returns a shortest hole that passes through the corner, if any does. The search proposes one, and
// the check decides.
pub fn through(graph: Graph, corner: Corner) -> List<Int>? {
  claim if result is some(nodes) { graph.is_hole(nodes) }

  nodes = try shortest_loop(graph, corner)
  if not is_hole(graph, nodes) {
    panic("a shortest loop around a corner has no edge across it")
  }

  nodes
}

// Closes the corner by a shortest path that keeps away from its node's other neighbors.
fn shortest_loop(graph: Graph, corner: Corner) -> List<Int>? {
  var is_open = List.filled(graph.node_count(), true)
  is_open[corner.node] = false
  for neighbor in graph.neighbors(corner.node) { is_open[neighbor] = neighbor == corner.left }

  // The search starts from the right, so that each node's next step leads there.
  var next = List.filled(graph.node_count(), corner.node), queue = Deque<Int>()
  queue.push_back(corner.right)
  while queue.pop_front() is some(node) {
    decreases queue.size + is_open.count(open => open)

    for neighbor in graph.neighbors(node) {
      if not is_open[neighbor] { continue }
      is_open[neighbor] = false
      next[neighbor] = node
      queue.push_back(neighbor)
    }
  }

  if is_open[corner.left] { return none }

  var nodes: List<Int> = [corner.node], at = corner.left
  while at != corner.node {
    nodes.push(at)
    at = next[at]
  }

  nodes
}

// Takes time linear in the graph's size.
fn is_hole(graph: Graph, nodes: [Int]) -> Bool {
  require every node in nodes { 0 <= node < graph.node_count() }
  claim if result { graph.is_hole(nodes) }

  if nodes.size < 4 { return false }

  var places = List<Int?>.filled(graph.node_count(), none)
  for place, node in nodes {
    invariant every i in 0..place { places[nodes[i]] == i }

    if places[node] is not none { return false }
    places[node] = place
  }

  last = nodes.size - 1
  for place, node in nodes {
    invariant every i in 0..place, j in 0..nodes.size {
      if graph.joins(nodes[i], nodes[j]) {
        j == (if i == 0 { last } else { i - 1 }) or j == (if i == last { 0 } else { i + 1 })
      }
    }

    before = if place == 0 { last } else { place - 1 }
    after = if place == last { 0 } else { place + 1 }
    if not graph.has_edge(node, nodes[after]) { return false }
    for neighbor in graph.neighbors(node) {
      if places[neighbor] is some(other) and other != before and other != after { return false }
    }
  }

  true
}
