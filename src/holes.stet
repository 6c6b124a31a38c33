// Finds and checks holes, which are loops of at least four nodes with no edge across them.

part lemmas/holes

import ./graphs { Graph }

// A node and two of its neighbors that aren't joined to each other.
pub data Corner { node: Int, left: Int, right: Int }

pub spec fn Corner.is_in(self, graph: Graph) -> Bool {
  graph.joins_both(@node, @left, @right) and @left != @right and not graph.joins(@left, @right)
}

// A walk between the corner's ends, on which no other node is the corner's own or a neighbor of it.
pub spec fn Corner.is_bypassed_by(self, graph: Graph, walk: [Int]) -> Bool {
  walk.size >= 2
    and walk[0] == @right
    and walk[walk.size - 1] == @left
    and (every i in 1..walk.size { graph.joins(walk[i - 1], walk[i]) })
    and every i in 1..walk.size - 1 { walk[i] != @node and not graph.joins(@node, walk[i]) }
}

// Returns a shortest hole that passes through the corner, if any does. The search proposes one, and
// the check, which is proved to pass it, looks at it again.
pub fn through(graph: Graph, corner: Corner) -> List<Int>? {
  proved require corner.is_in(graph)
  claim if result is some(nodes) { graph.is_hole(nodes) }
  claim every walk: List<Int> {
    if corner.is_bypassed_by(graph, walk) { result is not none }
  }

  claim never panics
  claim terminates

  nodes = try shortest_loop(graph, corner)
  if not is_hole(graph, nodes) {
    panic("a shortest loop around a corner has no edge across it")
  }

  nodes
}

// Closes the corner by a shortest path that keeps away from its node's other neighbors.
fn shortest_loop(graph: Graph, corner: Corner) -> List<Int>? {
  proved require corner.is_in(graph)
  claim if result is some(nodes) {
    graph.is_hole(nodes) and every node in nodes { graph.has_node(node) }
  }

  claim every walk: List<Int> {
    if corner.is_bypassed_by(graph, walk) { result is not none }
  }

  claim never panics
  claim terminates

  // The search starts from the right, so that each node's next step leads there.
  var is_open = open_nodes(graph, corner)
  var next = List.filled(graph.node_count(), corner.node), queue = Deque<Int>()
  spec var depths = first_depths(graph, corner)
  queue.push_back(corner.right)
  while queue.pop_front() is some(node) {
    invariant is_search_tree(graph, corner, is_open, next, depths)
    invariant queue.size == 0 or is_frontier(queue.items(), depths, depths[queue.items()[0]])
    invariant is_settled_except(graph, corner, depths, queue.items())
    decreases queue.size + is_open.count(open => open)

    spec depth = depths[node]
    spec work_left = queue.size + is_open.count(open => open)
    for done, neighbor in graph.neighbors(node) {
      invariant is_search_tree(graph, corner, is_open, next, depths)
      invariant depths[node] == depth and is_frontier(queue.items(), depths, depth)
      invariant is_settled_except(graph, corner, depths, [node] + queue.items())
      invariant every other in graph.neighbors(node)[..done] { not is_open[other] }
      invariant queue.size + is_open.count(open => open) == work_left

      if not is_open[neighbor] { continue }
      is_open[neighbor] = false
      next[neighbor] = node
      spec depths = depths.with_item_at(neighbor, depth + 1)
      queue.push_back(neighbor)
    }
  }

  proof no_bypass_is_missed(graph, corner, depths)
  if is_open[corner.left] { return none }

  var nodes: List<Int> = [corner.node], at = corner.left
  while at != corner.node {
    invariant is_way_back(corner, next, depths, nodes, at)
    decreases depths[corner.left] + 2 - nodes.size

    nodes.push(at)
    at = next[at]
  }

  proof way_back_is_a_hole(graph, corner, is_open, next, depths, nodes)
  nodes
}

// Marks the nodes that a way from the corner's right end may step to.
fn open_nodes(graph: Graph, corner: Corner) -> List<Bool> {
  proved require corner.is_in(graph)
  claim result.size == graph.node_count()
  claim every node, open in result {
    open == (corner.allows(graph, node) and node != corner.right)
  }

  var is_open = List.filled(graph.node_count(), true)
  is_open[corner.node] = false
  for neighbor in graph.neighbors(corner.node) { is_open[neighbor] = neighbor == corner.left }
  is_open
}

// Takes time linear in the graph's size.
fn is_hole(graph: Graph, nodes: [Int]) -> Bool {
  require every node in nodes { 0 <= node < graph.node_count() }
  claim result == graph.is_hole(nodes)
  claim never panics

  if nodes.size < 4 { return false }

  var places = List<Int?>.filled(graph.node_count(), none)
  for place, node in nodes {
    invariant every i in 0..place { places[nodes[i]] == i }
    invariant every other, found in places {
      if found is some(i) { 0 <= i < place and nodes[i] == other }
    }

    if places[node] is not none { return false }
    places[node] = place
  }

  last = nodes.size - 1
  for place, node in nodes {
    invariant every i in 0..place, j in 0..nodes.size {
      if graph.joins(nodes[i], nodes[j]) {
        j == (if i == 0 { last } else { i - 1 }) or j == (if i == last { 0 } else { i + 1 })
      }
    }

    before = if place == 0 { last } else { place - 1 }
    after = if place == last { 0 } else { place + 1 }
    if not graph.has_edge(node, nodes[after]) { return false }
    for neighbor in graph.neighbors(node) {
      if places[neighbor] is some(other) and other != before and other != after { return false }
    }
  }

  true
}
