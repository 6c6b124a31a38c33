// Why the breadth-first search finds a way around a corner if there is one, and why that's a hole.
//
// A node's depth is how many steps it is from the corner's right end, or -1 if it hasn't been
// reached. No edge skips a depth, so a path that takes one node from each has no edge across it.

part of holes

spec fn Corner.allows(self, graph: Graph, node: Int) -> Bool {
  node == @left or node == @right or (node != @node and not graph.joins(@node, node))
}

spec fn first_depths(graph: Graph, corner: Corner) -> [Int] {
  range_list(0, graph.node_count()).map(node => if node == corner.right { 0 } else { -1 })
}

// A node is open until it's reached, and then its next step is to a node that's one less deep.
spec fn is_search_tree(
  graph: Graph,
  corner: Corner,
  is_open: [Bool],
  next: [Int],
  depths: [Int],
) -> Bool {
  size = graph.node_count()
  size == is_open.size == next.size == depths.size
    and 0 <= corner.right < size
    and depths[corner.right] == 0
    and next[corner.right] == corner.node
    and (every node in 0..size {
      is_open[node] == (corner.allows(graph, node) and depths[node] < 0)
    })
    and every node in 0..size {
      if depths[node] >= 0 and node != corner.right {
        corner.allows(graph, node)
          and graph.joins(node, next[node])
          and depths[node] - 1 == depths[next[node]] >= 0
      }
    }
}

// The queue has nodes of this depth and then nodes of the next, and none has been reached that's
// deeper.
spec fn is_frontier(queue: [Int], depths: [Int], depth: Int) -> Bool {
  depth >= 0
    and (every node in queue { 0 <= node < depths.size and depths[node] >= depth })
    and (every j in 0..queue.size, i in 0..j { depths[queue[i]] <= depths[queue[j]] })
    and every other in depths { other <= depth + 1 }
}

// From each node that's been reached and isn't waiting, every step that's allowed has been reached
// too, and is at most one deeper.
spec fn is_settled_except(graph: Graph, corner: Corner, depths: [Int], waiting: [Int]) -> Bool {
  every node in 0..depths.size, other in 0..depths.size {
    if depths[node] >= 0 and graph.joins(node, other) and corner.allows(graph, other) {
      waiting.has(node) or 0 <= depths[other] <= depths[node] + 1
    }
  }
}

// The corner's node, and then the steps from its left end that lead up to `at`.
spec fn is_way_back(corner: Corner, next: [Int], depths: [Int], nodes: [Int], at: Int) -> Bool {
  path = nodes + [at]
  last = nodes.size
  last >= 1
    and path[0] == corner.node
    and path[1] == corner.left
    and 0 <= corner.left < depths.size == next.size
    and (every i in 1..last { 0 <= path[i] < depths.size and path[i + 1] == next[path[i]] })
    and (every i in 1..last { depths[corner.left] + 1 - i == depths[path[i]] >= 0 })
    and if at == corner.node {
      path[last - 1] == corner.right
    } else {
      0 <= at < depths.size and depths[corner.left] + 1 - last == depths[at] >= 0
    }
}

proof fn no_bypass_is_missed(graph: Graph, corner: Corner, depths: [Int]) {
  require corner.is_in(graph), depths.size == graph.node_count(), depths[corner.right] == 0
  require is_settled_except(graph, corner, depths, [])
  claim every walk: List<Int> {
    if corner.is_bypassed_by(graph, walk) { depths[corner.left] >= 0 }
  }

  prove every walk: List<Int> {
    if corner.is_bypassed_by(graph, walk) { depths[corner.left] >= 0 }
  } by {
    bypass_is_reached(graph, corner, depths, walk, walk.size - 1)
  }
}

proof fn bypass_is_reached(graph: Graph, corner: Corner, depths: [Int], walk: [Int], steps: Int) {
  require corner.is_in(graph), corner.is_bypassed_by(graph, walk), 0 <= steps < walk.size
  require depths.size == graph.node_count(), depths[corner.right] == 0
  require is_settled_except(graph, corner, depths, [])
  decreases steps
  claim graph.has_node(walk[steps]) and depths[walk[steps]] >= 0

  if steps > 0 { bypass_is_reached(graph, corner, depths, walk, steps - 1) }
}

proof fn way_back_is_a_hole(
  graph: Graph,
  corner: Corner,
  is_open: [Bool],
  next: [Int],
  depths: [Int],
  nodes: [Int],
) {
  require corner.is_in(graph), is_search_tree(graph, corner, is_open, next, depths)
  require is_settled_except(graph, corner, depths, [])
  require is_way_back(corner, next, depths, nodes, corner.node)
  claim graph.is_hole(nodes)
}
