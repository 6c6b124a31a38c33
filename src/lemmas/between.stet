// Why one of the nodes that peeling leaves can be joined to all of the others, and make no hole.

part of chordal

// The larger graph's new edges only join nodes that are left.
spec fn adds_among(larger: Graph, graph: Graph, is_left: [Bool]) -> Bool {
  larger.extends(graph) and every a in 0..is_left.size, b in 0..is_left.size {
    if larger.joins(a, b) and not graph.joins(a, b) { is_left[a] and is_left[b] }
  }
}

// However the nodes that are left get joined to each other, no hole has any other node.
spec fn has_every_new_hole(graph: Graph, is_left: [Bool]) -> Bool {
  every larger: Graph, nodes: List<Int> {
    if adds_among(larger, graph, is_left) and larger.is_hole(nodes) { are_left(is_left, nodes) }
  }
}

spec fn are_left(is_left: [Bool], nodes: [Int]) -> Bool {
  every node in 0..is_left.size { is_left[node] or not nodes.has(node) }
}

proof fn peeling_keeps_holes(graph: Graph, is_left: [Bool], peeled: Int, row: [Int]) {
  spec after = is_left.with_item_at(peeled, false)

  require 0 <= peeled < is_left.size == graph.node_count(), has_every_new_hole(graph, is_left)
  require every node in 0..is_left.size {
    row.has(node) == (is_left[node] and graph.joins(peeled, node))
  }

  require every a in row, b in row { a == b or graph.joins(a, b) }

  claim has_every_new_hole(graph, after)

  prove every larger: Graph, nodes: List<Int> {
    if adds_among(larger, graph, after) and larger.is_hole(nodes) { are_left(after, nodes) }
  } by {
    prove adds_among(larger, graph, is_left)
    if nodes.find(peeled) is some(at) {
      before = nodes[if at == 0 { nodes.size - 1 } else { at - 1 }]
      next = nodes[if at == nodes.size - 1 { 0 } else { at + 1 }]
      prove larger.joins_both(peeled, before, next)
        and before != next
        and not larger.joins(before, next)
      prove is_left[before] and is_left[next]

      // This is an edge across the hole.
      prove row.has(before) and row.has(next) and graph.joins(before, next)
    }
  }
}

// A new hole would pass through the hub, which is joined to all of it.
proof fn hub_leaves_no_hole(structure: Structure, is_left: [Bool], hub: Int, left: [Int]) {
  spec graph = structure.graph

  require 0 <= hub < is_left.size == graph.node_count(), is_left[hub]
  require every node in 0..is_left.size { left.has(node) == is_left[node] }
  require has_every_new_hole(graph, is_left)

  claim graph.can_join(hub, left)

  prove every larger: Graph, nodes: List<Int> {
    if larger.adds_hub(graph, hub, left) { not larger.is_hole(nodes) }
  } by {
    prove adds_among(larger, graph, is_left)
    is_no_hole(structure, nodes)
    if larger.is_hole(nodes) and nodes.find(hub) is some(at) {
      hole_has_only_nodes(larger, nodes)
      across = nodes[if at < 2 { at + 2 } else { at - 2 }]
      prove across != hub and not larger.joins(hub, across) and nodes.has(across)
    }
  }
}

// The rest only shows that the counts don't overflow, since each step moves them so little.

const max_size = 1 << 56
const max_change = 1 << 59

spec fn CornerCounts.is_within(self, node_count: Int, steps: Int) -> Bool {
  node_count == @degrees.size == @counts.size and every node in 0..node_count {
    -steps <= @degrees[node] <= max_size + steps
      and -max_change * steps <= @counts[node] <= max_change * steps
  }
}

spec fn CornerCounts.can_count(self, clique: [Int]) -> Bool {
  @is_within(@degrees.size, 2 * max_size)
    and is_rising(clique)
    and every node in clique { 0 <= node < @degrees.size }
}

spec fn CornerCounts.moves_from(self, before: CornerCounts, nodes: [Int]) -> Bool {
  @degrees.size == @counts.size == before.degrees.size == before.counts.size
    and every node in 0..@degrees.size {
      if nodes.has(node) {
        -1 <= @degrees[node] - before.degrees[node] <= 1
          and -max_change <= @counts[node] - before.counts[node] <= max_change
      } else {
        @degrees[node] == before.degrees[node] and @counts[node] == before.counts[node]
      }
    }
}
