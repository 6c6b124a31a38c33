// Why an edge that has a shield is safe.

part of chordal

proof fn any_shield_will_do(structure: Structure, a: Int, b: Int) {
  require structure.has_shield(a, b)
  claim not structure.graph.joins(a, b)
  claim every larger: Graph {
    if larger.adds_edge(structure.graph, a, b) { larger.is_chordal() }
  }

  tops = range_list(0, structure.graph.node_count())
  if tops.find_where(top => structure.is_shield(top, a, b) or structure.is_shield(top, b, a))
      is some(top) {
    shielded_is_safe(structure, top, a, b)
    shielded_is_safe(structure, top, b, a)
  }
}

proof fn shielded_is_safe(structure: Structure, top: Int, inside: Int, outside: Int) {
  spec is_shielded = structure.is_shield(top, inside, outside)
  claim if is_shielded { not structure.graph.joins(inside, outside) }
  claim every larger: Graph {
    if is_shielded and larger.adds_edge(structure.graph, inside, outside) { larger.is_chordal() }
  }

  if is_shielded {
    if structure.graph.joins(inside, outside) {
      leaves_by_a_way_out(structure, top, inside, outside)
    }

    prove every larger: Graph, nodes: List<Int> {
      if larger.adds_edge(structure.graph, inside, outside) { not larger.is_hole(nodes) }
    } by {
      makes_no_hole(structure, top, inside, outside, larger, nodes)
    }
  }
}

// An edge that leaves a subtree ends at one of its top node's earlier neighbors. The later end can
// be replaced by its parent, until the inner end is the top.
proof fn leaves_by_a_way_out(structure: Structure, top: Int, inside: Int, outside: Int) {
  require structure.graph.has_node(top), structure.graph.joins(inside, outside)
  require structure.lies_under(inside, top), not structure.lies_under(outside, top)
  decreases structure.order.rank(inside) + structure.order.rank(outside)
  claim structure.forest.earlier[top].has(outside)

  if structure.order.rank(inside) < structure.order.rank(outside) {
    prove structure.forest.earlier[outside].has(inside)
    if structure.forest.parents[outside] is some(parent) {
      leaves_by_a_way_out(structure, top, inside, parent)
    }
  } else {
    if inside != top and structure.forest.parents[inside] is some(parent) {
      leaves_by_a_way_out(structure, top, parent, outside)
    }
  }
}

// A new hole would have to cross the new edge, and then get back without a common neighbor.
proof fn makes_no_hole(
  structure: Structure,
  top: Int,
  inside: Int,
  outside: Int,
  larger: Graph,
  nodes: [Int],
) {
  require structure.is_shield(top, inside, outside)
  require larger.adds_edge(structure.graph, inside, outside)
  claim not larger.is_hole(nodes)

  if larger.is_hole(nodes) {
    is_no_hole(structure, nodes)
    prove every node in nodes { structure.graph.has_node(node) } by {
      hole_has_only_nodes(larger, nodes)
    }

    prove nodes.has(inside) and nodes.has(outside)
    if nodes.find(inside) is some(i) and nodes.find(outside) is some(j) {
      prove every k in 0..nodes.size { not structure.forest.earlier[top].has(nodes[k]) } by {
        hole_has_no_triangle(larger, nodes, i, j, k)
      }

      (low, high) = (min(i, j), max(i, j))
      last = nodes.size - 1
      if high == low + 1 {
        stays_on_one_side(structure, top, nodes, 0, low)
        stays_on_one_side(structure, top, nodes, high, last)
        stays_on_one_side(structure, top, [nodes[last], nodes[0]], 0, 1)
      } else {
        stays_on_one_side(structure, top, nodes, 0, last)
      }
    }
  }
}

proof fn hole_has_only_nodes(graph: Graph, nodes: [Int]) {
  require graph.is_hole(nodes)
  claim every node in nodes { graph.has_node(node) }
}

proof fn hole_has_no_triangle(graph: Graph, nodes: [Int], i: Int, j: Int, k: Int) {
  require graph.is_hole(nodes), 0 <= i < nodes.size, 0 <= j < nodes.size, 0 <= k < nodes.size
  claim not (graph.joins(nodes[i], nodes[j])
    and graph.joins(nodes[k], nodes[i])
    and graph.joins(nodes[k], nodes[j]))
}

// A path that takes no way out of a subtree is either all inside it or all outside.
proof fn stays_on_one_side(structure: Structure, top: Int, nodes: [Int], from: Int, to: Int) {
  require structure.graph.has_node(top), 0 <= from <= to < nodes.size
  require every node in nodes { not structure.forest.earlier[top].has(node) }
  require every i in from..to { structure.graph.joins(nodes[i], nodes[i + 1]) }
  decreases to - from
  claim structure.lies_under(nodes[from], top) == structure.lies_under(nodes[to], top)

  if from < to {
    stays_on_one_side(structure, top, nodes, from + 1, to)
    (this, next) = (nodes[from], nodes[from + 1])
    if structure.lies_under(this, top) and not structure.lies_under(next, top) {
      leaves_by_a_way_out(structure, top, this, next)
    }

    // Entering is leaving, taken backward.
    if structure.lies_under(next, top) and not structure.lies_under(this, top) {
      leaves_by_a_way_out(structure, top, next, this)
    }
  }
}
