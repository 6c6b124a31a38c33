// Why a walk down the forest misses no end.

part of chordal

// An end's parent is joined to each of the end's other earlier neighbors.
proof fn ends_reach_up(structure: Structure, top: Int, start: Int, above: Int, node: Int) {
  require structure.are_siblings(top, start), structure.is_end(top, node)
  require structure.lies_under(node, above), structure.lies_under(above, start)
  decreases structure.order.rank(node)
  claim structure.is_end(top, above)

  if node != above and structure.forest.parents[node] is some(parent) {
    prove is_subset(structure.forest.earlier[top], structure.forest.earlier[node])
    ends_reach_up(structure, top, start, above, parent)
  }
}

proof fn no_end_is_under(structure: Structure, top: Int, start: Int) {
  require structure.are_siblings(top, start), not structure.is_end(top, start)
  claim every node: Int {
    if structure.lies_under(node, start) { not structure.is_end(top, node) }
  } by {
    if structure.is_end(top, node) { ends_reach_up(structure, top, start, start, node) }
  }
}

// The child of `above` that a node lies under, or its root if `above` is none.
spec fn branch_to(structure: Structure, above: Int?, node: Int) -> Int {
  require structure.graph.has_node(node)
  require if above is some(top) { node != top and structure.lies_under(node, top) }
  decreases structure.order.rank(node)
  claim structure.graph.has_node(result) and structure.forest.parents[result] == above
  claim structure.lies_under(node, result)

  if structure.forest.parents[node] == above { return node }
  parent = structure.forest.parents[node] else return node
  branch_to(structure, above, parent)
}

proof fn next_level_covers(structure: Structure, top: Int, start: Int, level: [Int], next: [Int]) {
  require structure.are_siblings(top, start), structure.are_ends_just_below(top, level, next)
  require every above in level { structure.lies_under(above, start) }
  claim every above in level, node: Int {
    if structure.is_end(top, node) and structure.lies_under(node, above) and node != above {
      any child in next { structure.lies_under(node, child) }
    }
  } by {
    child = branch_to(structure, above, node)
    ends_reach_up(structure, top, start, child, node)

    // The child on the way down to an end is one too, so the walk takes it.
    prove next.has(child)
  }
}

proof fn siblings_are_apart(structure: Structure, a: Int, b: Int) {
  require structure.are_siblings(a, b), a != b
  claim every node: Int {
    not (structure.lies_under(node, a) and structure.lies_under(node, b))
  } by {
    if structure.lies_under(node, a) and structure.lies_under(node, b) {
      ancestors_form_a_line(structure.forest, structure.order, node, a, b)
    }
  }
}

// A parent's earlier neighbors are in a clique with all of its child's ways out.
proof fn ends_above(structure: Structure, top: Int, parent: Int) {
  require structure.graph.has_node(top), structure.forest.parents[top] == parent
  claim every node in structure.forest.earlier[parent] {
    if not structure.graph.joins(top, node) {
      structure.is_end(top, node) and not structure.lies_under(node, top)
    }
  }
}

proof fn end_is_above_or_beside(structure: Structure, top: Int, node: Int) {
  require structure.is_end(top, node)
  claim (structure.forest.parents[top] is some(parent)
      and structure.forest.earlier[parent].has(node)
      and not structure.graph.joins(top, node))
    or any sibling in 0..structure.graph.node_count() {
      structure.are_siblings(top, sibling) and structure.lies_under(node, sibling)
    }

  if structure.forest.parents[top] is some(parent) {
    if not structure.lies_under(node, parent) {
      leaves_by_a_way_out(structure, parent, parent, node)
      return
    }
  }

  sibling = branch_to(structure, structure.forest.parents[top], node)
  prove structure.are_siblings(top, sibling) and structure.lies_under(node, sibling)
}
