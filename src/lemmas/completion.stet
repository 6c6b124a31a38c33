// What follows when each fill edge is the only edge across some square.

part of chordal

proof fn keeps_every_promise(graph: Graph, completion: Completion) {
  spec completed = completion.structure.graph
  spec fill = completion.fill

  require completed.completes(graph), every j in 0..fill.size, i in 0..j { fill[i] < fill[j] }
  require every a: Int, b: Int {
    fill.has((a, b)) == (a < b and completed.joins(a, b) and not graph.joins(a, b))
  }

  claim completion.completes(graph)

  order_adds_the_fill(graph, completion.structure)
  needed_edges_are_missed(completed)
  prove every (a, b) in fill {
    a < b and not graph.joins(a, b) and completed.is_chordal_only_with(a, b)
  }

  prove every own: Structure {
    if identical(own.graph, graph) { fill.size == 0 }
  } by {
    has_no_fill_from(own, completion.structure, 0)
  }
}

proof fn needed_edges_are_missed(graph: Graph) {
  claim every a: Int, b: Int {
    if graph.joins(a, b) and graph.needs_edge(a, b) { graph.is_chordal_only_with(a, b) }
  }

  prove every a: Int, b: Int, left: Int, right: Int, smaller: Graph {
    if graph.adds_edge(smaller, a, b)
        and not smaller.joins(a, b)
        and left != right
        and not graph.joins(left, right)
        and graph.joins_both(left, a, b)
        and graph.joins_both(right, a, b) {
      not smaller.is_chordal()
    }
  } by {
    prove smaller.is_hole([a, left, b, right])
  }
}

// The structure's order adds nothing to its own graph. And it adds each fill edge, since one of the
// square's other corners goes before both of the edge's ends.
proof fn order_adds_the_fill(graph: Graph, structure: Structure) {
  require structure.graph.completes(graph)
  claim structure.order_fills(graph)

  order = structure.order.nodes.reversed()
  prove every a: Int, b: Int {
    graph.joins_in_order(order, a, b) == structure.graph.joins(a, b)
  } by {
    adds_only_fill(graph, structure, order, order.size, a, b)
    if structure.graph.joins(a, b) {
      has_an_earlier_corner(graph, structure, a, b)
      adds_due_edge(graph, structure, order, order.size, a, b)
    }
  }
}

spec fn is_backward(structure: Structure, order: [Int]) -> Bool {
  order.size == structure.graph.node_count()
    and (every at, node in order {
      structure.graph.has_node(node) and turn_of(structure, node) == at
    })
    and every node in 0..order.size { order[turn_of(structure, node)] == node }
}

// How many nodes are eliminated before this one.
spec fn turn_of(structure: Structure, node: Int) -> Int {
  structure.order.nodes.size - 1 - structure.order.rank(node)
}

// The graph has the edge, or one of the first `count` nodes is joined to both ends and goes first.
spec fn is_due(graph: Graph, structure: Structure, count: Int, a: Int, b: Int) -> Bool {
  graph.joins(a, b) or any node in 0..structure.graph.node_count() {
    structure.graph.joins_both(node, a, b)
      and turn_of(structure, node) < min(count, min(turn_of(structure, a), turn_of(structure, b)))
  }
}

proof fn adds_only_fill(
  graph: Graph,
  structure: Structure,
  order: [Int],
  count: Int,
  a: Int,
  b: Int,
) {
  require structure.graph.extends(graph), is_backward(structure, order), 0 <= count <= order.size
  decreases count
  claim if graph.joins_after(order, count, a, b) { structure.graph.joins(a, b) }

  if count > 0 {
    node = order[count - 1]
    adds_only_fill(graph, structure, order, count - 1, a, b)
    adds_only_fill(graph, structure, order, count - 1, node, a)
    adds_only_fill(graph, structure, order, count - 1, node, b)
  }
}

proof fn later_neighbors_are_joined(structure: Structure, node: Int, a: Int, b: Int) {
  require a != b, structure.graph.joins_both(node, a, b)
  claim if turn_of(structure, node) < min(turn_of(structure, a), turn_of(structure, b)) {
    structure.graph.joins(a, b)
  }
}

proof fn has_an_earlier_corner(graph: Graph, structure: Structure, a: Int, b: Int) {
  spec completed = structure.graph
  spec turn = min(turn_of(structure, a), turn_of(structure, b))

  require completed.completes(graph), completed.joins(a, b)

  claim is_due(graph, structure, turn, a, b)

  prove every left: Int, right: Int {
    if left != right
        and not completed.joins(left, right)
        and completed.joins_both(left, a, b)
        and completed.joins_both(right, a, b) {
      is_due(graph, structure, turn, a, b)
    }
  } by {
    later_neighbors_are_joined(structure, a, left, right)
    later_neighbors_are_joined(structure, b, left, right)
  }
}

proof fn adds_due_edge(
  graph: Graph,
  structure: Structure,
  order: [Int],
  count: Int,
  a: Int,
  b: Int,
) {
  require structure.graph.completes(graph), is_backward(structure, order), 0 <= count <= order.size
  require structure.graph.joins(a, b), is_due(graph, structure, count, a, b)
  decreases count
  claim graph.joins_after(order, count, a, b)

  if count > 0 and is_due(graph, structure, count - 1, a, b) {
    adds_due_edge(graph, structure, order, count - 1, a, b)
  } else if count > 0 {
    node = order[count - 1]
    prove structure.graph.joins_both(node, a, b)
      and count <= min(turn_of(structure, a), turn_of(structure, b))

    // The node's own edges to the two ends were there by its turn.
    has_an_earlier_corner(graph, structure, node, a)
    has_an_earlier_corner(graph, structure, node, b)  // This is the same for the other end.
    adds_due_edge(graph, structure, order, count - 1, node, a)
    adds_due_edge(graph, structure, order, count - 1, node, b)
  }
}
