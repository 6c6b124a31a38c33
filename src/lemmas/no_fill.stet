// Why a graph that's chordal already has no completion but itself.
//
// Take the latest node, in the graph's own order, that has fill. Its own earlier neighbors are a
// clique, so by Dirac's lemma it has a fill edge whose square has an edge across it.

part of chordal

proof fn has_no_fill_from(own: Structure, filled: Structure, rank: Int) {
  require filled.graph.completes(own.graph), 0 <= rank <= own.graph.node_count()
  decreases own.graph.node_count() - rank
  claim every a: Int, b: Int {
    if own.order.rank(a) >= rank and filled.graph.joins(a, b) { own.graph.joins(a, b) }
  }

  if rank < own.graph.node_count() {
    has_no_fill_from(own, filled, rank + 1)
    node = own.order.nodes[rank]
    prove every other: Int {
      if filled.graph.joins(node, other) { own.graph.joins(node, other) }
    } by {
      latest_has_no_fill(own, filled, node, other)
    }
  }
}

proof fn latest_has_no_fill(own: Structure, filled: Structure, node: Int, other: Int) {
  require filled.graph.completes(own.graph), filled.graph.joins(node, other)
  require every a: Int, b: Int {
    if own.order.rank(a) > own.order.rank(node) and filled.graph.joins(a, b) {
      own.graph.joins(a, b)
    }
  }

  claim own.graph.joins(node, other)

  if not own.graph.joins(node, other) {
    nodes = filled.graph.neighbors(node).filter(each => own.order.rank(each) < own.order.rank(node))
    prove every each: Int {
      nodes.has(each)
        == (filled.graph.joins(node, each) and own.order.rank(each) < own.order.rank(node))
    }

    prove nodes.has(other)
    end = simplicial_outside(
      filled,
      nodes,
      own.forest.earlier[node],
      filled.graph.node_count(),
      other,
    )
    prove filled.graph.joins(node, end) and not own.graph.joins(node, end)
    prove every corner: Int {
      if filled.graph.joins_both(corner, node, end) { nodes.has(corner) }
    } by {
      if own.order.rank(corner) > own.order.rank(node) {
        later_neighbors_are_joined(own, corner, node, end)
      }
    }

    prove every left: Int, right: Int {
      if left != right
          and filled.graph.joins_both(left, node, end)
          and filled.graph.joins_both(right, node, end) {
        filled.graph.joins(left, right)
      }
    } by {
      prove nodes.has(left) and nodes.has(right)
      prove filled.graph.joins_both(end, left, right)
    }
  }
}

// Dirac's lemma, for those of the nodes that rank below `limit`. If one of them is outside a
// clique, then so is one whose neighbors among them are all joined to each other.
spec fn simplicial_outside(
  structure: Structure,
  nodes: [Int],
  clique: [Int],
  limit: Int,
  outsider: Int,
) -> Int {
  opaque
  spec graph = structure.graph
  spec order = structure.order

  require every a in clique, b in clique { a == b or graph.joins(a, b) }
  require nodes.has(outsider), not clique.has(outsider)
  require 0 <= order.rank(outsider) < limit <= graph.node_count()
  decreases limit

  claim nodes.has(result) and not clique.has(result) and 0 <= order.rank(result) < limit
  claim every a in nodes, b in nodes {
    if a != b and max(order.rank(a), order.rank(b)) < limit and graph.joins_both(result, a, b) {
      graph.joins(a, b)
    }
  }

  last = structure.order.nodes[limit - 1]
  if not nodes.has(last) {
    return simplicial_outside(structure, nodes, clique, limit - 1, outsider)
  }

  if not clique.has(last) { return last }

  earlier = structure.forest.earlier[last]
  at = nodes.find_where(
    node => 0 <= structure.order.rank(node) < limit - 1 and not earlier.has(node)
  ) else return outsider
  simplicial_outside(structure, nodes, earlier, limit - 1, nodes[at])
}
