// Why the maximal cliques of a graph with a perfect order are among its nodes' own. It's because
// any clique lies within its latest node's own.

part of thinning

spec fn is_in_own_clique(chordal: Graph, order: Order, node: Int, other: Int) -> Bool {
  other == node or (chordal.joins(node, other) and order.rank(other) < order.rank(node))
}

spec fn holds_own_clique(cover: Cover, chordal: Graph, order: Order, node: Int) -> Bool {
  any clique in cover.cliques {
    every other: Int {
      if is_in_own_clique(chordal, order, node, other) { clique.has(other) }
    }
  }
}

spec fn covers_nodes_from(cover: Cover, chordal: Graph, order: Order, from: Int) -> Bool {
  cover.ids_at.size == chordal.node_count()
    and (every node in 0..chordal.node_count() {
      if order.rank(node) >= from { holds_own_clique(cover, chordal, order, node) }
    })
    and (every clique in cover.cliques {
      any node in clique { order.rank(node) >= from }
    })
    and every a: Int, b: Int {
      if a != b and cover.links(a, b) { chordal.joins(a, b) }
    }
}

proof fn taking_in(cover: Cover, before: Cover, clique: [Int]) {
  require takes_in(cover, before, clique)
  claim cover.holds(clique)
  claim every id, old_clique in before.cliques { cover.cliques[id] == old_clique }
  claim every a: Int, b: Int {
    cover.links(a, b) == (before.links(a, b) or (clique.has(a) and clique.has(b)))
  }

  claim if has_no_nesting(before)
      and every inner in before.cliques { inner.size == 0 or not is_subset(inner, clique) } {
    has_no_nesting(cover)
  }
}

proof fn covers_next_node(
  before: Cover,
  cover: Cover,
  chordal: Graph,
  order: Order,
  rank: Int,
  clique: [Int],
) {
  require order.is_perfect(chordal), 0 <= rank < order.nodes.size

  spec node = order.nodes[rank]

  require every other: Int {
    clique.has(other) == is_in_own_clique(chordal, order, node, other)
  }

  require has_no_nesting(before), covers_nodes_from(before, chordal, order, rank + 1)
  require takes_in(cover, before, clique)

  claim has_no_nesting(cover) and covers_nodes_from(cover, chordal, order, rank)

  prove every inner in before.cliques { not is_subset(inner, clique) }
  taking_in(cover, before, clique)
  prove holds_own_clique(cover, chordal, order, node)
}

proof fn own_cliques_make_a_chordal_cover(cover: Cover, chordal: Graph, order: Order) {
  require order.is_perfect(chordal), has_no_nesting(cover)
  require covers_nodes_from(cover, chordal, order, 0)
  claim is_chordal_cover(cover) and is_graph_of(chordal, cover)

  prove every nodes: Nodes {
    if is_clique(cover, nodes.items) { cover.holds(nodes.items) }
  } by {
    an_own_clique_holds(cover, chordal, order, nodes.items)
  }

  prove every nodes: Nodes { not is_hole(cover, nodes.items) } by {
    order.leaves_no_hole(chordal, nodes.items)
  }
}

proof fn an_own_clique_holds(cover: Cover, chordal: Graph, order: Order, nodes: [Int]) {
  require order.nodes.size == chordal.node_count(), is_clique(cover, nodes)
  require covers_nodes_from(cover, chordal, order, 0)
  claim cover.holds(nodes)

  owner = nodes[latest_place(order, nodes)]
  prove every node in nodes { chordal.has_node(node) } by { prove cover.links(node, node) }
  prove every node in nodes { is_in_own_clique(chordal, order, owner, node) } by {
    prove cover.links(owner, node) and (node == owner or chordal.joins(owner, node))
  }

  prove holds_own_clique(cover, chordal, order, owner)
}
