// Why a finished elimination leaves a chordal graph, whose maximal cliques are among its rows. It's
// because the first node to go from a clique or a loop has all its neighbors there in its row.

part of thinning

spec fn has_same_edges(cover: Cover, elimination: Elimination) -> Bool {
  every a: Int, b: Int { elimination.joins(a, b) == (a != b and cover.links(a, b)) }
}

spec fn holds_row(cover: Cover, elimination: Elimination, node: Int) -> Bool {
  0 <= node < elimination.rows.size and any clique in cover.cliques {
    clique.has(node) and is_subset(elimination.rows[node], clique)
  }
}

spec fn covers_first_rows(cover: Cover, elimination: Elimination, count: Int) -> Bool {
  (every node in 0..elimination.rows.size {
    if elimination.order.rank(node) < count { holds_row(cover, elimination, node) }
  })
    and (every clique in cover.cliques {
      any node in clique { elimination.order.rank(node) < count }
    })
    and every a: Int, b: Int {
      if a != b and cover.links(a, b) { elimination.joins(a, b) }
    }
}

// The cover gains the clique, unless it holds it already.
spec fn takes_in(cover: Cover, before: Cover, clique: [Int]) -> Bool {
  cover.ids_at.size == before.ids_at.size
    and cover.cliques
      == if before.holds(clique) { before.cliques } else { before.cliques + [clique] }
}

proof fn taking_in(cover: Cover, before: Cover, clique: [Int]) {
  require takes_in(cover, before, clique)
  claim cover.holds(clique)
  claim every id, old_clique in before.cliques { cover.cliques[id] == old_clique }
  claim every a: Int, b: Int {
    cover.links(a, b) == (before.links(a, b) or (clique.has(a) and clique.has(b)))
  }

  claim if has_no_nesting(before)
      and every inner in before.cliques { inner.size == 0 or not is_subset(inner, clique) } {
    has_no_nesting(cover)
  }
}

proof fn covers_next_row(
  before: Cover,
  cover: Cover,
  elimination: Elimination,
  rank: Int,
  clique: [Int],
) {
  require 0 <= rank < elimination.done == elimination.rows.size

  spec node = elimination.order.nodes[rank]

  require every other: Int {
    clique.has(other) == (other == node or elimination.rows[node].has(other))
  }

  require has_no_nesting(before), covers_first_rows(before, elimination, rank)
  require takes_in(cover, before, clique)

  claim has_no_nesting(cover) and covers_first_rows(cover, elimination, rank + 1)

  prove elimination.has_gone(node)
  prove every inner in before.cliques { not is_subset(inner, clique) }
  taking_in(cover, before, clique)
  prove holds_row(cover, elimination, node)
}

proof fn rows_make_a_chordal_cover(cover: Cover, elimination: Elimination) {
  require cover.ids_at.size == elimination.done == elimination.rows.size
  require has_no_nesting(cover), covers_first_rows(cover, elimination, elimination.done)
  claim is_chordal_cover(cover) and has_same_edges(cover, elimination)

  prove every nodes: Nodes {
    if is_clique(cover, nodes.items) { cover.holds(nodes.items) }
  } by {
    a_row_holds(cover, elimination, nodes.items)
  }

  prove every nodes: Nodes { not is_hole(cover, nodes.items) } by {
    rows_leave_no_hole(cover, elimination, nodes.items)
  }
}

proof fn a_row_holds(cover: Cover, elimination: Elimination, nodes: [Int]) {
  require cover.ids_at.size == elimination.done == elimination.rows.size
  require covers_first_rows(cover, elimination, elimination.done), is_clique(cover, nodes)
  claim cover.holds(nodes)

  first = nodes[first_to_go(elimination, nodes)]
  prove every node in nodes { 0 <= node < elimination.rows.size } by {
    prove cover.links(node, node)
  }

  prove every node in nodes { node == first or elimination.rows[first].has(node) } by {
    prove cover.links(first, node) and (node == first or elimination.joins(first, node))
  }
}

proof fn rows_leave_no_hole(cover: Cover, elimination: Elimination, nodes: [Int]) {
  require elimination.done == elimination.rows.size, has_same_edges(cover, elimination)
  claim not is_hole(cover, nodes)

  if is_hole(cover, nodes) {
    at = first_to_go(elimination, nodes)
    before = nodes[if at == 0 { nodes.size - 1 } else { at - 1 }]
    after = nodes[if at == nodes.size - 1 { 0 } else { at + 1 }]
    prove elimination.joins(nodes[at], before) and elimination.joins(nodes[at], after)
    prove elimination.has_gone(nodes[at])

    // This is an edge across the loop.
    prove before != after and elimination.joins(before, after)
  }
}

spec fn first_to_go(elimination: Elimination, nodes: [Int]) -> Int {
  opaque

  require nodes.size > 0
  claim 0 <= result < nodes.size
  claim every node in nodes {
    elimination.order.rank(nodes[result]) <= elimination.order.rank(node)
  }

  last = nodes.size - 1
  if last == 0 { return 0 }
  best = first_to_go(elimination, nodes[..last])
  if elimination.order.rank(nodes[last]) < elimination.order.rank(nodes[best]) {
    last
  } else {
    best
  }
}
