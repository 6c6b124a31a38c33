// Finds the cliques that thinning starts from, and the nodes that it has to check first.

part of thinning

// Returns the maximal cliques, and the later end of each edge that's wasted so far.
fn cliques_and_suspects(graph: Graph, chordal: Graph, order: Order) -> (Cover, List<Int>) {
  proved require order.is_perfect(chordal), graph.node_count() == chordal.node_count()
  claim is_chordal_cover(result.0) and is_graph_of(chordal, result.0)
  claim every node in result.1 { graph.has_node(node) }
  claim every a: Int, b: Int {
    if wastes(graph, result.0, a, b) { result.1.has(a) or result.1.has(b) }
  }

  claim never panics
  claim terminates

  var cover = Cover(graph.node_count()), screen = Screen(graph.node_count())
  var seen = NodeSet(graph.node_count()), suspects = List<Int>()
  for rank, node in reverse order.nodes {
    // No clique so far lies within this one, since each has a node that comes later.
    invariant has_no_nesting(cover) and covers_nodes_from(cover, chordal, order, rank)
    invariant every a: Int, b: Int {
      if order.rank(a) >= rank and order.rank(a) > order.rank(b) and chordal.joins(a, b) {
        suspects.has(a) or is_needed(graph, cover, a, b)
      }
    }

    own = with_node(earlier_neighbors(chordal, order, node), node)
    spec before = cover
    home = cover.take_in(own) else (cover.cliques.size - 1)
    proof covers_next_node(before, cover, chordal, order, rank, own)
    prove every a: Int, b: Int { cover.shared(a, b) >= before.shared(a, b) }
    screen.record_home(order, cover, node, own, home)
    if not screen.is_clear(graph, cover, node, own, home, edit seen) { suspects.push(node) }
  }

  proof own_cliques_make_a_chordal_cover(cover, chordal, order)
  prove every a: Int, b: Int { cover.shared(a, b) == cover.shared(b, a) }
  (cover, suspects)
}
