// Why thinning can start from a chordal graph's maximal cliques, and end with the edges it lost.

part of thinning

proof fn cliques_make_a_chordal_cover(chordal: Graph, cover: Cover) {
  require chordal.is_chordal(), chordal.has_maximal_cliques(cover.cliques)
  require chordal.node_count() == cover.ids_at.size
  claim is_chordal_cover(cover) and is_graph_of(chordal, cover)

  prove every a: Int, b: Int { chordal.joins(a, b) == (a != b and cover.links(a, b)) } by {
    if chordal.joins(a, b) { prove chordal.is_clique([a, b]) }
  }

  prove every i in 0..cover.cliques.size, j in 0..cover.cliques.size {
    if is_subset(cover.cliques[i], cover.cliques[j]) { i == j }
  } by {
    maximal_cliques_do_not_nest(chordal, cover.cliques[i], cover.cliques[j])
  }

  prove every nodes: Nodes {
    if is_clique(cover, nodes.items) { cover.holds(nodes.items) }
  } by {
    a_maximal_clique_holds(chordal, cover, nodes.items)
  }

  prove every nodes: Nodes { not is_hole(cover, nodes.items) } by {
    graph_leaves_no_hole(chordal, cover, nodes.items)
  }
}

proof fn maximal_cliques_do_not_nest(graph: Graph, inner: [Int], outer: [Int]) {
  require graph.is_maximal_clique(inner), graph.is_clique(outer), is_subset(inner, outer)
  require is_rising(inner), is_rising(outer)
  claim inner == outer
}

proof fn a_maximal_clique_holds(chordal: Graph, cover: Cover, nodes: [Int]) {
  require chordal.has_maximal_cliques(cover.cliques), is_graph_of(chordal, cover)
  require is_clique(cover, nodes)
  claim cover.holds(nodes)

  // These are the same nodes, each once.
  members = range_list(0, chordal.node_count()).filter(node => nodes.has(node))
  prove every node in nodes { members.has(node) } by {
    prove range_list(0, chordal.node_count())[node] == node
  }

  prove is_rising(members) and members.has(nodes[0])
  prove chordal.is_clique(members)
  prove cover.holds(members)
}

proof fn graph_leaves_no_hole(chordal: Graph, cover: Cover, nodes: [Int]) {
  require chordal.is_chordal(), is_graph_of(chordal, cover)
  claim not is_hole(cover, nodes)

  if is_hole(cover, nodes) {
    pigeonhole_in_range(nodes, node => node, 0, chordal.node_count())
  }
}

// The two other corners of an edge's square are in different cliques, each with the edge.
proof fn needed_edges_are_not_wasted(graph: Graph, chordal: Graph, cover: Cover) {
  require is_chordal_cover(cover), is_graph_of(chordal, cover)
  claim every a: Int, b: Int {
    if wastes(graph, cover, a, b) { not chordal.needs_edge(a, b) }
  }

  prove every a: Int, b: Int, left: Int, right: Int {
    if wastes(graph, cover, a, b)
        and chordal.joins_both(left, a, b)
        and chordal.joins_both(right, a, b) {
      cover.links(left, right)
    }
  } by {
    is_held(cover, [a, b, left])
    is_held(cover, [a, b, right])
  }
}

spec fn is_lost(chordal: Graph, cover: Cover, a: Int, b: Int) -> Bool {
  a < b and chordal.joins(a, b) and not cover.links(a, b)
}

proof fn sheds_lost_edges(
  graph: Graph,
  chordal: Graph,
  first: Cover,
  cover: Cover,
  lost: [(Int, Int)],
) {
  require is_graph_of(chordal, first), lies_within(cover, first), chordal.extends(graph)
  require is_chordal_cover(cover), covers_graph(cover, graph)
  require every a: Int, b: Int { lost.has((a, b)) == is_lost(chordal, cover, a, b) }
  claim chordal.can_shed(graph, lost, has_no_waste(graph, cover))

  prove every thinner: Graph {
    if thinner.drops_edges(chordal, lost) {
      thinner.is_chordal()
        and thinner.extends(graph)
        and (thinner.completes(graph) or not has_no_waste(graph, cover))
    }
  } by {
    prove is_graph_of(thinner, cover)
    prove every nodes: List<Int> { not thinner.is_hole(nodes) } by { is_no_hole(cover, nodes) }
    if has_no_waste(graph, cover) { is_a_completion(graph, cover, thinner) }
  }
}
