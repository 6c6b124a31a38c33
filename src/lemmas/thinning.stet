// What holds while a graph is thinned, and why it then has no waste.

part of thinning

spec fn Thinning.is_sound(self, graph: Graph) -> Bool {
  graph.node_count() == @cover.ids_at.size == @tally.counts.size == @suspects.is_waiting.size
    and @tally.matches(@cover)
    and is_chordal_cover(@cover)
    and covers_graph(@cover, graph)
    and (every a: Int, b: Int {
      if @lost.has((a, b)) { a != b and not @cover.links(a, b) }
    })
    and every a: Int, b: Int {
      if wastes(graph, @cover, a, b) { @suspects.has(a) or @suspects.has(b) }
    }
}

// It has this edge, or has lost it.
spec fn Thinning.once_had(self, a: Int, b: Int) -> Bool {
  a != b and (@cover.links(a, b) or @lost.has((a, b)) or @lost.has((b, a)))
}

spec fn Thinning.comes_from(self, chordal: Graph) -> Bool {
  every a: Int, b: Int { @once_had(a, b) == chordal.joins(a, b) }
}

// It's thinner than it was, and hasn't lost track of any edge.
spec fn Thinning.follows(self, before: Thinning) -> Bool {
  thins(@cover, before.cover) and every a: Int, b: Int { @once_had(a, b) == before.once_had(a, b) }
}

spec fn Thinning.is_checking(self, graph: Graph, node: Int) -> Bool {
  @is_sound(graph) and @suspects.has(node) and @tally.describes(@cover, node)
}

// The cliques are the maximal cliques of a chordal graph.
spec fn is_chordal_cover(cover: Cover) -> Bool {
  opaque

  has_no_nesting(cover) and has_every_clique(cover) and has_no_hole(cover)
}

spec fn has_no_nesting(cover: Cover) -> Bool {
  every i, inner in cover.cliques {
    every j, outer in cover.cliques { i == j or inner.size == 0 or not is_subset(inner, outer) }
  }
}

// Claims range over this, since it has no limit on its size, and a List has.
spec data Nodes { items: List<Int> }

spec fn is_clique(cover: Cover, nodes: [Int]) -> Bool {
  nodes.size > 0 and every a in nodes, b in nodes { cover.links(a, b) }
}

spec fn has_every_clique(cover: Cover) -> Bool {
  opaque

  every nodes: Nodes {
    if is_clique(cover, nodes.items) { cover.holds(nodes.items) }
  }
}

// This is `Graph.is_hole`, for the graph that the cliques make.
spec fn is_hole(cover: Cover, nodes: [Int]) -> Bool {
  nodes.size >= 4 and every j in 0..nodes.size {
    every i in 0..j {
      nodes[i] != nodes[j]
        and cover.links(nodes[i], nodes[j]) == (j == i + 1 or (i == 0 and j == nodes.size - 1))
    }
  }
}

spec fn has_no_hole(cover: Cover) -> Bool {
  opaque

  every nodes: Nodes { not is_hole(cover, nodes.items) }
}

proof fn is_held(cover: Cover, nodes: [Int]) {
  require has_every_clique(cover), is_clique(cover, nodes)
  claim cover.holds(nodes)
}

proof fn is_no_hole(cover: Cover, nodes: [Int]) {
  require has_no_hole(cover)
  claim not is_hole(cover, nodes)
}

spec fn covers_graph(cover: Cover, graph: Graph) -> Bool {
  graph.node_count() == cover.ids_at.size and every a: Int, b: Int {
    if graph.joins(a, b) { cover.links(a, b) }
  }
}

spec fn is_graph_of(graph: Graph, cover: Cover) -> Bool {
  graph.node_count() == cover.ids_at.size
    and every a: Int, b: Int { graph.joins(a, b) == (a != b and cover.links(a, b)) }
}

spec fn wastes(graph: Graph, cover: Cover, a: Int, b: Int) -> Bool {
  a != b and cover.shared(a, b) == 1 and not graph.joins(a, b)
}

spec fn is_shared_away_from(cover: Cover, nodes: [Int], suspects: [Int]) -> Bool {
  every a in nodes, b in nodes { suspects.has(a) or suspects.has(b) or cover.shared(a, b) > 1 }
}

spec fn has_no_waste(graph: Graph, cover: Cover) -> Bool {
  every a: Int, b: Int { not wastes(graph, cover, a, b) }
}

spec fn is_at(cover: Cover, node: Int, id: Int) -> Bool {
  0 <= id < cover.cliques.size and (cover.cliques[id].size == 0 or cover.cliques[id].has(node))
}

spec fn has_waste(graph: Graph, cover: Cover, node: Int, id: Int) -> Bool {
  0 <= id < cover.cliques.size
    and any other in cover.cliques[id] { wastes(graph, cover, node, other) }
}

// Each of the old cliques is as it was or has been dropped.
spec fn thins(cover: Cover, before: Cover) -> Bool {
  cover.cliques.size >= before.cliques.size and every id, clique in before.cliques {
    cover.cliques[id].size == 0 or cover.cliques[id] == clique
  }
}

spec fn makes_progress(graph: Graph, cover: Cover, before: Cover, node: Int, id: Int) -> Bool {
  weight(cover) < weight(before)
    or (identical(cover, before) and not has_waste(graph, before, node, id))
}

// A clique outweighs any two smaller ones, so splits can't go on forever.
spec fn weight(cover: Cover) -> Int {
  opaque

  claim result >= 0

  cover.cliques.sum(clique => weight_of(clique.size))
}

spec fn weight_of(size: Int) -> Int {
  claim result >= 0

  if size <= 0 { 0 } else { 2 * weight_of(size - 1) + 1 }
}

proof fn outweighs_two(small: Int, large: Int) {
  require 0 <= small < large
  decreases large
  claim 2 * weight_of(small) < weight_of(large)

  if small < large - 1 { outweighs_two(small, large - 1) }
}

proof fn sheds_lost_edges(graph: Graph, chordal: Graph, state: Thinning) {
  require state.is_sound(graph), state.comes_from(chordal), has_no_waste(graph, state.cover)
  require chordal.node_count() == graph.node_count()
  claim chordal.can_shed(graph, state.lost)

  prove every thinner: Graph {
    if thinner.drops_edges(chordal, state.lost) { thinner.completes(graph) }
  } by {
    is_a_completion(graph, state.cover, thinner)
  }
}

proof fn is_a_completion(graph: Graph, cover: Cover, completed: Graph) {
  require is_chordal_cover(cover), covers_graph(cover, graph), is_graph_of(completed, cover)
  require has_no_waste(graph, cover)
  claim completed.completes(graph)

  prove every nodes: List<Int> { not completed.is_hole(nodes) } by { is_no_hole(cover, nodes) }
  prove every a: Int, b: Int {
    if completed.joins(a, b) and not graph.joins(a, b) { completed.needs_edge(a, b) }
  } by {
    if cover.cliques.find_where(clique => clique.has(a) and clique.has(b)) is some(i) {
      prove every j in 0..cover.cliques.size {
        if j != i and cover.cliques[j].has(a) and cover.cliques[j].has(b) {
          completed.needs_edge(a, b)
        }
      } by {
        two_cliques_need_an_edge(completed, cover, a, b, i, j)
      }
    }
  }
}

// One clique has a node that the other lacks, and that isn't joined to all of the other.
proof fn two_cliques_need_an_edge(graph: Graph, cover: Cover, a: Int, b: Int, i: Int, j: Int) {
  require is_graph_of(graph, cover), has_no_nesting(cover), has_every_clique(cover)
  require 0 <= i < cover.cliques.size, 0 <= j < cover.cliques.size, i != j
  require cover.cliques[i].has(a), cover.cliques[i].has(b)
  require cover.cliques[j].has(a), cover.cliques[j].has(b)
  claim graph.needs_edge(a, b)

  (this, that) = (cover.cliques[i], cover.cliques[j])
  if that.first_where(node => not this.has(node)) is some(left) {
    if this.first_where(node => not cover.links(left, node)) is some(right) {
      prove cover.links(left, a)
        and cover.links(left, b)
        and cover.links(right, a)
        and cover.links(right, b)
      prove graph.joins_both(left, a, b) and graph.joins_both(right, a, b)
    } else {
      // This can't be, since some other clique would hold all of this one.
      is_held(cover, this + [left])
    }
  }
}
