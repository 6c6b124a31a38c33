// Why splitting a clique along its wasted edges leaves the maximal cliques of a chordal graph.

part of thinning

// A clique's two halves: the node with the members that it stays joined to, and all but the node.
data Cut { id: Int, node: Int, kept: List<Int>, others: List<Int> }

spec fn Cut.fits(self, graph: Graph, cover: Cover) -> Bool {
  if not 0 <= @id < cover.cliques.size { return false }
  clique = cover.cliques[@id]
  clique.has(@node)
    and @kept.size < clique.size
    and @others.size < clique.size
    and (every other: Int { @others.has(other) == (clique.has(other) and other != @node) })
    and (every other: Int {
      @kept.has(other) == (clique.has(other) and not wastes(graph, cover, @node, other))
    })
    and any other in @others { not @kept.has(other) }
}

spec fn Cut.removes(self, a: Int, b: Int) -> Bool {
  (a == @node and @others.has(b) and not @kept.has(b))
    or (b == @node and @others.has(a) and not @kept.has(a))
}

spec fn Cut.is_made(self, before: Cover, dropped: Cover, halfway: Cover, after: Cover) -> Bool {
  0 <= @id < before.cliques.size
    and dropped.cliques == before.cliques.with_item_at(@id, [])
    and takes_in(halfway, dropped, @others)
    and takes_in(after, halfway, @kept)
}

spec fn Cut.leaves(self, before: Cover, after: Cover) -> Bool {
  every a: Int, b: Int {
    after.links(a, b) == (before.links(a, b) and not @removes(a, b))
  }
}

proof fn cut_keeps_all(
  graph: Graph,
  cut: Cut,
  before: Cover,
  dropped: Cover,
  halfway: Cover,
  after: Cover,
) {
  require cut.fits(graph, before), cut.is_made(before, dropped, halfway, after)
  require is_chordal_cover(before), covers_graph(before, graph)
  require after.ids_at.size == before.ids_at.size
  claim is_chordal_cover(after) and covers_graph(after, graph)
  claim cut.leaves(before, after) and thins(after, before) and weight(after) < weight(before)

  prove has_no_nesting(before) and has_every_clique(before) and has_no_hole(before)

  cut_removes_edges(graph, cut, before, dropped, halfway, after)
  cut_makes_no_nesting(graph, cut, before, dropped, halfway, after)
  cut_loses_weight(graph, cut, before, dropped, halfway, after)
  prove every nodes: Nodes {
    if is_clique(after, nodes.items) { after.holds(nodes.items) }
  } by {
    cut_keeps_a_clique(graph, cut, before, dropped, halfway, after, nodes.items)
  }

  prove every nodes: Nodes { not is_hole(after, nodes.items) } by {
    cut_makes_no_hole(graph, cut, before, after, nodes.items)
  }
}

proof fn cut_changes_counts(
  cut: Cut,
  before: Cover,
  dropped: Cover,
  halfway: Cover,
  after: Cover,
  a: Int,
  b: Int,
) {
  require cut.is_made(before, dropped, halfway, after)
  claim dropped.shared(a, b)
    == before.shared(a, b) - Int(before.cliques[cut.id].has(a) and before.cliques[cut.id].has(b))
  claim halfway.shared(a, b)
    == dropped.shared(a, b)
      + Int(cut.others.has(a) and cut.others.has(b) and not dropped.holds(cut.others))
  claim after.shared(a, b)
    == halfway.shared(a, b)
      + Int(cut.kept.has(a) and cut.kept.has(b) and not halfway.holds(cut.kept))
}

// No one clique holds both halves, so any two nodes that are in both still share two cliques.
proof fn cut_frees_only_at_its_ends(
  graph: Graph,
  cut: Cut,
  before: Cover,
  dropped: Cover,
  halfway: Cover,
  after: Cover,
  ends: [Int],
) {
  require cut.fits(graph, before), cut.is_made(before, dropped, halfway, after)
  require every node in cut.others { cut.kept.has(node) or ends.has(node) }
  claim is_shared_away_from(after, cut.others, ends)

  cut_removes_edges(graph, cut, before, dropped, halfway, after)
  taking_in(halfway, dropped, cut.others)
  taking_in(after, halfway, cut.kept)
  if after.cliques.find_where(clique => is_subset(cut.others, clique)) is some(this) {
    if after.cliques.find_where(clique => is_subset(cut.kept, clique)) is some(that) {
      prove every node in cut.others {
        if this == that { after.links(cut.node, node) }
      }

      prove every a in cut.others, b in cut.others {
        ends.has(a) or ends.has(b) or after.shared(a, b) > 1
      } by {
        after.shares_twice(this, that, a, b)
      }
    }
  }
}

// No other clique has an edge that the cut removes.
proof fn is_only_clique(graph: Graph, cut: Cut, cover: Cover) {
  require cut.fits(graph, cover)
  claim every id, clique in cover.cliques {
    every other in clique {
      if clique.has(cut.node) and cut.removes(cut.node, other) { id == cut.id }
    }
  }
}

proof fn cut_removes_edges(
  graph: Graph,
  cut: Cut,
  before: Cover,
  dropped: Cover,
  halfway: Cover,
  after: Cover,
) {
  require cut.fits(graph, before), cut.is_made(before, dropped, halfway, after)
  claim cut.leaves(before, after)

  is_only_clique(graph, cut, before)
  prove every a: Int, b: Int {
    before.links(a, b)
      == (dropped.links(a, b) or (before.cliques[cut.id].has(a) and before.cliques[cut.id].has(b)))
  }

  prove every a: Int, b: Int {
    if dropped.links(a, b) { not cut.removes(a, b) }
  }

  taking_in(halfway, dropped, cut.others)
  taking_in(after, halfway, cut.kept)
}

proof fn cut_makes_no_nesting(
  graph: Graph,
  cut: Cut,
  before: Cover,
  dropped: Cover,
  halfway: Cover,
  after: Cover,
) {
  require cut.fits(graph, before),
    cut.is_made(before, dropped, halfway, after),
    has_no_nesting(before)
  claim has_no_nesting(after)
}

proof fn cut_loses_weight(
  graph: Graph,
  cut: Cut,
  before: Cover,
  dropped: Cover,
  halfway: Cover,
  after: Cover,
) {
  require cut.fits(graph, before), cut.is_made(before, dropped, halfway, after)
  claim weight(after) < weight(before)

  size = before.cliques[cut.id].size
  outweighs_two(cut.kept.size, size)
  outweighs_two(cut.others.size, size)
}

proof fn cut_keeps_a_clique(
  graph: Graph,
  cut: Cut,
  before: Cover,
  dropped: Cover,
  halfway: Cover,
  after: Cover,
  nodes: [Int],
) {
  require cut.fits(graph, before), cut.is_made(before, dropped, halfway, after)
  require cut.leaves(before, after), has_every_clique(before), is_clique(after, nodes)
  claim after.holds(nodes)

  is_held(before, nodes)
  taking_in(halfway, dropped, cut.others)
  taking_in(after, halfway, cut.kept)
  if not is_subset(nodes, before.cliques[cut.id]) {
    // The clique that held them wasn't cut.
    prove dropped.holds(nodes)
  } else if nodes.has(cut.node) {
    prove every other in nodes { cut.kept.has(other) } by { prove after.links(cut.node, other) }
  } else {
    prove is_subset(nodes, cut.others)
    prove halfway.holds(nodes)
  }
}

// A new hole passes through the cut's node, so we can start it there.
proof fn cut_makes_no_hole(graph: Graph, cut: Cut, before: Cover, after: Cover, nodes: [Int]) {
  require cut.fits(graph, before), cut.leaves(before, after)
  require has_every_clique(before), has_no_hole(before)
  claim not is_hole(after, nodes)

  if is_hole(after, nodes) {
    if nodes.find(cut.node) is some(at) {
      no_hole_starts_at_the_cut(graph, cut, before, after, turned(after, nodes, at))
    } else {
      is_no_hole(before, nodes)
    }
  }
}

spec fn turned(cover: Cover, nodes: [Int], by_count: Int) -> [Int] {
  opaque

  require is_hole(cover, nodes), 0 <= by_count < nodes.size
  claim is_hole(cover, result) and result[0] == nodes[by_count]

  all = nodes[by_count..] + nodes[..by_count]
  prove every i in 0..nodes.size {
    all[i]
      == nodes[if i + by_count < nodes.size { i + by_count } else { i + by_count - nodes.size }]
  }

  all
}

// The node was joined to the whole loop. So a removed edge made a triangle with the loop's nodes on
// each side of its far end. Both were then in the edge's only clique, and are joined across the
// loop.
proof fn no_hole_starts_at_the_cut(
  graph: Graph,
  cut: Cut,
  before: Cover,
  after: Cover,
  nodes: [Int],
) {
  require cut.fits(graph, before), cut.leaves(before, after)
  require has_every_clique(before), has_no_hole(before)
  require nodes.size > 0, nodes[0] == cut.node
  claim not is_hole(after, nodes)

  if is_hole(after, nodes) {
    prove is_path_from(before, nodes)
    joins_along(before, nodes, 1, 2)
    joins_along(before, nodes, 2, 3)

    // The loop has no edge across it now, so the cut took this one.
    prove cut.removes(nodes[0], nodes[2])
    is_in_cut_clique(graph, cut, before, nodes[2], nodes[1])
    is_in_cut_clique(graph, cut, before, nodes[2], nodes[3])  // This is the other side.
    prove before.links(nodes[1], nodes[3])
  }
}

// After its first node, this is a path with no shortcut, whose last node is joined to that first.
spec fn is_path_from(cover: Cover, nodes: [Int]) -> Bool {
  nodes.size > 0
    and cover.links(nodes[0], nodes[nodes.size - 1])
    and (every j in 0..nodes.size {
      every i in 0..j { nodes[i] != nodes[j] }
    })
    and every j in 1..nodes.size {
      every i in 1..j { cover.links(nodes[i], nodes[j]) == (j == i + 1) }
    }
}

// If the first node is joined to one on the path, it's joined to the next, or else they'd be on a
// hole.
proof fn joins_along(cover: Cover, nodes: [Int], from: Int, to: Int) {
  require has_no_hole(cover), is_path_from(cover, nodes), 0 < from < to < nodes.size
  require cover.links(nodes[0], nodes[from])
  require every i in from + 1..to { not cover.links(nodes[0], nodes[i]) }
  decreases nodes.size - to
  claim cover.links(nodes[0], nodes[from + 1])

  if not cover.links(nodes[0], nodes[to]) {
    joins_along(cover, nodes, from, to + 1)
  } else if to > from + 1 {
    around = [nodes[0]] + nodes[from..=to]
    is_no_hole(cover, around)
  }
}

proof fn is_in_cut_clique(graph: Graph, cut: Cut, cover: Cover, far: Int, third: Int) {
  require cut.fits(graph, cover), has_every_clique(cover), cut.removes(cut.node, far)
  require cover.links(cut.node, third), cover.links(far, third)
  claim cover.cliques[cut.id].has(third)

  is_only_clique(graph, cut, cover)
  is_held(cover, [cut.node, far, third])
}
