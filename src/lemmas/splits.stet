// Why splitting a clique along its wasted edges leaves the maximal cliques of a chordal graph.

part of thinning

spec fn Split.fits(self, graph: Graph, cover: Cover) -> Bool {
  if not 0 <= @id < cover.cliques.size { return false }
  clique = cover.cliques[@id]
  clique.has(@node)
    and @node_half.size < clique.size
    and @other_half.size < clique.size
    and (every other: Int {
      @other_half.has(other) == (clique.has(other) and other != @node)
    })
    and (every other: Int {
      @node_half.has(other) == (clique.has(other) and not wastes(graph, cover, @node, other))
    })
    and (every other: Int {
      @far_ends.has(other) == (@other_half.has(other) and not @node_half.has(other))
    })
    and any other in @other_half { not @node_half.has(other) }
}

spec fn Split.removes(self, a: Int, b: Int) -> Bool {
  (a == @node and @other_half.has(b) and not @node_half.has(b))
    or (b == @node and @other_half.has(a) and not @node_half.has(a))
}

spec fn Split.is_made(self, before: Cover, dropped: Cover, halfway: Cover, after: Cover) -> Bool {
  0 <= @id < before.cliques.size
    and dropped.cliques == before.cliques.with_item_at(@id, [])
    and takes_in(halfway, dropped, @other_half)
    and takes_in(after, halfway, @node_half)
}

spec fn Split.leaves(self, before: Cover, after: Cover) -> Bool {
  every a: Int, b: Int {
    after.links(a, b) == (before.links(a, b) and not @removes(a, b))
  }
}

proof fn split_keeps_all(
  graph: Graph,
  split: Split,
  before: Cover,
  dropped: Cover,
  halfway: Cover,
  after: Cover,
) {
  require split.fits(graph, before), split.is_made(before, dropped, halfway, after)
  require is_chordal_cover(before), covers_graph(before, graph)
  require after.ids_at.size == before.ids_at.size
  claim is_chordal_cover(after) and covers_graph(after, graph)
  claim split.leaves(before, after) and thins(after, before) and weight(after) < weight(before)

  prove has_no_nesting(before) and has_every_clique(before) and has_no_hole(before)

  split_removes_edges(graph, split, before, dropped, halfway, after)
  split_makes_no_nesting(graph, split, before, dropped, halfway, after)
  split_loses_weight(graph, split, before, dropped, halfway, after)
  prove every nodes: Nodes {
    if is_clique(after, nodes.items) { after.holds(nodes.items) }
  } by {
    split_keeps_a_clique(graph, split, before, dropped, halfway, after, nodes.items)
  }

  prove every nodes: Nodes { not is_hole(after, nodes.items) } by {
    split_makes_no_hole(graph, split, before, after, nodes.items)
  }
}

proof fn split_changes_counts(
  split: Split,
  before: Cover,
  dropped: Cover,
  halfway: Cover,
  after: Cover,
  a: Int,
  b: Int,
) {
  require split.is_made(before, dropped, halfway, after)
  claim dropped.shared(a, b)
    == before.shared(a, b)
      - Int(before.cliques[split.id].has(a) and before.cliques[split.id].has(b))
  claim halfway.shared(a, b)
    == dropped.shared(a, b) + Int(
      split.other_half.has(a) and split.other_half.has(b) and not dropped.holds(split.other_half)
    )
  claim after.shared(a, b)
    == halfway.shared(a, b) + Int(
      split.node_half.has(a) and split.node_half.has(b) and not halfway.holds(split.node_half)
    )
}

// No one clique holds both halves, so any two nodes that are in both still share two cliques.
proof fn split_frees_only_at_its_ends(
  graph: Graph,
  split: Split,
  before: Cover,
  dropped: Cover,
  halfway: Cover,
  after: Cover,
) {
  require split.fits(graph, before), split.is_made(before, dropped, halfway, after)
  claim is_shared_away_from(after, split.other_half, split.far_ends)

  split_removes_edges(graph, split, before, dropped, halfway, after)
  taking_in(halfway, dropped, split.other_half)
  taking_in(after, halfway, split.node_half)
  if after.cliques.find_where(clique => is_subset(split.other_half, clique)) is some(this) {
    if after.cliques.find_where(clique => is_subset(split.node_half, clique)) is some(that) {
      prove every node in split.other_half {
        if this == that { after.links(split.node, node) }
      }

      prove every a in split.other_half, b in split.other_half {
        split.far_ends.has(a) or split.far_ends.has(b) or after.shared(a, b) > 1
      } by {
        after.shares_twice(this, that, a, b)
      }
    }
  }
}

// No other clique has an edge that the split removes.
proof fn is_only_clique(graph: Graph, split: Split, cover: Cover) {
  require split.fits(graph, cover)
  claim every id, clique in cover.cliques {
    every other in clique {
      if clique.has(split.node) and split.removes(split.node, other) { id == split.id }
    }
  }
}

proof fn split_removes_edges(
  graph: Graph,
  split: Split,
  before: Cover,
  dropped: Cover,
  halfway: Cover,
  after: Cover,
) {
  require split.fits(graph, before), split.is_made(before, dropped, halfway, after)
  claim split.leaves(before, after)

  is_only_clique(graph, split, before)
  prove every a: Int, b: Int {
    before.links(a, b)
      == (dropped.links(a, b)
        or (before.cliques[split.id].has(a) and before.cliques[split.id].has(b)))
  }

  prove every a: Int, b: Int {
    if dropped.links(a, b) { not split.removes(a, b) }
  }

  taking_in(halfway, dropped, split.other_half)
  taking_in(after, halfway, split.node_half)
}

proof fn split_makes_no_nesting(
  graph: Graph,
  split: Split,
  before: Cover,
  dropped: Cover,
  halfway: Cover,
  after: Cover,
) {
  require split.fits(graph, before),
    split.is_made(before, dropped, halfway, after),
    has_no_nesting(before)
  claim has_no_nesting(after)
}

proof fn split_loses_weight(
  graph: Graph,
  split: Split,
  before: Cover,
  dropped: Cover,
  halfway: Cover,
  after: Cover,
) {
  require split.fits(graph, before), split.is_made(before, dropped, halfway, after)
  claim weight(after) < weight(before)

  size = before.cliques[split.id].size
  outweighs_two(split.node_half.size, size)
  outweighs_two(split.other_half.size, size)
}

proof fn split_keeps_a_clique(
  graph: Graph,
  split: Split,
  before: Cover,
  dropped: Cover,
  halfway: Cover,
  after: Cover,
  nodes: [Int],
) {
  require split.fits(graph, before), split.is_made(before, dropped, halfway, after)
  require split.leaves(before, after), has_every_clique(before), is_clique(after, nodes)
  claim after.holds(nodes)

  is_held(before, nodes)
  taking_in(halfway, dropped, split.other_half)
  taking_in(after, halfway, split.node_half)
  if not is_subset(nodes, before.cliques[split.id]) {
    // The clique that held them wasn't split.
    prove dropped.holds(nodes)
  } else if nodes.has(split.node) {
    prove every other in nodes { split.node_half.has(other) }
  } else {
    prove is_subset(nodes, split.other_half)
    prove halfway.holds(nodes)
  }
}

// A new hole passes through the split's node, so we can start it there.
proof fn split_makes_no_hole(
  graph: Graph,
  split: Split,
  before: Cover,
  after: Cover,
  nodes: [Int],
) {
  require split.fits(graph, before), split.leaves(before, after)
  require has_every_clique(before), has_no_hole(before)
  claim not is_hole(after, nodes)

  if is_hole(after, nodes) {
    if nodes.find(split.node) is some(at) {
      no_hole_starts_at_the_split(graph, split, before, after, turned(after, nodes, at))
    } else {
      is_no_hole(before, nodes)
    }
  }
}

spec fn turned(cover: Cover, nodes: [Int], by_count: Int) -> [Int] {
  opaque

  require is_hole(cover, nodes), 0 <= by_count < nodes.size
  claim is_hole(cover, result) and result[0] == nodes[by_count]

  all = nodes[by_count..] + nodes[..by_count]
  prove every i in 0..nodes.size {
    all[i]
      == nodes[if i + by_count < nodes.size { i + by_count } else { i + by_count - nodes.size }]
  }

  all
}

// The node was joined to the whole loop. So a removed edge made a triangle with the loop's nodes on
// each side of its far end. Both were then in the edge's only clique, and are joined across the
// loop.
proof fn no_hole_starts_at_the_split(
  graph: Graph,
  split: Split,
  before: Cover,
  after: Cover,
  nodes: [Int],
) {
  require split.fits(graph, before), split.leaves(before, after)
  require has_every_clique(before), has_no_hole(before)
  require nodes.size > 0, nodes[0] == split.node
  claim not is_hole(after, nodes)

  if is_hole(after, nodes) {
    prove is_path_from(before, nodes)
    joins_along(before, nodes, 1, 2)
    joins_along(before, nodes, 2, 3)

    // The loop has no edge across it now, so the split took this one.
    prove split.removes(nodes[0], nodes[2])
    is_in_split_clique(graph, split, before, nodes[2], nodes[1])
    is_in_split_clique(graph, split, before, nodes[2], nodes[3])  // This is the other side.
    prove before.links(nodes[1], nodes[3])
  }
}

// After its first node, this is a path with no shortcut, whose last node is joined to that first.
spec fn is_path_from(cover: Cover, nodes: [Int]) -> Bool {
  nodes.size > 0
    and cover.links(nodes[0], nodes[nodes.size - 1])
    and (every j in 0..nodes.size {
      every i in 0..j { nodes[i] != nodes[j] }
    })
    and every j in 1..nodes.size {
      every i in 1..j { cover.links(nodes[i], nodes[j]) == (j == i + 1) }
    }
}

// If the first node is joined to one on the path, it's joined to the next, or else they'd be on a
// hole.
proof fn joins_along(cover: Cover, nodes: [Int], from: Int, to: Int) {
  require has_no_hole(cover), is_path_from(cover, nodes), 0 < from < to < nodes.size
  require cover.links(nodes[0], nodes[from])
  require every i in from + 1..to { not cover.links(nodes[0], nodes[i]) }
  decreases nodes.size - to
  claim cover.links(nodes[0], nodes[from + 1])

  if not cover.links(nodes[0], nodes[to]) {
    joins_along(cover, nodes, from, to + 1)
  } else if to > from + 1 {
    around = [nodes[0]] + nodes[from..=to]
    is_no_hole(cover, around)
  }
}

proof fn is_in_split_clique(graph: Graph, split: Split, cover: Cover, far: Int, third: Int) {
  require split.fits(graph, cover), has_every_clique(cover), split.removes(split.node, far)
  require cover.links(split.node, third), cover.links(far, third)
  claim cover.cliques[split.id].has(third)

  is_only_clique(graph, split, cover)
  is_held(cover, [split.node, far, third])
}
