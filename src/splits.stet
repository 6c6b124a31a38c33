// Splits a clique in two, to take out a node's wasted edges there.

part of thinning

// Cliques that overlap most tend to be close in a node's list. We look this far on each side.
const nearby_count = 8

// What a clique becomes. The `node_half` is the node with the members that it stays joined to, and
// the `other_half` is all but the node. The `far_ends` are those of the edges that go.
data Split { id: Int, node: Int, node_half: List<Int>, other_half: List<Int>, far_ends: List<Int> }

// Returns none if the node has no wasted edge in this clique.
fn Thinning.plan_split(self, graph: Graph, node: Int, id: Int) -> Split? {
  proved require @tally.describes(@cover, node), is_at(@cover, node, id)
  claim (result is not none) == has_waste(graph, @cover, node, id)
  claim if result is some(split) {
    split.id == id
      and split.node == node
      and split.fits(graph, @cover)
      and is_rising(split.node_half)
      and is_rising(split.other_half)
  }

  claim never panics

  clique = @cover.cliques[id]
  node_half = @without_wasted(graph, node, clique)
  if node_half.size == clique.size { return none }
  other_half = clique.filter(other => other != node)
  Split { id, node, far_ends: without_nodes(other_half, node_half), node_half, other_half }
}

fn Thinning.without_wasted(self, graph: Graph, node: Int, clique: [Int]) -> List<Int> {
  proved require @tally.describes(@cover, node), is_rising(clique)
  proved require every other in clique { 0 <= other < @tally.counts.size }
  claim is_rising(result) and result.size <= clique.size
  claim every other: Int {
    result.has(other) == (clique.has(other) and not wastes(graph, @cover, node, other))
  }

  claim (result.size < clique.size) == any other in clique { wastes(graph, @cover, node, other) }
  claim never panics

  clique.filter(other => not @is_wasted(graph, node, other))
}

// Takes a node's wasted edges out of one clique. A half that lies within another clique isn't kept,
// and that clique is its holder. Returns the node's half's holder, where more may now be wasted.
fn Thinning.split_clique(edit self, graph: Graph, node: Int, id: Int) -> Int? {
  proved require @is_checking(graph, node), is_at(@cover, node, id)
  claim @is_checking(graph, node) and @follows(old self)
  claim makes_progress(graph, @cover, old @cover, node, id)
  claim if result is some(next) {
    is_at(@cover, node, next) and weight(@cover) < weight(old @cover)
  }

  claim never panics

  spec before = self
  split = try @plan_split(graph, node, id)
  spec planned = split

  @tally.add(@cover.cliques[id], -1)
  @cover.drop(id)
  spec dropped = @cover
  other_holder = @cover.take_in(split.other_half)
  spec halfway = @cover
  node_holder = @cover.take_in(split.node_half)
  if node_holder is none { @tally.add(split.node_half, 1) }
  proof split_keeps_all(graph, split, before.cover, dropped, halfway, @cover)

  @lost.append(split.far_ends.map(end => (node, end)))
  prove every a: Int, b: Int {
    @lost.has((a, b)) == (before.lost.has((a, b)) or (a == node and split.far_ends.has(b)))
  }

  if other_holder is some(holder) {
    proof split_frees_only_at_its_ends(graph, split, before.cover, dropped, halfway, @cover)
    @suspects.add_all(@cover, fewest_suspects(@cover, holder, split.other_half, split.far_ends))
  }

  prove every a: Int, b: Int {
    if wastes(graph, @cover, a, b) { @suspects.has(a) or @suspects.has(b) }
  } by {
    split_changes_counts(planned, before.cover, dropped, halfway, @cover, a, b)
  }

  prove every other, count in @tally.counts { count == @cover.shared(node, other) } by {
    split_changes_counts(planned, before.cover, dropped, halfway, @cover, node, other)
  }

  node_holder
}

// A half that wasn't kept is in one clique fewer, but no edge is wasted that's in its holder and in
// a second clique. So it's enough to suspect those of its nodes that a second one lacks. The node's
// half lacks just the far ends. A clique near the holder may lack fewer, and then a few nodes shed
// many edges at once, where many would have shed them one at a time.
fn fewest_suspects(cover: Cover, holder: Int, half: [Int], take far_ends: List<Int>) -> List<Int> {
  proved require 0 <= holder < cover.cliques.size, is_subset(half, cover.cliques[holder])
  proved require is_rising(half),
    far_ends.size > 0,
    is_subset(far_ends, half),
    is_shared_away_from(cover, half, far_ends)
  claim is_subset(result, half) and is_shared_away_from(cover, half, result)
  claim never panics

  ids = cover.ids_at[far_ends[0]]
  at = ids.partition_point(id => id < holder)
  var fewest = far_ends
  for id in ids[max(at - nearby_count, 0)..min(at + 1 + nearby_count, ids.size)] {
    // Any one of these lists would do.
    invariant is_subset(fewest, half) and is_shared_away_from(cover, half, fewest)

    if id == holder or fewest.size == 1 { continue }
    lacked = without_nodes(half, cover.cliques[id])
    if lacked.size < fewest.size { fewest = lacked }
  }

  fewest
}
