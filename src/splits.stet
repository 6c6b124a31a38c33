// Splits a clique in two, to take out a node's wasted edges there.

part of thinning

// Cliques that overlap most tend to be close in a node's list. We look this far on each side.
const nearby_count = 8

// Takes a node's wasted edges out of one clique. If what's left of its edges there lies within
// another clique, it returns that one.
fn Thinning.split(edit self, graph: Graph, node: Int, id: Int) -> Int? {
  proved require @is_checking(graph, node), is_at(@cover, node, id)
  claim @is_checking(graph, node) and @follows(old self)
  claim makes_progress(graph, @cover, old @cover, node, id)
  claim if result is some(next) {
    is_at(@cover, node, next) and weight(@cover) < weight(old @cover)
  }

  claim never panics

  spec before = self
  clique = copy @cover.cliques[id]
  kept = @without_wasted(graph, node, clique)
  if kept.size == clique.size { return none }
  others = clique.filter(other => other != node)
  ends = without_nodes(others, kept)
  spec cut = Cut { id, node, kept, others }
  prove cut.fits(graph, @cover)

  @tally.add(clique, -1)
  @cover.drop(id)
  spec dropped = @cover
  wider = @cover.holder(others)
  if wider is none { @cover.add(others) }
  spec halfway = @cover
  holder = @cover.holder(kept)
  if holder is none {
    @tally.add(kept, 1)
    @cover.add(kept)
  }

  proof cut_keeps_all(graph, cut, before.cover, dropped, halfway, @cover)
  @lost.append(ends.map(end => (node, end)))
  prove every a: Int, b: Int {
    @lost.has((a, b)) == (before.lost.has((a, b)) or (a == node and ends.has(b)))
  }

  if wider is some(outer) {
    proof cut_frees_only_at_its_ends(graph, cut, before.cover, dropped, halfway, @cover, ends)
    @suspects.add_all(@cover, fewest_suspects(@cover, outer, others, ends))
  }

  prove every a: Int, b: Int {
    if wastes(graph, @cover, a, b) { @suspects.has(a) or @suspects.has(b) }
  } by {
    cut_changes_counts(cut, before.cover, dropped, halfway, @cover, a, b)
  }

  prove every other, count in @tally.counts { count == @cover.shared(node, other) } by {
    cut_changes_counts(cut, before.cover, dropped, halfway, @cover, node, other)
  }

  holder
}

// These nodes are now in one clique fewer, but no edge is wasted that's in `outer` and in a second
// clique. So it's enough to suspect those that a second one lacks. The split's other half lacks
// just the `ends` of the edges that went. A clique near `outer` may lack fewer, and then a few
// nodes shed many edges at once, where many would have shed them one at a time.
fn fewest_suspects(cover: Cover, outer: Int, nodes: [Int], take ends: List<Int>) -> List<Int> {
  proved require 0 <= outer < cover.cliques.size, is_subset(nodes, cover.cliques[outer])
  proved require is_rising(nodes),
    ends.size > 0,
    is_subset(ends, nodes),
    is_shared_away_from(cover, nodes, ends)
  claim is_subset(result, nodes) and is_shared_away_from(cover, nodes, result)
  claim never panics

  ids = cover.ids_at[ends[0]]
  at = ids.partition_point(id => id < outer)
  var fewest = ends
  for id in ids[max(at - nearby_count, 0)..min(at + 1 + nearby_count, ids.size)] {
    // Any one of these lists would do.
    invariant is_subset(fewest, nodes) and is_shared_away_from(cover, nodes, fewest)

    if id == outer or fewest.size == 1 { continue }
    lacked = without_nodes(nodes, cover.cliques[id])
    if lacked.size < fewest.size { fewest = lacked }
  }

  fewest
}

fn Thinning.without_wasted(self, graph: Graph, node: Int, clique: [Int]) -> List<Int> {
  proved require @tally.describes(@cover, node), is_rising(clique)
  proved require every other in clique { 0 <= other < @tally.counts.size }
  claim is_rising(result) and result.size <= clique.size
  claim every other: Int {
    result.has(other) == (clique.has(other) and not wastes(graph, @cover, node, other))
  }

  claim (result.size < clique.size) == any other in clique { wastes(graph, @cover, node, other) }
  claim never panics

  clique.filter(other => not @is_wasted(graph, node, other))
}
