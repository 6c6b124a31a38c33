// Takes wasted fill out of a chordal graph, which is kept as its maximal cliques.
//
// An edge can go, and leave the graph chordal, just when it's in only one maximal clique. That
// clique then splits in two. If a half lies within another clique, it isn't kept, so its edges are
// in one clique fewer, and some may now be wasted too.

part lemmas/thinning, lemmas/first_cliques, lemmas/splits

import ./covers { Cover }
import ./graphs { Graph }
import ./orders { Order, earlier_neighbors, latest_place }
import ./rising_lists { is_rising, is_subset, with_node, without_nodes }
import ./screening { Screen, is_needed }
import ./tallies { Tally }

// Cliques that overlap most tend to be close in a node's list. We look this far on each side.
const nearby_count = 8

// Returns the edges to take out of a chordal graph, so that it has only as much fill as the smaller
// graph needs. The order has to be a perfect one.
pub fn waste(graph: Graph, chordal: Graph, order: Order) -> List<(Int, Int)> {
  proved require order.is_perfect(chordal), chordal.extends(graph)
  claim chordal.can_shed(graph, result)
  claim never panics
  claim terminates

  (cover, suspects) = cliques_and_suspects(graph, chordal, order)
  var state = Thinning {
    tally: Tally(cover),
    cover,
    lost: [],
    suspects: Suspects(graph.node_count()),
  }

  state.suspects.add_all(state.cover, suspects)
  while state.suspects.by_cost.size > 0 {
    invariant state.is_sound(graph) and state.comes_from(chordal)
    decreases (weight(state.cover), state.suspects.by_cost.size)

    state.check_a_suspect(graph, chordal)
    state.cover.tidy()
  }

  proof sheds_lost_edges(graph, chordal, state)
  state.lost
}

// Returns the maximal cliques, and the later end of each edge that's wasted so far.
fn cliques_and_suspects(graph: Graph, chordal: Graph, order: Order) -> (Cover, List<Int>) {
  proved require order.is_perfect(chordal), graph.node_count() == chordal.node_count()
  claim is_chordal_cover(result.0) and is_graph_of(chordal, result.0)
  claim every node in result.1 { graph.has_node(node) }
  claim every a: Int, b: Int {
    if wastes(graph, result.0, a, b) { result.1.has(a) or result.1.has(b) }
  }

  claim never panics
  claim terminates

  var cover = Cover(graph.node_count()), screen = Screen(graph.node_count()), suspects = List<Int>()
  for rank, node in reverse order.nodes {
    // No clique so far lies within this one, since each has a node that comes later.
    invariant has_no_nesting(cover) and covers_nodes_from(cover, chordal, order, rank)
    invariant every a: Int, b: Int {
      if order.rank(a) >= rank and order.rank(a) > order.rank(b) and chordal.joins(a, b) {
        suspects.has(a) or is_needed(graph, cover, a, b)
      }
    }

    clique = with_node(earlier_neighbors(chordal, order, node), node)
    spec before = cover
    home = cover.holder(clique) else cover.cliques.size
    if home == cover.cliques.size { cover.add(clique) }
    proof covers_next_node(before, cover, chordal, order, rank, clique)
    prove every a: Int, b: Int { cover.shared(a, b) >= before.shared(a, b) }
    if not screen.clears(graph, order, cover, node, clique, home) { suspects.push(node) }
  }

  proof own_cliques_make_a_chordal_cover(cover, chordal, order)
  prove every a: Int, b: Int { cover.shared(a, b) == cover.shared(b, a) }
  (cover, suspects)
}

// The edges that were taken out are `lost`. The tally is of the latest suspect to be checked.
type Thinning { cover: Cover, lost: List<(Int, Int)>, tally: Tally, suspects: Suspects }

fn Thinning.check_a_suspect(edit self, graph: Graph, chordal: Graph) {
  proved require @is_sound(graph), @comes_from(chordal), chordal.node_count() == graph.node_count()
  proved require @suspects.by_cost.size > 0
  claim @is_sound(graph) and @follows(old self)
  claim weight(@cover) < weight(old @cover)
    or (weight(@cover) == weight(old @cover)
      and @suspects.by_cost.size < old @suspects.by_cost.size)
  claim never panics
  claim terminates

  node = @suspects.pop()
  @tally.move_to(@cover, node)
  neighbors = chordal.neighbors(node)
  first = @first_wasted(graph, node, neighbors) else return

  @suspects.add_all(@cover, [node])
  spec start = self
  for done, other in neighbors[first..] {
    invariant @is_checking(graph, node) and @follows(start)
    invariant weight(@cover) < weight(start.cover) or (done == 0 and identical(@cover, start.cover))

    if @is_wasted(graph, node, other) { @follow_waste(graph, node, clique_of(@cover, node, other)) }
  }
}

fn Thinning.first_wasted(self, graph: Graph, node: Int, others: [Int]) -> Int? {
  proved require @tally.describes(@cover, node),
    every other in others { 0 <= other < @cover.ids_at.size }
  proved require every other: Int {
    other == node or others.has(other) or not @cover.links(node, other)
  }

  claim if result is some(at) {
    0 <= at < others.size and wastes(graph, @cover, node, others[at])
  }

  claim every other: Int {
    result is not none
      or not (wastes(graph, @cover, node, other) or wastes(graph, @cover, other, node))
  }

  claim never panics

  others.find_where(other => @is_wasted(graph, node, other))
}

fn clique_of(cover: Cover, a: Int, b: Int) -> Int {
  proved require cover.links(a, b)
  claim 0 <= result < cover.cliques.size
    and cover.cliques[result].has(a)
    and cover.cliques[result].has(b)
  claim never panics

  cover.holder([a, b]) else panic("an edge is in a clique")
}

// Splits one of the node's cliques, and then each other that this leaves with a wasted edge at the
// node. That saves counting again for each.
fn Thinning.follow_waste(edit self, graph: Graph, node: Int, first: Int) {
  proved require @is_checking(graph, node), is_at(@cover, node, first)
  claim @is_checking(graph, node) and @follows(old self)
  claim makes_progress(graph, @cover, old @cover, node, first)
  claim never panics
  claim terminates

  var id = first
  loop {
    // The tally is kept right through each split.
    invariant @is_checking(graph, node) and is_at(@cover, node, id) and @follows(old self)
    invariant weight(@cover) < weight(old @cover) or (id == first and identical(@cover, old @cover))
    decreases weight(@cover)

    id = @split(graph, node, id) else return
  }
}

// Takes a node's wasted edges out of one clique. If what's left of its edges there lies within
// another clique, it returns that one.
fn Thinning.split(edit self, graph: Graph, node: Int, id: Int) -> Int? {
  proved require @is_checking(graph, node), is_at(@cover, node, id)
  claim @is_checking(graph, node) and @follows(old self)
  claim makes_progress(graph, @cover, old @cover, node, id)
  claim if result is some(next) {
    is_at(@cover, node, next) and weight(@cover) < weight(old @cover)
  }

  claim never panics

  spec before = self
  clique = copy @cover.cliques[id]
  kept = @without_wasted(graph, node, clique)
  if kept.size == clique.size { return none }
  others = clique.filter(other => other != node)
  ends = without_nodes(others, kept)
  spec cut = Cut { id, node, kept, others }
  prove cut.fits(graph, @cover)

  @tally.add(clique, -1)
  @cover.drop(id)
  spec dropped = @cover
  wider = @cover.holder(others)
  if wider is none { @cover.add(others) }
  spec halfway = @cover
  holder = @cover.holder(kept)
  if holder is none {
    @tally.add(kept, 1)
    @cover.add(kept)
  }

  proof cut_keeps_all(graph, cut, before.cover, dropped, halfway, @cover)
  @lost.append(ends.map(end => (node, end)))
  prove every a: Int, b: Int {
    @lost.has((a, b)) == (before.lost.has((a, b)) or (a == node and ends.has(b)))
  }

  if wider is some(outer) {
    proof cut_frees_only_at_its_ends(graph, cut, before.cover, dropped, halfway, @cover, ends)
    @suspects.add_all(@cover, fewest_suspects(@cover, outer, others, ends))
  }

  prove every a: Int, b: Int {
    if wastes(graph, @cover, a, b) { @suspects.has(a) or @suspects.has(b) }
  } by {
    cut_changes_counts(cut, before.cover, dropped, halfway, @cover, a, b)
  }

  prove every other, count in @tally.counts { count == @cover.shared(node, other) } by {
    cut_changes_counts(cut, before.cover, dropped, halfway, @cover, node, other)
  }

  holder
}

// These nodes are now in one clique fewer, but no edge is wasted that's in `outer` and in a second
// clique. So it's enough to suspect those that a second one lacks. The split's other half lacks
// just the `ends` of the edges that went. A clique near `outer` may lack fewer, and then a few
// nodes shed many edges at once, where many would have shed them one at a time.
fn fewest_suspects(cover: Cover, outer: Int, nodes: [Int], take ends: List<Int>) -> List<Int> {
  proved require 0 <= outer < cover.cliques.size, is_subset(nodes, cover.cliques[outer])
  proved require is_rising(nodes),
    ends.size > 0,
    is_subset(ends, nodes),
    is_shared_away_from(cover, nodes, ends)
  claim is_subset(result, nodes) and is_shared_away_from(cover, nodes, result)
  claim never panics

  ids = cover.ids_at[ends[0]]
  at = ids.partition_point(id => id < outer)
  var fewest = ends
  for id in ids[max(at - nearby_count, 0)..min(at + 1 + nearby_count, ids.size)] {
    // Any one of these lists would do.
    invariant is_subset(fewest, nodes) and is_shared_away_from(cover, nodes, fewest)

    if id == outer or fewest.size == 1 { continue }
    lacked = without_nodes(nodes, cover.cliques[id])
    if lacked.size < fewest.size { fewest = lacked }
  }

  fewest
}

fn Thinning.without_wasted(self, graph: Graph, node: Int, clique: [Int]) -> List<Int> {
  proved require @tally.describes(@cover, node), is_rising(clique)
  proved require every other in clique { 0 <= other < @tally.counts.size }
  claim is_rising(result) and result.size <= clique.size
  claim every other: Int {
    result.has(other) == (clique.has(other) and not wastes(graph, @cover, node, other))
  }

  claim (result.size < clique.size) == any other in clique { wastes(graph, @cover, node, other) }
  claim never panics

  clique.filter(other => not @is_wasted(graph, node, other))
}

fn Thinning.is_wasted(self, graph: Graph, node: Int, other: Int) -> Bool {
  require 0 <= other < @tally.counts.size

  @tally.counts[other] == 1 and other != node and not graph.has_edge(node, other)
}

// The nodes that have yet to be checked. The cheapest go first, so that a hub waits until the other
// ends of its edges have been dealt with, and isn't checked again for each of them.
type Suspects { by_cost: Heap<(Int, Int)>, is_waiting: List<Bool> }
  claim every (_, node) in @by_cost.items() { 0 <= node < @is_waiting.size }
  claim every node, is_waiting in @is_waiting {
    not is_waiting or any entry in @by_cost.items() { entry.1 == node }
  }

fn Suspects.new(node_count: Size) -> Suspects {
  claim result.is_waiting.size == node_count

  Suspects { by_cost: Heap(), is_waiting: List.filled(node_count, false) }
}

fn Suspects.add_all(edit self, cover: Cover, nodes: [Int]) {
  proved require cover.ids_at.size == @is_waiting.size
  proved require every node in nodes { 0 <= node < @is_waiting.size }
  claim @is_waiting.size == old @is_waiting.size
  claim every node: Int { @has(node) == ((old self).has(node) or nodes.has(node)) }
  claim never panics

  for node in nodes { @add(node, cover.ids_at[node].size) }
}

fn Suspects.add(edit self, node: Int, cost: Int) {
  proved require 0 <= node < @is_waiting.size
  claim @is_waiting == (old @is_waiting).with_item_at(node, true)

  if @is_waiting[node] { return }
  @is_waiting[node] = true
  @by_cost.push((cost, node), (a, b) => a < b)
}

fn Suspects.pop(edit self) -> Int {
  proved require @by_cost.size > 0
  claim 0 <= result < old @is_waiting.size
    and @is_waiting == (old @is_waiting).with_item_at(result, false)
  claim @by_cost.size < old @by_cost.size
  claim never panics

  (_, node) = @by_cost.pop((a, b) => a < b) else panic("there's a suspect")
  @is_waiting[node] = false
  node
}
