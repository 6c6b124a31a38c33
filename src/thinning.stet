// Takes wasted fill out of a chordal graph, which is kept as its maximal cliques.
//
// An edge can go, and leave the graph chordal, just when it's in only one maximal clique. That
// clique then splits in two. If a half lies within another clique, it isn't kept, so its edges are
// in one clique fewer, and some may now be wasted too.

part first_cliques, splits
part lemmas/thinning, lemmas/first_cliques, lemmas/splits

import ./covers { Cover, takes_in }
import ./graphs { Graph }
import ./node_sets { NodeSet }
import ./orders { Order, earlier_neighbors, latest_place }
import ./rising_lists { is_rising, is_subset, with_node, without_nodes }
import ./screening { Screen, is_needed }
import ./suspects { Suspects }
import ./tallies { Tally }

// Returns the edges to take out of a chordal graph, so that it has only as much fill as the smaller
// graph needs. The order has to be a perfect one.
pub fn waste(graph: Graph, chordal: Graph, order: Order) -> List<(Int, Int)> {
  proved require order.is_perfect(chordal), chordal.extends(graph)
  claim chordal.can_shed(graph, result)
  claim never panics
  claim terminates

  (cover, first_suspects) = cliques_and_suspects(graph, chordal, order)
  var state = Thinning {
    tally: Tally(cover),
    cover,
    lost: [],
    suspects: Suspects(graph.node_count()),
  }

  state.suspects.add_all(state.cover, first_suspects)
  while state.suspects.count() > 0 {
    invariant state.is_sound(graph) and state.comes_from(chordal)
    decreases (weight(state.cover), state.suspects.count())

    state.check_a_suspect(graph, chordal)
    state.cover.tidy()
  }

  proof sheds_lost_edges(graph, chordal, state)
  state.lost
}

// The edges that were taken out are `lost`. The tally is of the latest suspect to be checked.
type Thinning { cover: Cover, lost: List<(Int, Int)>, tally: Tally, suspects: Suspects }

// Clears the next suspect if it has no wasted edge, and otherwise takes out those that it has.
fn Thinning.check_a_suspect(edit self, graph: Graph, chordal: Graph) {
  proved require @is_sound(graph), @comes_from(chordal), chordal.node_count() == graph.node_count()
  proved require @suspects.count() > 0
  claim @is_sound(graph) and @follows(old self)
  claim weight(@cover) < weight(old @cover)
    or (weight(@cover) == weight(old @cover) and @suspects.count() < (old @suspects).count())
  claim never panics
  claim terminates

  node = @suspects.pop()
  @tally.move_to(@cover, node)
  neighbors = chordal.neighbors(node)
  first = @first_wasted(graph, node, neighbors) else return

  // Each wasted edge has to have a suspect at one end, and a split doesn't suspect its own node. So
  // the node goes back in the queue, and is only cleared by a later check that finds nothing.
  @suspects.add_all(@cover, [node])
  spec start = self
  for done, other in neighbors[first..] {
    invariant @is_checking(graph, node) and @follows(start)
    invariant weight(@cover) < weight(start.cover) or (done == 0 and identical(@cover, start.cover))

    if @is_wasted(graph, node, other) { @follow_waste(graph, node, clique_of(@cover, node, other)) }
  }
}

fn Thinning.first_wasted(self, graph: Graph, node: Int, others: [Int]) -> Int? {
  proved require @tally.describes(@cover, node),
    every other in others { 0 <= other < @cover.ids_at.size }
  proved require every other: Int {
    other == node or others.has(other) or not @cover.links(node, other)
  }

  claim if result is some(at) {
    0 <= at < others.size and wastes(graph, @cover, node, others[at])
  }

  claim every other: Int {
    result is not none
      or not (wastes(graph, @cover, node, other) or wastes(graph, @cover, other, node))
  }

  claim never panics

  others.find_where(other => @is_wasted(graph, node, other))
}

fn clique_of(cover: Cover, a: Int, b: Int) -> Int {
  proved require cover.links(a, b)
  claim 0 <= result < cover.cliques.size
    and cover.cliques[result].has(a)
    and cover.cliques[result].has(b)
  claim never panics

  cover.holder([a, b]) else panic("an edge is in a clique")
}

// Splits one of the node's cliques, and then each other that this leaves with a wasted edge at the
// node. That saves counting again for each.
fn Thinning.follow_waste(edit self, graph: Graph, node: Int, first: Int) {
  proved require @is_checking(graph, node), is_at(@cover, node, first)
  claim @is_checking(graph, node) and @follows(old self)
  claim makes_progress(graph, @cover, old @cover, node, first)
  claim never panics
  claim terminates

  var id = first
  loop {
    // The tally is kept right through each split.
    invariant @is_checking(graph, node) and is_at(@cover, node, id) and @follows(old self)
    invariant weight(@cover) < weight(old @cover) or (id == first and identical(@cover, old @cover))
    decreases weight(@cover)

    id = @split_clique(graph, node, id) else return
  }
}

fn Thinning.is_wasted(self, graph: Graph, node: Int, other: Int) -> Bool {
  require 0 <= other < @tally.counts.size

  @tally.counts[other] == 1 and other != node and not graph.has_edge(node, other)
}
