// Takes wasted fill out of a chordal graph, which is kept as its maximal cliques.
//
// An edge can go, and leave the graph chordal, just when it's in only one maximal clique. That
// clique then splits in two. If a half lies within another clique, it isn't kept, so its edges are
// in one clique fewer, and some may now be wasted too.

import ./covers { Cover }
import ./elimination { Elimination }
import ./graphs { Graph }
import ./node_sets { NodeSet }

// Returns the edges of a chordal graph that has all of `graph`, and no fill that's wasted or that
// the finished elimination didn't add.
pub fn needed_edges(graph: Graph, elimination: Elimination) -> List<(Int, Int)> {
  var thinning = Thinning(graph.node_count()), tally = Tally(graph.node_count())
  for node in elimination.order.nodes { thinning.offer((elimination.rows[node] + [node]).sorted()) }

  while thinning.suspects.pop() is some(node) {
    tally.count(thinning.cover, node)
    thinning.drop_waste_at(graph, tally, node)
  }

  var edges = List<(Int, Int)>()
  for node in 0..graph.node_count() {
    tally.count(thinning.cover, node)
    for other in tally.once.nodes {
      if node < other { edges.push((node, other)) }
    }
  }

  edges
}

// Both ends of every wasted edge are among the suspects.
type Thinning { cover: Cover, suspects: Suspects }

fn Thinning.new(node_count: Size) -> Thinning {
  Thinning { cover: Cover(node_count), suspects: Suspects(node_count) }
}

// Keeps a clique, unless it lies within another.
fn Thinning.offer(edit self, take clique: List<Int>) {
  for node in clique { @suspects.add(node, @cover.ids_at[node].size) }
  if not @cover.holds(clique) { @cover.add(clique) }
}

fn Thinning.drop_waste_at(edit self, graph: Graph, tally: Tally, node: Int) {
  if not tally.once.nodes.any(other => tally.is_wasted(graph, node, other)) { return }

  for id in copy @cover.ids_at[node] {
    kept = @cover.cliques[id].filter(other => not tally.is_wasted(graph, node, other))
    if kept.size == @cover.cliques[id].size { continue }

    others = @cover.cliques[id].filter(other => other != node)
    @cover.drop(id)
    @offer(others)
    @offer(kept)
  }
}

// The nodes that share at least one clique with some node, and those that share at least two.
type Tally { once: NodeSet, twice: NodeSet }

fn Tally.new(node_count: Size) -> Tally {
  Tally { once: NodeSet(node_count), twice: NodeSet(node_count) }
}

fn Tally.count(edit self, cover: Cover, node: Int) {
  @once.clear()
  @twice.clear()
  for id in cover.ids_at[node] {
    for other in cover.cliques[id] {
      if not @twice.is_member[other] and not @once.add(other) { @twice.add(other) }
    }
  }
}

fn Tally.is_wasted(self, graph: Graph, node: Int, other: Int) -> Bool {
  not @twice.is_member[other] and other != node and not graph.has_edge(node, other)
}

// The nodes that have yet to be looked at. The cheapest go first, so that a hub waits until the
// other ends of its edges have been dealt with, and isn't looked at again for each of them.
type Suspects { by_cost: Heap<(Int, Int)>, is_waiting: List<Bool> }

fn Suspects.new(node_count: Size) -> Suspects {
  Suspects { by_cost: Heap(), is_waiting: List.filled(node_count, false) }
}

fn Suspects.add(edit self, node: Int, cost: Int) {
  if @is_waiting[node] { return }
  @is_waiting[node] = true
  @by_cost.push((cost, node), (a, b) => a < b)
}

fn Suspects.pop(edit self) -> Int? {
  (_, node) = try @by_cost.pop((a, b) => a < b)
  @is_waiting[node] = false
  node
}
