// Takes wasted fill out of a chordal graph, which is kept as its maximal cliques.
//
// An edge can go, and leave the graph chordal, just when it's in only one maximal clique. That
// clique then splits in two. If a half lies within another clique, it isn't kept, so its edges are
// in one clique fewer, and some may now be wasted too.

import ./covers { Cover }
import ./elimination { Elimination }
import ./graphs { Graph }

// Returns the edges of a chordal graph that has all of `graph`, and no fill that's wasted or that
// the finished elimination didn't add.
pub fn needed_edges(graph: Graph, elimination: Elimination) -> List<(Int, Int)> {
  var cover = maximal_cliques(elimination), tally = Tally(graph.node_count())

  // Each wasted edge has an end among the suspects.
  var suspects = Suspects(graph.node_count())
  suspects.add_all(cover, graph.nodes())
  while suspects.pop() is some(node) {
    tally.count(cover, node)
    if not tally.nodes.any(other => tally.is_wasted(graph, node, other)) { continue }

    suspects.add_all(cover, [node])
    for id in copy cover.ids_at[node] {
      var next: Int? = id
      while next is some(at) {
        next = split(graph, edit cover, edit tally, edit suspects, node, at)
      }
    }
  }

  var edges = List<(Int, Int)>()
  for node in 0..graph.node_count() {
    tally.count(cover, node)
    for other in tally.nodes {
      if node < other { edges.push((node, other)) }
    }
  }

  edges
}

fn maximal_cliques(elimination: Elimination) -> Cover {
  var cover = Cover(elimination.rows.size)
  for node in elimination.order.nodes {
    clique = (elimination.rows[node] + [node]).sorted()
    if cover.holder(clique) is none { cover.add(clique) }
  }

  cover
}

// Takes a node's wasted edges out of one clique. If what's left of them lies within another, it
// returns that one, where they may now be wasted too. Following those saves counting again for
// each.
fn split(
  graph: Graph,
  edit cover: Cover,
  edit tally: Tally,
  edit suspects: Suspects,
  node: Int,
  id: Int,
) -> Int? {
  kept = cover.cliques[id].filter(other => not tally.is_wasted(graph, node, other))
  if kept.size == cover.cliques[id].size { return none }

  others = cover.cliques[id].filter(other => other != node)
  tally.forget(cover.cliques[id])
  cover.drop(id)
  if cover.holder(others) is none { cover.add(others) } else { suspects.add_all(cover, others) }
  if cover.holder(kept) is some(holder) { return holder }

  tally.note(kept)
  cover.add(kept)
  none
}

// How many cliques one node shares with each other node. `nodes` has all those that share any.
type Tally { counts: List<Int>, nodes: List<Int> }

fn Tally.new(node_count: Size) -> Tally { Tally { counts: List.filled(node_count, 0), nodes: [] } }

fn Tally.count(edit self, cover: Cover, node: Int) {
  for other in @nodes { @counts[other] = 0 }
  @nodes.clear()
  for id in cover.ids_at[node] { @note(cover.cliques[id]) }
}

fn Tally.note(edit self, clique: [Int]) {
  for other in clique {
    if @counts[other] == 0 { @nodes.push(other) }
    @counts[other] += 1
  }
}

fn Tally.forget(edit self, clique: [Int]) {
  for other in clique { @counts[other] -= 1 }
}

fn Tally.is_wasted(self, graph: Graph, node: Int, other: Int) -> Bool {
  @counts[other] == 1 and other != node and not graph.has_edge(node, other)
}

// The nodes that have yet to be looked at. The cheapest go first, so that a hub waits until the
// other ends of its edges have been dealt with, and isn't looked at again for each of them.
type Suspects { by_cost: Heap<(Int, Int)>, is_waiting: List<Bool> }

fn Suspects.new(node_count: Size) -> Suspects {
  Suspects { by_cost: Heap(), is_waiting: List.filled(node_count, false) }
}

fn Suspects.add_all(edit self, cover: Cover, nodes: [Int]) {
  for node in nodes {
    if @is_waiting[node] { continue }
    @is_waiting[node] = true
    @by_cost.push((cover.ids_at[node].size, node), (a, b) => a < b)
  }
}

fn Suspects.pop(edit self) -> Int? {
  (_, node) = try @by_cost.pop((a, b) => a < b)
  @is_waiting[node] = false
  node
}
