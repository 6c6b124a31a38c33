// Clears most nodes of waste as a chordal graph's cliques are found, from the last node of a
// perfect order back. That takes far less than counting what each node shares with the others,
// since it looks at few cliques.
//
// The cliques form a tree. A node's own clique, of itself and its earlier neighbors, lies within
// one that we call its home. If any other has an edge of those, then so does one just below the
// home.

import ./covers { Cover }
import ./graphs { Graph }
import ./node_sets { NodeSet }
import ./orders { Order }
import ./rising_lists { is_subset }

// `homes[node]` is a clique, once the node has been recorded. `exits[id]` is the latest of that
// clique's nodes that isn't yet known to be at home there, so the exit's home is the clique above.
// These only say where to look, and no claim depends on them.
pub type Screen { pub readonly homes: List<Int?>, pub readonly exits: List<Int> }
  claim every node in @exits { 0 <= node < @homes.size }

pub fn Screen.new(node_count: Size) -> Screen {
  claim result.homes.size == node_count

  Screen { homes: List.filled(node_count, none), exits: [] }
}

// Notes where a node is at home. The nodes have to come latest first, or `is_clear` may miss some
// that are clear.
pub fn Screen.record_home(edit self, order: Order, cover: Cover, node: Int, own: [Int], home: Int) {
  proved require 0 <= node < @homes.size == order.nodes.size, 0 <= home < cover.cliques.size
  proved require every other in own { 0 <= other < @homes.size }
  claim @homes.size == old @homes.size and @exits.size >= cover.cliques.size
  claim never panics

  @homes[node] = home
  @exits.grow_to(cover.cliques.size, node)
  @exits[home] = own.max_by(other => if other == node { -1 } else { order.ranks[other] }) else node
}

// Whether each edge from the node to the rest of its own clique is the graph's, or is in a second
// clique. `seen` is only room to work in, and what it held before makes no difference.
pub fn Screen.is_clear(
  self,
  graph: Graph,
  cover: Cover,
  node: Int,
  own: [Int],
  home: Int,
  edit seen: NodeSet,
) -> Bool {
  proved require @homes.size == graph.node_count() == seen.is_member.size == cover.ids_at.size
  proved require @exits.size >= cover.cliques.size
  proved require 0 <= home < cover.cliques.size, own.has(node), is_subset(own, cover.cliques[home])
  claim seen.is_member.size == (old seen).is_member.size
  claim if result {
    every other in own { is_needed(graph, cover, node, other) }
  }

  claim never panics
  claim terminates

  seen.clear()
  seen.add(node)
  seen.add_all(graph.neighbors(node))
  var done = seen.skip_members(own, 0)
  for id in reverse cover.ids_at[node] {
    invariant every other in own[..done] { seen.nodes.has(other) }
    invariant every other in own {
      if seen.nodes.has(other) { is_needed(graph, cover, node, other) }
    }

    if done == own.size { break }
    if id == home or @homes[@exits[id]] != home { continue }

    // This clique has the node, and so does the home, which has all of `own` too.
    prove every other in own {
      if cover.cliques[id].has(other) { cover.shared(node, other) > 1 }
    } by {
      cover.shares_twice(home, id, node, other)  // These are the two cliques.
    }

    seen.add_all(cover.cliques[id])
    done = seen.skip_members(own, done)
  }

  done == own.size
}

pub spec fn is_needed(graph: Graph, cover: Cover, a: Int, b: Int) -> Bool {
  a == b or graph.joins(a, b) or cover.shared(a, b) > 1
}
