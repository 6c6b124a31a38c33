// Counts the cliques that one node shares with each of the others.

import ./covers { Cover }
import ./graphs { is_rising }

// `nodes` has each node whose count isn't zero.
pub type Tally { pub readonly counts: List<Int>, pub readonly nodes: List<Int> }
  claim every node in @nodes { 0 <= node < @counts.size }
  claim every node, count in @counts { count == 0 or @nodes.has(node) }

pub fn Tally.new(node_count: Size) -> Tally {
  claim result.counts.size == node_count

  Tally { counts: List.filled(node_count, 0), nodes: [] }
}

pub fn Tally.count(edit self, cover: Cover, node: Int) {
  proved require 0 <= node < cover.ids_at.size == @counts.size
  claim @describes(cover, node) and every other in @nodes { cover.links(node, other) }
  claim never panics

  for other in @nodes { @counts[other] = 0 }
  @nodes.clear()

  spec var counted = 0
  for done, id in cover.ids_at[node] {
    invariant @counts.size == cover.ids_at.size
    invariant counted == if done == 0 { 0 } else { cover.ids_at[node][done - 1] + 1 }
    invariant every other, count in @counts { count == shared_below(cover, node, other, counted) }

    prove every at in counted..id { not cover.cliques[at].has(node) }

    @note(cover.cliques[id])
    spec counted = id + 1
  }

  prove every at in counted..cover.cliques.size { not cover.cliques[at].has(node) }
}

pub fn Tally.note(edit self, clique: [Int]) {
  proved require is_rising(clique)
  proved require every node in clique {
    0 <= node < @counts.size and @counts[node] < Int.max_value()
  }

  claim @changes(old self, clique, 1)
  claim every node in @nodes { (old @nodes).has(node) or clique.has(node) }
  claim never panics

  for done, node in clique {
    invariant @changes(old self, clique[..done], 1)

    if @counts[node] == 0 { @nodes.push(node) }
    @counts[node] += 1
  }
}

pub fn Tally.forget(edit self, clique: [Int]) {
  proved require is_rising(clique)
  proved require every node in clique { 0 <= node < @counts.size and @counts[node] > 0 }
  claim @changes(old self, clique, -1)
  claim never panics

  for done, node in clique {
    invariant @changes(old self, clique[..done], -1)

    @counts[node] -= 1
  }
}

pub spec fn Tally.describes(self, cover: Cover, node: Int) -> Bool {
  @counts.size == cover.ids_at.size
    and every other, count in @counts { count == cover.shared(node, other) }
}

pub spec fn Tally.changes(self, before: Tally, nodes: [Int], change: Int) -> Bool {
  @counts.size == before.counts.size and every node, count in @counts {
    count == before.counts[node] + if nodes.has(node) { change } else { 0 }
  }
}

spec fn shared_below(cover: Cover, a: Int, b: Int, limit: Int) -> Int {
  require 0 <= limit <= cover.cliques.size
  claim 0 <= result <= limit

  cover.cliques[..limit].count(clique => clique.has(a) and clique.has(b))
}
