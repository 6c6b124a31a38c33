// Counts the cliques that one node shares with each of the others.

import ./covers { Cover }
import ./rising_lists { find_with_guess, is_rising }

// Until it has a node, each count is zero.
pub type Tally { pub readonly node: Int?, pub readonly counts: List<Int> }

pub fn Tally.new(cover: Cover) -> Tally {
  claim result.matches(cover)

  Tally { node: none, counts: List.filled(cover.ids_at.size, 0) }
}

// Changes to another node. Only the cliques that have just one of the two need counting, and on a
// mesh those are few, even for nodes that are in thousands.
pub fn Tally.move_to(edit self, cover: Cover, node: Int) {
  proved require @matches(cover), 0 <= node < @counts.size
  claim @describes(cover, node)
  claim never panics

  last = @node
  @add_unshared(cover, node, last, 1)
  if last is some(other) { @add_unshared(cover, other, node, -1) }
  @node = node
}

// Adds the change for each clique that has the node, and lacks the other.
fn Tally.add_unshared(edit self, cover: Cover, node: Int, other: Int?, change: Int) {
  proved require 0 <= node < cover.ids_at.size == @counts.size, change == 1 or change == -1
  proved require if other is some(at) { 0 <= at < @counts.size }
  proved require every count in @counts { 0 <= count <= 2 * cover.cliques.size }
  claim @gains_unshared(old self, cover, node, other, change, cover.cliques.size)
  claim never panics

  skipped: [Int] = if other is some(at) { cover.ids_at[at] } else { [] }
  var guess = 0
  spec var counted = 0
  for done, id in cover.ids_at[node] {
    invariant counted == if done == 0 { 0 } else { cover.ids_at[node][done - 1] + 1 }
    invariant @gains_unshared(old self, cover, node, other, change, counted)

    prove every at in counted..id { not cover.cliques[at].has(node) }
    if find_with_guess(skipped, id, guess) is some(at) {
      guess = at + 1
    } else {
      @add(cover.cliques[id], change)
    }

    spec counted = id + 1
  }

  prove every at in counted..cover.cliques.size { not cover.cliques[at].has(node) }
}

pub fn Tally.add(edit self, clique: [Int], change: Int) {
  proved require is_rising(clique)
  proved require every node in clique {
    0 <= node < @counts.size and Int.min_value() <= @counts[node] + change <= Int.max_value()
  }

  claim @changes(old self, clique, change)
  claim never panics

  for done, node in clique {
    invariant @changes(old self, clique[..done], change)

    @counts[node] += change
  }
}

pub spec fn Tally.matches(self, cover: Cover) -> Bool {
  if @node is some(node) { return @describes(cover, node) }
  @counts.size == cover.ids_at.size and every count in @counts { count == 0 }
}

pub spec fn Tally.describes(self, cover: Cover, node: Int) -> Bool {
  @node == node
    and 0 <= node < @counts.size == cover.ids_at.size
    and every other, count in @counts { count == cover.shared(node, other) }
}

pub spec fn Tally.changes(self, before: Tally, nodes: [Int], change: Int) -> Bool {
  @node == before.node and @counts.size == before.counts.size and every node, count in @counts {
    count == before.counts[node] + if nodes.has(node) { change } else { 0 }
  }
}

spec fn Tally.gains_unshared(
  self,
  before: Tally,
  cover: Cover,
  node: Int,
  other: Int?,
  change: Int,
  limit: Int,
) -> Bool {
  0 <= limit <= cover.cliques.size
    and @counts.size == before.counts.size
    and every each, count in @counts {
      count
        == before.counts[each]
          + if change > 0 {
            unshared_below(cover, node, each, other, limit)
          } else {
            -unshared_below(cover, node, each, other, limit)
          }
    }
}

// How many of the first cliques have both `a` and `b`, and lack the other.
spec fn unshared_below(cover: Cover, a: Int, b: Int, other: Int?, limit: Int) -> Int {
  require 0 <= limit <= cover.cliques.size
  claim 0 <= result <= limit

  cover.cliques[..limit].count(
    clique => clique.has(a) and clique.has(b) and not (other is some(node) and clique.has(node))
  )
}
