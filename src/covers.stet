// Edges that are kept as the cliques that cover them, so that joining every two of k nodes takes k
// steps and not k squared.

import ./rising_lists { find_with_guess, is_rising, is_subset }

// A clique's id is its place in `cliques`, and one that's dropped stays there with no nodes.
// `ids_at[node]` has each clique that the node is in, and those dropped since the last tidying. The
// next one is due once cliques with as many nodes as the `slack` have been dropped.
pub type Cover {
  pub readonly cliques: List<List<Int>>,
  pub readonly ids_at: List<List<Int>>,
  slack: i128 = 0,
}
  claim every clique in @cliques { is_rising(clique) }
  claim every ids in @ids_at { is_rising(ids) }
  claim every id, clique in @cliques {
    every node in clique { 0 <= node < @ids_at.size and @ids_at[node].has(id) }
  }

  claim every node, ids in @ids_at {
    every id in ids {
      0 <= id < @cliques.size and (@cliques[id].size == 0 or @cliques[id].has(node))
    }
  }

pub fn Cover.new(node_count: Size) -> Cover {
  claim result.cliques.size == 0 and result.ids_at.size == node_count

  Cover { cliques: [], ids_at: List.filled(node_count, List<Int>()) }
}

pub fn Cover.add(edit self, clique: [Int]) {
  proved require is_rising(clique), every node in clique { 0 <= node < @ids_at.size }
  claim @ids_at.size == old @ids_at.size and @cliques == old @cliques + [clique]

  for done, node in clique {
    invariant every other, ids in @ids_at {
      ids
        == if clique[..done].has(other) {
          (old @ids_at)[other] + [@cliques.size]
        } else {
          (old @ids_at)[other]
        }
    }

    @ids_at[node].push(@cliques.size)
  }

  @cliques.push(clique)
}

// Returns a clique that has all of these nodes, or else adds them as a new one and returns none.
pub fn Cover.take_in(edit self, nodes: [Int]) -> Int? {
  proved require nodes.size > 0, is_rising(nodes), every node in nodes { 0 <= node < @ids_at.size }
  claim takes_in(self, old self, nodes) and (result is none) != (old self).holds(nodes)
  claim if result is some(id) { 0 <= id < @cliques.size and is_subset(nodes, @cliques[id]) }
  claim never panics

  holder = @holder(nodes)
  if holder is none { @add(nodes) }
  holder
}

pub fn Cover.drop(edit self, id: Int) {
  proved require 0 <= id < @cliques.size
  claim @ids_at == old @ids_at and @cliques == (old @cliques).with_item_at(id, [])

  if @slack > 0 { @slack -= @cliques[id].size }
  @cliques[id] = []
}

// Clears the dropped cliques out of the nodes' lists, if they could be half of what's there.
pub fn Cover.tidy(edit self) {
  claim @cliques == old @cliques and @ids_at.size == old @ids_at.size
  claim never panics

  if @slack > 0 { return }
  for node in 0..@ids_at.size {
    invariant @ids_at.size == old @ids_at.size
    invariant every other, ids in @ids_at {
      is_rising(ids) and every id: Int {
        ids.has(id) == ((old @ids_at)[other].has(id) and (other >= node or @cliques[id].size > 0))
      }
    }

    prove every id in @ids_at[node] { 0 <= id < @cliques.size } by { prove @ids_at[node].has(id) }
    @ids_at[node].retain(id => not @cliques[id].is_empty())
  }

  @slack = @ids_at.sum(ids => i128(ids.size + 1))
}

// Returns a clique that has all of these nodes.
pub fn Cover.holder(self, nodes: [Int]) -> Int? {
  proved require nodes.size > 0, every node in nodes { 0 <= node < @ids_at.size }
  claim if result is some(id) { 0 <= id < @cliques.size and is_subset(nodes, @cliques[id]) }

  claim if result is none { not @holds(nodes) }
  claim never panics

  rarest = nodes.min_by(node => @ids_at[node].size) else panic("there's a node")

  // Cliques that follow each other tend to lack the same nodes, so each search starts where the
  // last one stopped.
  var from = 0
  for at, id in reverse @ids_at[rarest] {
    invariant every tried in @ids_at[rarest][at..] { not is_subset(nodes, @cliques[tried]) }

    from = first_lacked(@cliques[id], nodes, from, nodes.size)
      else first_lacked(@cliques[id], nodes, 0, from)
      else return id
  }

  none
}

// Returns the place of the first of `nodes[from..to]` that the clique lacks.
fn first_lacked(clique: [Int], nodes: [Int], from: Int, to: Int) -> Int? {
  proved require is_rising(clique), 0 <= from <= to <= nodes.size
  claim if result is some(at) { from <= at < to and not clique.has(nodes[at]) }
  claim if result is none {
    every at in from..to { clique.has(nodes[at]) }
  }

  claim never panics

  var guess = 0
  for at in from..to {
    found = find_with_guess(clique, nodes[at], guess) else return at
    guess = found + 1
  }

  none
}

pub spec fn Cover.holds(self, nodes: [Int]) -> Bool {
  any clique in @cliques { is_subset(nodes, clique) }
}

// The cover gains the clique, unless it holds it already.
pub spec fn takes_in(cover: Cover, before: Cover, clique: [Int]) -> Bool {
  cover.ids_at.size == before.ids_at.size
    and cover.cliques
      == if before.holds(clique) { before.cliques } else { before.cliques + [clique] }
}

// Whether some clique has both nodes, which may be the same.
pub spec fn Cover.links(self, a: Int, b: Int) -> Bool {
  any clique in @cliques { clique.has(a) and clique.has(b) }
}

// How many cliques have both nodes.
pub spec fn Cover.shared(self, a: Int, b: Int) -> Int {
  claim 0 <= result <= @cliques.size and (result > 0) == @links(a, b)

  @cliques.count(clique => clique.has(a) and clique.has(b))
}

pub proof fn Cover.shares_twice(self, this: Int, that: Int, a: Int, b: Int) {
  require 0 <= this < @cliques.size, 0 <= that < @cliques.size, this != that
  claim if @cliques[this].has(a)
      and @cliques[this].has(b)
      and @cliques[that].has(a)
      and @cliques[that].has(b) {
    @shared(a, b) > 1
  }
}
