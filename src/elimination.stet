// Eliminates a graph's nodes one at a time. To eliminate a node is to join every two of its
// remaining neighbors, and then take it out.
//
// Those neighbors are only recorded as a clique. A node's own list catches up with its cliques when
// it's next asked for, so a hub costs nothing while the nodes around it are eliminated.

import ./covers { Cover }
import ./graphs { Graph }
import ./node_sets { NodeSet }
import ./orders { Order }
import ./rising_lists { is_rising, sort_uniquely }

pub type Elimination {
  // The first `done` nodes of the order have been eliminated, and the rest remain.
  pub readonly order: Order,
  pub readonly done: Int,

  // Each node's remaining neighbors, as of its last update or its elimination.
  pub readonly rows: List<List<Int>>,

  // The cliques that eliminations have made, and how many had been made at each row's last update.
  made: Cover,
  made_at_update: List<Int>,
  scratch: NodeSet,
}
  claim @has_sizes(@rows.size) and 0 <= @done <= @rows.size
  claim every node, row in @rows {
    every other in row { 0 <= other < @rows.size and other != node }
  }
  claim every clique in @made.cliques {
    every node in clique { @order.rank(node) >= @done }
  }
  claim every node in 0..@rows.size { @has_caught_up(node) }
  claim every a: Int, b: Int { @joins(a, b) == @joins(b, a) }
  claim every node in 0..@rows.size {
    if @order.rank(node) < @done { @has_gone(node) }
  }

pub fn Elimination.new(graph: Graph) -> Elimination {
  claim result.rows.size == graph.node_count() and result.done == 0
  claim every a: Int, b: Int { result.joins(a, b) == graph.joins(a, b) }
  claim never panics

  node_count = graph.node_count()
  Elimination {
    order: Order(node_count),
    done: 0,
    rows: List.filled_by(node_count, node => copy graph.neighbors(node)),
    made: Cover(node_count),
    made_at_update: List.filled(node_count, 0),
    scratch: NodeSet(node_count),
  }
}

pub fn Elimination.remains(self, node: Int) -> Bool {
  proved require 0 <= node < @rows.size
  claim result == @is_remaining(node)

  @order.ranks[node] >= @done
}

// Brings a remaining node's row up to date.
pub fn Elimination.update(edit self, node: Int) {
  proved require @is_remaining(node)
  claim @only_updates(old self) and @is_current(node)
  claim every other in @rows[node] { @is_remaining(other) }
  claim never panics

  spec before = self
  @scratch.clear()
  for done, other in @rows[node] {
    invariant @scratch.is_member.size == @rows.size
    invariant every found: Int {
      @scratch.nodes.has(found) == (@rows[node][..done].has(found) and @order.rank(found) >= @done)
    }

    if @order.ranks[other] >= @done { @scratch.add(other) }
  }

  for at, id in reverse @made.ids_at[node] {
    invariant @scratch.is_member.size == @rows.size
    invariant every found in @scratch.nodes {
      before.is_remaining(found) and before.joins(node, found)
    }

    invariant every other in @rows[node] {
      if before.is_remaining(other) { @scratch.nodes.has(other) }
    }

    invariant every seen in @made.ids_at[node][at..] {
      every other in @made.cliques[seen] { other == node or @scratch.nodes.has(other) }
    }

    if id < @made_at_update[node] { break }
    spec found_before = @scratch.nodes
    for done, other in @made.cliques[id] {
      invariant @scratch.is_member.size == @rows.size
      invariant every found: Int {
        @scratch.nodes.has(found)
          == (found_before.has(found) or (found != node and @made.cliques[id][..done].has(found)))
      }

      if other != node { @scratch.add(other) }
    }
  }

  prove every other: Int {
    @scratch.nodes.has(other) == (before.is_remaining(other) and before.joins(node, other))
  }

  @rows[node] = @scratch.nodes
  @made_at_update[node] = @made.cliques.size
  prove every a: Int, b: Int { @joins(a, b) == before.joins(a, b) }
}

pub fn Elimination.eliminate(edit self, node: Int) {
  proved require @is_remaining(node)
  claim @eliminates(old self, node)
  claim never panics

  @update(node)
  spec before = self
  sort_uniquely(edit @rows[node])

  // What remains of the node's own cliques lies within the new one.
  for done, id in copy @made.ids_at[node] {
    invariant @made.ids_at == before.made.ids_at and @made.cliques.size == before.made.cliques.size
    invariant every at, clique in @made.cliques {
      clique == if before.made.ids_at[node][..done].has(at) { [] } else { before.made.cliques[at] }
    }

    @made.drop(id)
  }

  spec dropped = @made
  @made.add(@rows[node])
  proof replaces_cliques(before.made, dropped, @made, node, @rows[node])
  @order.move(node, @done)
  @done += 1
  prove every other: Int {
    @is_remaining(other) == (before.is_remaining(other) and other != node)
  }

  prove every other in 0..@rows.size {
    if not before.is_remaining(other) { @order.rank(other) == before.order.rank(other) }
  }

  prove every other: Int {
    @rows[node].has(other) == (before.is_remaining(other) and before.joins(node, other))
  }

  prove every a: Int, b: Int {
    @joins(a, b) == (before.joins(a, b) or (a != b and @rows[node].has(a) and @rows[node].has(b)))
  }
}

// Returns the graph with all of a finished elimination's fill.
pub fn Elimination.filled_graph(self) -> Graph {
  proved require @done == @rows.size
  claim every a: Int, b: Int { result.joins(a, b) == @joins(a, b) }
  claim @perfect_order().is_perfect(result)
  claim never panics

  var edges = List<(Int, Int)>()
  for node, row in @rows {
    invariant every a: Int, b: Int { edges.has((a, b)) == (0 <= a < node and @rows[a].has(b)) }

    edges.append(row.map(other => (node, other)))
  }

  Graph(@rows.size, edges) catch _ { panic("each edge joins two nodes") }
}

// The neighbors that a node had when it went are a clique, and in this order they come before it.
pub fn Elimination.perfect_order(self) -> Order { @order.reversed() }

proof fn replaces_cliques(before: Cover, dropped: Cover, after: Cover, node: Int, row: [Int]) {
  require dropped.cliques.size == before.cliques.size, after.cliques == dropped.cliques + [row]
  require every id, clique in before.cliques {
    dropped.cliques[id] == if clique.has(node) { [] } else { clique }
  }

  require every other: Int {
    if other != node and before.links(node, other) { row.has(other) }
  }

  claim every a: Int, b: Int {
    if a != node and b != node {
      after.links(a, b) == (before.links(a, b) or (row.has(a) and row.has(b)))
    }
  }
}

// Whether this is one of the nodes that remain.
pub spec fn Elimination.is_remaining(self, node: Int) -> Bool { 0 <= @done <= @order.rank(node) }

// Whether two nodes are joined, or were when the first of them went.
pub spec fn Elimination.joins(self, a: Int, b: Int) -> Bool {
  0 <= a < @rows.size
    and 0 <= b < @rows.size
    and a != b
    and if @is_remaining(a) and @is_remaining(b) {
      @rows[a].has(b) or @made.links(a, b)
    } else if @order.rank(a) < @order.rank(b) {
      @rows[a].has(b)
    } else {
      @rows[b].has(a)
    }
}

pub spec fn Elimination.extends(self, graph: Graph) -> Bool {
  @rows.size == graph.node_count()
    and every a: Int, b: Int { @joins(a, b) or not graph.joins(a, b) }
}

// Whether a node's row has all of its remaining neighbors.
pub spec fn Elimination.is_current(self, node: Int) -> Bool {
  every other: Int {
    if @is_remaining(other) and @joins(node, other) { @rows[node].has(other) }
  }
}

pub spec fn Elimination.only_updates(self, before: Elimination) -> Bool {
  @rows.size == before.rows.size
    and @done == before.done
    and identical(@order, before.order)
    and (every a: Int, b: Int { @joins(a, b) == before.joins(a, b) })
    and every node in 0..@rows.size {
      if before.is_current(node) { @is_current(node) }
    }
}

pub spec fn Elimination.eliminates(self, before: Elimination, node: Int) -> Bool {
  0 <= node < @rows.size == before.rows.size
    and @done == before.done + 1
    and (every other: Int {
      @is_remaining(other) == (before.is_remaining(other) and other != node)
    })
    and (every other: Int {
      @rows[node].has(other) == (before.is_remaining(other) and before.joins(node, other))
    })
    and (every a: Int, b: Int {
      @joins(a, b) == (before.joins(a, b) or (a != b and @rows[node].has(a) and @rows[node].has(b)))
    })
    and every other in 0..@rows.size {
      if before.is_current(other) and not @rows[node].has(other) { @is_current(other) }
    }
}

spec fn Elimination.has_sizes(self, size: Int) -> Bool {
  size == @order.nodes.size == @made.ids_at.size == @made_at_update.size == @scratch.is_member.size
}

// The node's row has all that it shares with the cliques that were made before its last update.
spec fn Elimination.has_caught_up(self, node: Int) -> Bool {
  0 <= @made_at_update[node] <= @made.cliques.size and every id in 0..@made_at_update[node] {
    if @made.cliques[id].has(node) {
      every other in @made.cliques[id] { other == node or @rows[node].has(other) }
    }
  }
}

// An eliminated node's row is a clique of later nodes.
pub spec fn Elimination.has_gone(self, node: Int) -> Bool {
  is_rising(@rows[node])
    and (every other in @rows[node] { @order.rank(node) < @order.rank(other) })
    and every a in @rows[node], b in @rows[node] { a == b or @joins(a, b) }
}
