// Eliminates a graph's nodes one at a time. To eliminate a node is to join every two of its
// remaining neighbors, and then take it out.
//
// Those neighbors are only recorded as a clique. A node's own list catches up with its cliques when
// it's next asked for, so a hub costs nothing while the nodes around it are eliminated.

import ./covers { Cover }
import ./graphs { Graph }
import ./lex_bfs { Order }
import ./node_sets { NodeSet }

pub type Elimination {
  // The first `done` nodes of the order have been eliminated, and the rest remain.
  pub readonly order: Order,
  pub readonly done: Int,

  // Each node's remaining neighbors, as of its last update or its elimination.
  pub readonly rows: List<List<Int>>,

  // The cliques that eliminations have made, and how many had been made at each row's last update.
  made: Cover,
  made_at_update: List<Int>,
  scratch: NodeSet,
}

pub fn Elimination.new(graph: Graph) -> Elimination {
  node_count = graph.node_count()
  Elimination {
    order: Order(node_count),
    done: 0,
    rows: List.filled_by(node_count, node => copy graph.neighbors(node)),
    made: Cover(node_count),
    made_at_update: List.filled(node_count, 0),
    scratch: NodeSet(node_count),
  }
}

pub fn Elimination.remains(self, node: Int) -> Bool { @order.ranks[node] >= @done }

// Brings a remaining node's row up to date.
pub fn Elimination.update(edit self, node: Int) {
  @scratch.clear()
  for other in @rows[node] {
    if @order.ranks[other] >= @done { @scratch.add(other) }
  }

  for id in reverse @made.ids_at[node] {
    if id < @made_at_update[node] { break }
    for other in @made.cliques[id] {
      if other != node { @scratch.add(other) }
    }
  }

  @rows[node] = @scratch.nodes
  @made_at_update[node] = @made.cliques.size
}

pub fn Elimination.eliminate(edit self, node: Int) {
  @update(node)
  @rows[node].sort()

  // What remains of the node's own cliques lies within the new one.
  for id in copy @made.ids_at[node] { @made.drop(id) }
  @made.add(@rows[node])
  @order.move(node, @done)
  @done += 1
}
