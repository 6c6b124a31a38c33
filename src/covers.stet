// Edges that are kept as the cliques that cover them, so that joining every two of k nodes takes k
// steps and not k squared.

import ./graphs { has_sorted }

// A clique's id is its place in `cliques`, and one that's dropped stays there with no nodes.
// `ids_at[node]` has each clique that the node was ever in. All of these lists are in rising order.
pub type Cover { pub readonly cliques: List<List<Int>>, pub readonly ids_at: List<List<Int>> }

pub fn Cover.new(node_count: Size) -> Cover {
  Cover { cliques: [], ids_at: List.filled(node_count, List<Int>()) }
}

pub fn Cover.add(edit self, take clique: List<Int>) {
  for node in clique { @ids_at[node].push(@cliques.size) }
  @cliques.push(clique)
}

pub fn Cover.drop(edit self, id: Int) { @cliques[id] = [] }

// Returns a clique that has all of these nodes, of which there's at least one.
pub fn Cover.holder(self, nodes: [Int]) -> Int? {
  rarest = nodes.min_by(node => @ids_at[node].size) else panic("there's a node")
  for id in reverse @ids_at[rarest] {
    if @cliques[id].size >= nodes.size and nodes.all(node => has_sorted(@cliques[id], node)) {
      return id
    }
  }

  none
}
