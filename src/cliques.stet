// A node and its earlier neighbors are a clique, which we call that node's own. Any clique lies
// within its latest node's own, so those are the only ones to look at.

part of chordal

// Returns each clique that no node could be added to, once, with its nodes in rising order. There
// are at most as many as there are nodes.
pub fn Structure.maximal_cliques(self) -> List<List<Int>> {
  claim every clique in result { @graph.is_maximal_clique(clique) and is_rising(clique) }
  claim result.size <= @graph.node_count()
  claim every j in 0..result.size, i in 0..j { result[i] != result[j] }
  claim every nodes: List<Int> {
    if nodes.size > 0 and @graph.is_clique(nodes) {
      any clique in result { is_subset(nodes, clique) }
    }
  }

  claim never panics
  claim terminates

  owners = @owners_of_maximal_cliques()
  cliques = owners.map(owner => @own_clique(owner))
  prove every i in 0..owners.size { @graph.is_maximal_clique(cliques[i]) } by {
    unabsorbed_is_maximal(self, owners[i], cliques[i])
  }

  prove every j in 0..owners.size, i in 0..j { cliques[i] != cliques[j] } by {
    prove cliques[i].has(owners[i]) and cliques[j].has(owners[j])
  }

  prove every nodes: List<Int> {
    if nodes.size > 0 and @graph.is_clique(nodes) {
      any clique in cliques { is_subset(nodes, clique) }
    }
  } by {
    owner = last_absorber(self, owner_of(self, nodes))
    prove owners.has(owner)
  }

  cliques
}

// Returns a clique with as many members as any, in rising order.
pub fn Structure.largest_clique(self) -> List<Int> {
  claim @graph.is_clique(result) and is_rising(result)
  claim every nodes: List<Int> {
    if @graph.is_clique(nodes) { nodes.size <= result.size }
  }

  claim never panics
  claim terminates

  owner = @forest.earlier.find_max_by(row => row.size) else return []
  clique = @own_clique(owner)
  prove every nodes: List<Int> {
    if @graph.is_clique(nodes) { nodes.size <= clique.size }
  } by {
    if nodes.size > 0 {
      other = owner_of(self, nodes)
      pigeonhole(nodes, node => node, @forest.earlier[other] + [other])
    }
  }

  clique
}

fn Structure.own_clique(self, owner: Int) -> List<Int> {
  require 0 <= owner < @graph.node_count()
  claim @graph.is_clique(result) and is_rising(result)
  claim result.size == @forest.earlier[owner].size + 1
  claim every node: Int { result.has(node) == @is_in_own_clique(owner, node) }

  with_node(@forest.earlier[owner], owner)
}

// A node's earlier neighbors are all in its parent's own clique. If they're the whole of it, then
// the node's own clique absorbs its parent's.
fn Structure.owners_of_maximal_cliques(self) -> List<Int> {
  claim is_rising(result)
  claim every node: Int {
    result.has(node) == (@graph.has_node(node) and not @is_absorbed(node))
  }

  var is_absorbed = List.filled(@graph.node_count(), false)
  for child, found in @forest.parents {
    invariant every node in 0..is_absorbed.size {
      is_absorbed[node] == any other in 0..child { @absorbs(other, node) }
    }

    parent = found else continue
    if @forest.earlier[child].size > @forest.earlier[parent].size { is_absorbed[parent] = true }
  }

  @graph.nodes().filter(node => not is_absorbed[node])
}

spec fn Structure.is_in_own_clique(self, owner: Int, node: Int) -> Bool {
  @graph.has_node(owner) and (node == owner or @forest.earlier[owner].has(node))
}

spec fn Structure.absorbs(self, child: Int, parent: Int) -> Bool {
  @graph.has_node(child)
    and @graph.has_node(parent)
    and @forest.parents[child] == parent
    and @forest.earlier[child].size > @forest.earlier[parent].size
}

spec fn Structure.is_absorbed(self, node: Int) -> Bool {
  any child in 0..@graph.node_count() { @absorbs(child, node) }
}

// A node whose own clique holds the given one.
spec fn owner_of(structure: Structure, clique: [Int]) -> Int {
  require clique.size > 0, structure.graph.is_clique(clique)
  claim structure.graph.has_node(result)
  claim every node in clique { structure.is_in_own_clique(result, node) }

  clique[latest_place(structure.order, clique)]
}

// A node that isn't absorbed, and whose own clique holds this node's.
spec fn last_absorber(structure: Structure, owner: Int) -> Int {
  require structure.graph.has_node(owner)
  decreases structure.graph.node_count() - structure.order.rank(owner)
  claim structure.graph.has_node(result) and not structure.is_absorbed(result)
  claim every node: Int {
    if structure.is_in_own_clique(owner, node) { structure.is_in_own_clique(result, node) }
  }

  nodes = structure.graph.nodes()
  child = nodes.find_where(other => structure.absorbs(other, owner)) else return owner
  earlier = structure.forest.earlier
  proof pigeonhole(earlier[child], node => node, earlier[owner] + [owner])
  prove is_subset(earlier[owner], earlier[child])
  last_absorber(structure, child)
}

proof fn unabsorbed_is_maximal(structure: Structure, owner: Int, clique: [Int]) {
  require structure.graph.has_node(owner), not structure.is_absorbed(owner)
  require structure.graph.is_clique(clique), clique.has(owner)
  require is_subset(structure.forest.earlier[owner], clique)
  require every node in clique { structure.is_in_own_clique(owner, node) }
  claim structure.graph.is_maximal_clique(clique)

  prove every other in 0..structure.graph.node_count() {
    not structure.graph.joins_all(other, clique)
  } by {
    extension_absorbs(structure, owner, other)
  }
}

// If a node is joined to all of an owner's clique, then so is its parent, unless that's the owner.
proof fn extension_absorbs(structure: Structure, owner: Int, other: Int) {
  require structure.graph.joins(other, owner)
  require structure.graph.joins_all(other, structure.forest.earlier[owner])
  decreases structure.order.rank(other)
  claim structure.is_absorbed(owner)

  earlier = structure.forest.earlier
  prove earlier[other].has(owner) and is_subset(earlier[owner], earlier[other])
  if structure.forest.parents[other] is some(parent) {
    if parent == owner {
      pigeonhole(earlier[owner] + [owner], node => node, earlier[other])
    } else {
      extension_absorbs(structure, owner, parent)
    }
  }
}
