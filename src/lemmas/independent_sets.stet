// Why no independent set is heavier than the one that's chosen.

part of chordal

spec fn Structure.meets_own_clique(self, owner: Int, nodes: [Int]) -> Bool {
  any node in nodes { @is_in_own_clique(owner, node) }
}

// The total price of the cliques that a node is in, among those whose owners rank `from` or later.
spec fn paid(structure: Structure, weights: [Int], node: Int, from: Int) -> Int {
  decreases weights.size - from
  claim result >= 0

  if not 0 <= from < weights.size == structure.graph.node_count() { return 0 }
  owner = structure.order.nodes[from]
  cost = max(weights[owner] - paid(structure, weights, owner, from + 1), 0)
  paid(structure, weights, node, from + 1)
    + if structure.is_in_own_clique(owner, node) { cost } else { 0 }
}

spec fn price(structure: Structure, weights: [Int], owner: Int) -> Int {
  require 0 <= owner < weights.size

  max(weights[owner] - paid(structure, weights, owner, structure.order.rank(owner) + 1), 0)
}

// Each node's weight is paid in full, and no more than that if its own clique has a price.
proof fn is_paid_for(structure: Structure, weights: [Int], node: Int, from: Int) {
  require weights.size == structure.graph.node_count(), structure.graph.has_node(node)
  require 0 <= from <= structure.order.rank(node)
  decreases weights.size - from
  claim weights[node] <= paid(structure, weights, node, from)
  claim if price(structure, weights, node) > 0 {
    weights[node] == paid(structure, weights, node, from)
  }

  if from < structure.order.rank(node) { is_paid_for(structure, weights, node, from + 1) }
}

// A clique pays its price to an independent set once at most.
proof fn pays_once(structure: Structure, weights: [Int], nodes: [Int], rank: Int) {
  require 0 <= rank < weights.size == structure.graph.node_count()
  require structure.graph.is_independent(nodes)
  decreases nodes.size

  spec owner = structure.order.nodes[rank]
  claim nodes.sum(node => paid(structure, weights, node, rank))
    == nodes.sum(node => paid(structure, weights, node, rank + 1))
      + if structure.meets_own_clique(owner, nodes) { price(structure, weights, owner) } else { 0 }

  if nodes.size > 0 {
    rest = nodes[..nodes.size - 1]
    pays_once(structure, weights, rest, rank)
    prove not (structure.is_in_own_clique(owner, nodes[nodes.size - 1])
      and structure.meets_own_clique(owner, rest))
  }
}

spec fn meets_every_priced_clique(structure: Structure, weights: [Int], nodes: [Int]) -> Bool {
  every owner in 0..weights.size {
    if price(structure, weights, owner) > 0 { structure.meets_own_clique(owner, nodes) }
  }
}

proof fn is_paid_no_more(
  structure: Structure,
  weights: [Int],
  nodes: [Int],
  chosen: [Int],
  from: Int,
) {
  require 0 <= from <= weights.size == structure.graph.node_count()
  require structure.graph.is_independent(nodes), structure.graph.is_independent(chosen)
  require meets_every_priced_clique(structure, weights, chosen)
  decreases weights.size - from
  claim nodes.sum(node => paid(structure, weights, node, from))
    <= chosen.sum(node => paid(structure, weights, node, from))

  if from < weights.size {
    is_paid_no_more(structure, weights, nodes, chosen, from + 1)
    pays_once(structure, weights, nodes, from)

    // The chosen set is paid this price whenever there is one.
    pays_once(structure, weights, chosen, from)
  }
}

proof fn is_no_heavier(structure: Structure, weights: [Int], nodes: [Int], chosen: [Int]) {
  require weights.size == structure.graph.node_count()
  require structure.graph.is_independent(nodes), structure.graph.is_independent(chosen)
  require meets_every_priced_clique(structure, weights, chosen)
  require every node in chosen { price(structure, weights, node) > 0 }
  claim nodes.sum(node => weights[node]) <= chosen.sum(node => weights[node])

  is_paid_no_more(structure, weights, nodes, chosen, 0)
  prove every node in nodes { weights[node] <= paid(structure, weights, node, 0) } by {
    is_paid_for(structure, weights, node, 0)
  }

  prove every node in chosen { weights[node] == paid(structure, weights, node, 0) } by {
    is_paid_for(structure, weights, node, 0)
  }
}
