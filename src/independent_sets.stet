// Frank's algorithm for a heaviest independent set.
//
// It puts a price on each node's own clique, so that the cliques that a node is in pay for its
// whole weight. An independent set has at most one node in each clique, so none weighs more than
// the total price. It then chooses a set that weighs exactly that.

part of chordal

// The nodes are in rising order. Their total weight may be too large for an Int.
pub data IndependentSet { nodes: List<Int>, weight: i128 }

pub data WrongWeightCount { node_count: Int, weight_count: Int }

WrongWeightCount is Shown {
  fn text(self) -> Text {
    "expected a weight for each of {@node_count} nodes, but got {@weight_count}"
  }
}

// Returns nodes of which no two are joined, with the greatest possible total of `weights[node]`. A
// node whose weight is zero or less is never chosen.
pub fn Structure.heaviest_independent_set(self, weights: [Int]) -> IndependentSet
    fails WrongWeightCount {
  claim fails == (weights.size != @graph.node_count())
  claim if fails WrongWeightCount { node_count, weight_count } {
    node_count == @graph.node_count() and weight_count == weights.size
  }

  claim if succeeds {
    @graph.is_independent(result.nodes) and is_rising(result.nodes)
  }

  claim if succeeds {
    every node in result.nodes { weights[node] > 0 }
  }

  claim if succeeds { result.weight == result.nodes.sum(node => weights[node]) }
  claim if succeeds {
    every nodes: List<Int> {
      if @graph.is_independent(nodes) { nodes.sum(node => weights[node]) <= result.weight }
    }
  }

  claim never panics
  claim terminates

  if weights.size != @graph.node_count() {
    fail WrongWeightCount { node_count: @graph.node_count(), weight_count: weights.size }
  }

  chosen = @choose_from_priced_cliques(@clique_prices(weights))
  prove every nodes: List<Int> {
    if @graph.is_independent(nodes) {
      nodes.sum(node => weights[node]) <= chosen.sum(node => weights[node])
    }
  } by {
    is_no_heavier(self, weights, nodes, chosen)
  }

  IndependentSet { weight: chosen.sum(node => i128(weights[node])), nodes: chosen }
}

// Returns as many nodes as possible of which no two are joined, in rising order.
pub fn Structure.largest_independent_set(self) -> List<Int> {
  claim @graph.is_independent(result) and is_rising(result)
  claim every nodes: List<Int> {
    if @graph.is_independent(nodes) { nodes.size <= result.size }
  }

  claim never panics
  claim terminates

  weights = List.filled(@graph.node_count(), 1)
  heaviest = @heaviest_independent_set(weights) catch _ { panic("each node has a weight") }
  heaviest.nodes
}

// From the latest node back, each one's own clique costs what's still unpaid of its weight.
fn Structure.clique_prices(self, weights: [Int]) -> List<Int> {
  proved require weights.size == @graph.node_count()
  claim result.size == weights.size
  claim every node in 0..weights.size { result[node] == price(self, weights, node) }

  var unpaid = weights.map(weight => max(weight, 0))
  for rank, node in reverse @order.nodes {
    invariant every other in 0..weights.size {
      from = max(rank, @order.rank(other) + 1)
      unpaid[other] == max(weights[other] - paid(self, weights, other, from), 0)
    }

    pay(edit unpaid, @forest.earlier[node], unpaid[node])
  }

  unpaid
}

fn pay(edit unpaid: [Int], nodes: [Int], amount: Int) {
  proved require is_rising(nodes)
  claim every node in 0..unpaid.size {
    unpaid[node]
      == if nodes.has(node) { max((old unpaid)[node] - amount, 0) } else { (old unpaid)[node] }
  }

  for node in nodes { unpaid[node] = max(unpaid[node] - amount, 0) }
}

// Chooses the owner of each clique that has a price, unless one of its members is chosen already.
fn Structure.choose_from_priced_cliques(self, prices: [Int]) -> List<Int> {
  proved require prices.size == @graph.node_count()
  claim @graph.is_independent(result) and is_rising(result)
  claim every node in result { prices[node] > 0 }
  claim every owner in 0..prices.size {
    if prices[owner] > 0 { @meets_own_clique(owner, result) }
  }

  var is_chosen = List.filled(prices.size, false)
  for rank, node in @order.nodes {
    invariant is_chosen.size == prices.size
    invariant every done in 0..prices.size {
      if @order.rank(done) < rank {
        is_chosen[done]
          == (prices[done] > 0 and not any other in @forest.earlier[done] { is_chosen[other] })
      }
    }

    is_chosen[node] = prices[node] > 0 and not @forest.earlier[node].any(other => is_chosen[other])
  }

  chosen = @graph.nodes().filter(node => is_chosen[node])
  prove every node in 0..prices.size { chosen.has(node) == is_chosen[node] } by {
    prove @graph.nodes()[node] == node
  }

  chosen
}
