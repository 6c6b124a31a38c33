// Slow and obvious answers, written from the definitions. They read a graph's edges, and use
// nothing else of the package.

import chordal { Graph }

pub fn all_nodes(graph: Graph) -> List<Int> { List.filled_by(graph.node_count(), node => node) }

// Returns every set of the graph's nodes, each in rising order.
pub fn subsets(graph: Graph) -> List<List<Int>> {
  nodes = all_nodes(graph)
  List.filled_by(1 << nodes.size, chosen => nodes.filter(node => ((chosen >> node) & 1) == 1))
}

pub fn is_clique(graph: Graph, nodes: [Int]) -> Bool {
  nodes.all(a => nodes.all(b => a == b or graph.has_edge(a, b)))
}

pub fn is_hole(graph: Graph, nodes: [Int]) -> Bool {
  if nodes.size < 4 or Set.of(nodes).size != nodes.size { return false }
  for i, node in nodes {
    if not graph.has_edge(node, nodes[(i + 1) % nodes.size]) { return false }
    if nodes.count(other => graph.has_edge(node, other)) != 2 { return false }
  }

  true
}

// Whether some of the nodes each have exactly two neighbors among them, and are in no triangle
// there. Such nodes form one or more holes.
pub fn has_hole(graph: Graph) -> Bool {
  subsets(graph).any(
    nodes => not nodes.is_empty() and nodes.all(node => {
      beside = nodes.filter(other => graph.has_edge(node, other))
      beside.size == 2 and not graph.has_edge(beside[0], beside[1])
    })
  )
}

pub fn is_maximal_clique(graph: Graph, nodes: [Int]) -> Bool {
  is_clique(graph, nodes)
    and not all_nodes(graph).any(other => nodes.all(node => graph.has_edge(other, node)))
}

pub fn maximal_cliques(graph: Graph) -> List<List<Int>> {
  subsets(graph).filter(nodes => not nodes.is_empty() and is_maximal_clique(graph, nodes))
}

pub fn clique_number(graph: Graph) -> Int {
  maximal_cliques(graph).map(clique => clique.size).max() else 0
}

pub fn is_independent(graph: Graph, nodes: [Int]) -> Bool {
  Set.of(nodes).size == nodes.size and nodes.all(a => nodes.all(b => not graph.has_edge(a, b)))
}

pub fn weight_of(nodes: [Int], weights: [Int]) -> i128 { nodes.sum(node => i128(weights[node])) }

pub fn heaviest_weight(graph: Graph, weights: [Int]) -> i128 {
  independent = subsets(graph).filter(nodes => is_independent(graph, nodes))
  independent.map(nodes => weight_of(nodes, weights)).max() else panic("the empty set is one")
}

// Joins every two remaining neighbors of each node in turn. Returns the edges that this adds, in
// rising order and with their lower nodes first.
pub fn fill_of_order(graph: Graph, order: [Int]) -> List<(Int, Int)> {
  var joined = all_nodes(graph).map(a => all_nodes(graph).map(b => graph.has_edge(a, b)))
  var fill = List<(Int, Int)>()
  for at, node in order {
    beside = order[at + 1..].filter(other => joined[node][other])
    for a in beside {
      for b in beside {
        if a < b and not joined[a][b] { fill.push((a, b)) }
        joined[a][b] = a != b
      }
    }
  }

  fill.sorted()
}

// Returns `a`, `b` and each node of a path between them that has no edge across it.
pub fn nodes_between(graph: Graph, a: Int, b: Int) -> List<Int> {
  var found = Set.of([a, b]), paths: List<List<Int>> = [[a]]
  while paths.pop() is some(path) {
    last = path.size - 1
    if path[last] == b { found.extend(path) }
    for next in graph.neighbors(path[last]) {
      if path[..last].all(node => node != next and not graph.has_edge(node, next)) {
        paths.push(path + [next])
      }
    }
  }

  found.keys().sorted()
}
