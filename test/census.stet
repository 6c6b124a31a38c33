// Gives every graph of up to seven nodes to `recognize`, and compares how many it accepts with the
// published counts of labeled chordal graphs (OEIS A058862).

import chordal { Graph, recognize }

const published = [(1, 1), (2, 2), (3, 8), (4, 61), (5, 822), (6, 18_154), (7, 617_675)]

fn count_accepted(node_count: Size) -> Int {
  var pairs = List<(Int, Int)>(), accepted = 0
  for b in 0..node_count {
    for a in 0..b { pairs.push((a, b)) }
  }

  for chosen in 0..1 << pairs.size {
    var edges = List<(Int, Int)>()
    for bit, pair in pairs {
      if ((chosen >> bit) & 1) == 1 { edges.push(pair) }
    }

    if recognize(Graph(node_count, edges)) is :chordal(_) { accepted += 1 }
  }

  accepted
}

fn main() {
  for (node_count, expected) in published {
    accepted = count_accepted(node_count)
    if accepted != expected {
      panic("accepted {accepted} of {node_count} nodes, not {expected}")
    }
  }
}
