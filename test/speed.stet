// Fails if a call takes far longer than the size of its graph and its answer would explain.

import chordal { Graph, Structure, recognize }
import random
import ./shapes { renumbered, shuffled_nodes }
import ./timing { expect_quick, timed }

const sample_size = 200_000

// Limits go by how long this machine now takes to sort, so a slow or a busy one gets longer.
fn time_to_sort(item_count: Size) -> Duration {
  var rng = random.new(1), items = List.filled_by(sample_size, item => (item, item))
  rng.shuffle(edit items)
  (_, spent) = timed(() => items.sort())
  spent * item_count / sample_size
}

// The work returns the size of its answer.
fn expect_linear(name: Str, graph_size: Size, work: fn() -> Size) {
  _ = expect_quick("  {name}", work, answer_size => time_to_sort(graph_size + answer_size) * 20)
}

fn structure_of(node_count: Size, edges: [(Int, Int)]) -> Structure {
  graph = Graph(node_count, edges) catch e { panic("{e}") }
  :chordal(structure) = recognize(graph) else panic("it's chordal")
  structure
}

fn expect_quick_answers(name: Str, node_count: Size, edges: [(Int, Int)]) {
  Console.print("{name}: {node_count.with_commas()} nodes, {edges.size.with_commas()} edges")
  size = node_count + edges.size
  expect_linear("build, recognize", size, () => structure_of(node_count, edges).graph.node_count())

  structure = structure_of(node_count, edges)
  expect_linear("cliques", size, () => structure.maximal_cliques().size)
  expect_linear("coloring", size, () => structure.best_coloring().colors.size)
  expect_linear("independent set", size, () => structure.largest_independent_set().size)
  expect_linear("safe edges", size, () => structure.safe_edges().size)

  // This one makes several searches for each node.
  expect_linear("safe partners", size + 20 * node_count, () => structure.safe_partners(0).size)
}

// Variable 1 is live throughout. Variable 0 is live while there are temporaries that don't overlap,
// and then comes a chain in which each overlaps the next. No more than three are ever live at once.
fn long_lived_variable(temporaries: Size, chain: Size) {
  var edges: List<(Int, Int)> = [(0, 1), (0, 2), (1, 2)]
  for node in 3..2 + chain { edges.extend([(1, node), (node - 1, node)]) }
  for node in 2 + chain..2 + chain + temporaries { edges.extend([(0, node), (1, node)]) }
  expect_quick_answers("long-lived variable", 2 + chain + temporaries, edges)
}

// The numbers decide where the search starts, and which of a node's neighbors are looked at first.
type Numbering = as_built | reversed | last_node_first | shuffled

fn Numbering.numbers(self, edit rng: random.Rng, node_count: Size) -> List<Int> {
  nodes = List.filled_by(node_count, node => node)
  match self {
    :as_built => nodes
    :reversed => nodes.reversed()
    :last_node_first => nodes[1..] + [0]
    :shuffled => shuffled_nodes(edit rng, node_count)
  }
}

// A few hubs form a clique, and some of its parts have hundreds of leaves. Each hub is also joined
// to all of a long band, in which each node is joined to the `width` nodes before it.
fn hubs_with_bands(edit rng: random.Rng, width: Size, numbering: Numbering) {
  hub_count = 2 + rng.below(3)
  var hubs = List.filled_by(hub_count, hub => hub), edges = List<(Int, Int)>()
  for hub in hubs { edges.append(hubs[..hub].map(other => (other, hub))) }

  var node_count = hub_count
  for _ in 0..=rng.below(2) {
    rng.shuffle(edit hubs)
    part = hubs[..2 + rng.below(hub_count - 1)]
    for _ in 0..200 + rng.below(200) {
      edges.append(part.map(hub => (hub, node_count)))
      node_count += 1
    }
  }

  length = 2 * width + 30_000 / width
  for hub in hubs {
    // With its first node joined to every hub, few edges can safely be added to a band.
    edges.append(hubs.filter(other => other != hub).map(other => (other, node_count)))
    for node in node_count..node_count + length {
      edges.push((hub, node))
      for other in max(node_count, node - width)..node { edges.push((other, node)) }
    }

    node_count += length
  }

  expect_quick_answers(
    "{hub_count} bands of width {width}, {numbering.name}",
    node_count,
    renumbered(edges, numbering.numbers(edit rng, node_count)),
  )
}

fn main() {
  long_lived_variable(500, 100_000)

  var rng = random.new(1)
  for width in [1, 10, 800] {
    for numbering in Numbering.all { hubs_with_bands(edit rng, width, numbering) }
  }
}
