// Draws meshes, orders and added edges, and fails if a call takes far longer than its fill would
// explain. The yardstick is recognizing the completed graph, which is linear in its size.

import chordal { Completion, Graph, complete_in_order }
import random
import ./shapes {
  Edges, breadth_first, by_degree, graph_of, renumbered, shuffled_nodes, spokes, strip,
  wrap_columns, wrap_rows,
}
import ./timing { expect_quick, time_to_recognize }

const max_slowdown = 40

table Shape | width: Size | rows: Size {
  square    | 100         | 100
  wide      | 400         | 12
  ladder    | 2           | 1500
}

type Sweep = rows | degree | outward | inward | border | shuffled

fn draw_edge(edit rng: random.Rng, node_count: Size) -> (Int, Int) {
  node = rng.below(node_count)
  (node, (node + 1 + rng.below(node_count - 1)) % node_count)
}

// It may wrap either way, and have a few stray edges and hubs. A ladder always has a hub.
fn draw_mesh(edit rng: random.Rng, shape: Shape) -> Edges {
  size = shape.width * shape.rows
  var edges = strip(shape.width, shape.rows)
  if rng.below(2) == 0 { edges.append(wrap_rows(shape.width, shape.rows)) }
  if rng.below(2) == 0 { edges.append(wrap_columns(shape.width, shape.rows)) }
  for _ in 0..rng.below(3) { edges.push(draw_edge(edit rng, size)) }
  for hub in size..size + rng.below(2) + Int(shape is :ladder) {
    step = shape.width * (1 + rng.below(2))
    edges.append(spokes(hub, size / step, step))
  }

  edges
}

fn draw_order(edit rng: random.Rng, graph: Graph, sweep: Sweep) -> List<Int> {
  start = rng.below(graph.node_count())
  match sweep {
    :rows => graph.nodes()
    :degree => by_degree(graph)
    :outward => breadth_first(graph, [start])
    :inward => breadth_first(graph, [start]).reversed()
    :border => breadth_first(graph, by_degree(graph)[..400])
    :shuffled => shuffled_nodes(edit rng, graph.node_count())
  }
}

// The limit goes by how long this machine now takes, so a slow or a busy one gets longer.
fn expect_quick_for_its_fill(name: Str, work: fn() -> Completion) -> Completion {
  expect_quick(name, work, done => time_to_recognize(done.structure.graph) * max_slowdown + 200ms)
}

fn try_a_mesh(edit rng: random.Rng, shape: Shape, sweep: Sweep) {
  edges = draw_mesh(edit rng, shape)
  plain = graph_of(edges)
  numbers = if rng.below(2) == 0 {
    plain.nodes()
  } else {
    shuffled_nodes(edit rng, plain.node_count())
  }

  graph = graph_of(renumbered(edges, numbers))
  order = draw_order(edit rng, plain, sweep).map(node => numbers[node])
  completion = expect_quick_for_its_fill("{shape}, {sweep}", () => {
    complete_in_order(graph, order) catch e { panic("{e}") }
  })

  // An edge from the first node to go spans the most cliques.
  (a, b) = draw_edge(edit rng, graph.node_count())
  for end in [a, order[0]].filter(end => end != b) {
    _ = expect_quick_for_its_fill("  with ({end}, {b})", () => {
      completion.with_edge(end, b) catch e { panic("{e}") }
    })
  }
}

fn main() {
  var rng = random.new(1)
  for shape in Shape.all {
    for sweep in Sweep.all { try_a_mesh(edit rng, shape, sweep) }
  }
}
