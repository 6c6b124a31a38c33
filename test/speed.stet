// Fails if a call takes far longer than the size of its graph and its answer would explain.

import chordal { Graph, recognize }
import random

const sample_size = 200_000

// Limits go by how long this machine now takes to sort, so a slow or a busy one gets longer.
fn time_to_sort(item_count: Size) -> Duration {
  var rng = random.new(1), items = List.filled_by(sample_size, item => (item, item))
  rng.shuffle(edit items)
  start = Clock.monotonic()
  items.sort()
  (Clock.monotonic() - start) * item_count / sample_size
}

// The work returns the size of its answer. It gets three tries, in case the machine stalls.
fn expect_quick(name: Str, graph_size: Size, work: fn() -> Size) {
  for _ in 0..3 {
    start = Clock.monotonic()
    answer_size = work()
    spent = Clock.monotonic() - start
    limit = time_to_sort(graph_size + answer_size) * 10
    Console.print("  {name.pad_end(16)} {spent.ms()} ms of {limit.ms()} ms")
    if spent <= limit { return }
  }

  panic("the last call took too long")
}

fn expect_quick_answers(name: Str, node_count: Size, edges: [(Int, Int)]) {
  Console.print("{name}: {node_count.with_commas()} nodes, {edges.size.with_commas()} edges")
  size = node_count + edges.size
  graph = Graph(node_count, edges)
  :chordal(structure) = recognize(graph) else panic("it's chordal")
  expect_quick("safe edges", size, () => structure.safe_edges().size)
}

// Variable 1 is live throughout. Variable 0 is live while there are temporaries that don't overlap,
// and then comes a chain in which each overlaps the next. No more than three are ever live at once.
fn long_lived_variable(temporaries: Size, chain: Size) {
  var edges: List<(Int, Int)> = [(0, 1), (0, 2), (1, 2)]
  for node in 3..2 + chain { edges.extend([(1, node), (node - 1, node)]) }
  for node in 2 + chain..2 + chain + temporaries { edges.extend([(0, node), (1, node)]) }
  expect_quick_answers("long-lived variable", 2 + chain + temporaries, edges)
}

fn main() { long_lived_variable(500, 100_000) }
