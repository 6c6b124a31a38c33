// Checks that several scripts make. Each panics with what it expected.

import chordal { Completion, Graph, complete_in_order }
import ./timing { expect_quick }

pub fn expect_count(what: Str, found: Int, expected: Int) {
  if found != expected { panic("expected {expected} {what}, but found {found}") }
}

pub fn expect_at_most(what: Str, found: Int, most: Int) {
  if found > most { panic("expected at most {most} {what}, but found {found}") }
}

pub fn complete_in_time(name: Str, limit: Duration, work: fn() -> Completion) -> Completion {
  completion = expect_quick(name, work, _ => limit)
  Console.print("  {completion.fill.size.with_commas()} fill edges")
  completion
}

pub fn in_order(name: Str, graph: Graph, order: [Int], limit: Duration) -> Completion {
  complete_in_time(name, limit, () => complete_in_order(graph, order) catch e { panic("{e}") })
}

// It also checks that all of the new fill is at the edge's ends.
pub fn add_edge(name: Str, before: Completion, a: Int, b: Int, limit: Duration) -> Completion {
  after = complete_in_time("{name}, with ({a}, {b})", limit, () => {
    before.with_edge(a, b) catch e { panic("{e}") }
  })

  for (x, y) in after.fill {
    if not (before.structure.graph.has_edge(x, y) or x == a or x == b or y == a or y == b) {
      panic("expected new fill only at {a} or {b}, but found ({x}, {y})")
    }
  }

  after
}
