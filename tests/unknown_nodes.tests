// A question about a number that isn't a node has to panic, since any answer would mislead.

import chordal { Graph, Structure }
import sim
import tasks
import ./samples { structure_of }

type Question = neighbors | safe_edge_from | safe_edge_to | safe_edge_to_itself | safe_partners

fn panics(structure: Structure, question: Question, node: Int) -> Bool {
  sim.allow_panics(1)
  tasks.isolated(() => {
    match question {
      :neighbors => _ = structure.graph.neighbors(node)
      :safe_edge_from => _ = structure.is_safe_edge(node, 0)
      :safe_edge_to => _ = structure.is_safe_edge(0, node)
      :safe_edge_to_itself => _ = structure.is_safe_edge(node, node)
      :safe_partners => _ = structure.safe_partners(node)
    }
  }) catch stop {
    return stop.reason is :panic
  }

  false
}

test "a question panics on a number that isn't a node, and on no node" {
  structure = structure_of(Graph(4, [(0, 1), (1, 2)]))
  question = each(Question.all)
  for stranger in [-1, 4, Int.min_value(), Int.max_value()] {
    expect panics(structure, question, stranger)
  }

  for node in 0..4 { expect not panics(structure, question, node) }
}

test "every question panics if the graph has no nodes" {
  expect panics(structure_of(Graph(0, [])), each(Question.all), 0)
}
