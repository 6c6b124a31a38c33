// A program that uses the package. It gives registers to the variables of a block of code, where
// two variables conflict if they're live at the same time.

import chordal { Graph, recognize }

// A variable is live on the lines `first..=last`.
data Variable { name: Text, first: Int, last: Int, use_count: Int }

const variables: List<Variable> = [
  Variable { name: "price", first: 1, last: 4, use_count: 3 },
  Variable { name: "count", first: 2, last: 3, use_count: 5 },
  Variable { name: "tax", first: 3, last: 6, use_count: 2 },
  Variable { name: "total", first: 5, last: 8, use_count: 4 },
  Variable { name: "receipt", first: 7, last: 9, use_count: 1 },
]

// A variable's node is its position in the list.
fn conflicts() -> Graph {
  var edges = List<(Int, Int)>()
  for i, a in variables {
    for j, b in variables[..i] {
      if a.first <= b.last and b.first <= a.last { edges.push((i, j)) }
    }
  }

  Graph(variables.size, edges)
}

fn names(nodes: [Int]) -> Text { nodes.map(node => variables[node].name).join(", ") }

fn report(graph: Graph) {
  match recognize(graph) {
    :hole(nodes) => Console.print("Not chordal: the loop {names(nodes)} has no edge across it")
    :chordal(structure) => {
      for clique in structure.maximal_cliques() { Console.print("Live together: {names(clique)}") }

      coloring = structure.best_coloring()
      for register in 0..coloring.color_count {
        holders = graph.nodes().filter(node => coloring.colors[node] == register)
        Console.print("Register {register}: {names(holders)}")
      }

      best = structure.heaviest_independent_set(variables.map(variable => variable.use_count))
      Console.print("With one register, keep: {names(best.nodes)} ({best.weight} uses)")
      for (a, b) in structure.safe_edges() { Console.print("Safe to add: {names([a, b])}") }
    }
  }
}

fn main() {
  graph = conflicts()
  report(graph)

  Console.print("\nIf price also conflicts with receipt:")
  report(graph.with_edge(0, 4))
}
