import chordal { Graph, IndependentSet, Structure, WrongWeightCount }
import random
import ./model
import ./samples { each_small_structure, random_chordal_graph, structure_of }

fn path() -> Structure { structure_of(Graph(3, [(0, 1), (1, 2)])) }

fn expect_heaviest(structure: Structure, weights: [Int]) {
  heaviest = structure.heaviest_independent_set(weights) catch e { panic("{e}") }
  expect model.is_independent(structure.graph, heaviest.nodes) and heaviest.nodes.is_sorted()
  expect heaviest.weight == model.weight_of(heaviest.nodes, weights)
  expect heaviest.weight == model.heaviest_weight(structure.graph, weights)
}

test "the middle of a path is chosen only if it outweighs both ends" {
  expect path().heaviest_independent_set([2, 3, 2]) == IndependentSet { nodes: [0, 2], weight: 4 }
  expect path().heaviest_independent_set([2, 5, 2]) == IndependentSet { nodes: [1], weight: 5 }
  expect path().largest_independent_set() == [0, 2]
}

test "a node that adds no weight is left out" {
  expect path().heaviest_independent_set([0, -1, -7]) == IndependentSet { nodes: [], weight: 0 }
  expect structure_of(Graph(0, [])).heaviest_independent_set([]).nodes.is_empty()
}

test "extreme weights don't overflow" {
  most = Int.max_value()
  least = Int.min_value()
  expect path().heaviest_independent_set([most, most, most]).weight == 2 * i128(most)
  expect_heaviest(path(), [each(least, 0, most), each(least, 0, most), each(least, 0, most)])
}

test "each node needs one weight" {
  count = each(0, 2, 4)
  expect path().heaviest_independent_set(List.filled(count, 1)) fails WrongWeightCount {
    node_count: 3,
    weight_count,
  } and weight_count == count
}

test "on every small chordal graph, no subset is heavier or larger" {
  var rng = random.new(1)
  each_small_structure(6, structure => {
    node_count = structure.graph.node_count()
    expect_heaviest(structure, List.filled_by(node_count, _ => rng.below(8) - 1))

    largest = structure.largest_independent_set()
    expect model.is_independent(structure.graph, largest)
    expect largest.size == model.heaviest_weight(structure.graph, List.filled(node_count, 1))
  })
}

test "on larger chordal graphs, no subset is heavier" (seed: u32, weights: [Int; 11]) {
  var rng = random.new(seed)
  structure = structure_of(random_chordal_graph(edit rng, 11))
  expect_heaviest(structure, weights)
  expect_heaviest(structure, List.filled_by(11, _ => rng.below(100)))
}

test "a refusal says how many weights are needed" {
  refusal = WrongWeightCount { node_count: 3, weight_count: 2 }
  expect "{refusal}" == "expected a weight for each of 3 nodes, but got 2"
}
