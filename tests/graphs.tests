import chordal { BadEdge, Graph }
import sim
import tasks

test "edges have no direction, and repeats count once" {
  graph = Graph(4, [(2, 0), (0, 1), (1, 0), (0, 2)])
  expect graph.node_count() == 4
  expect graph.neighbors(0) == [1, 2] and graph.neighbors(2) == [0]
  expect graph.neighbors(3).is_empty()
  expect graph.has_edge(0, 2) and graph.has_edge(2, 0) and not graph.has_edge(1, 2)
}

test "a number that isn't a node has no edges" {
  graph = Graph(2, [(0, 1)])
  stranger = each(-1, 2, Int.min_value(), Int.max_value())
  expect not graph.has_edge(0, stranger) and not graph.has_edge(stranger, 0)
}

test "a bad edge is refused by name" {
  expect Graph(3, [(0, 1), (1, 3)]) fails :unknown_node(1, 3)
  expect Graph(3, [(-1, 1)]) fails :unknown_node(-1, 1)
  expect Graph(0, [(0, 0)]) fails :unknown_node(0, 0)
  expect Graph(3, [(2, 2)]) fails :self_loop(2)
}

test "of several bad edges, the first is the one that's named" {
  expect Graph(3, [(0, 1), (2, 2), (1, 3)]) fails :self_loop(2)
  expect Graph(3, [(0, 1), (3, 1), (2, 2)]) fails :unknown_node(3, 1)
}

fn panics_on_count(node_count: Int) -> Bool {
  sim.allow_panics(1)
  tasks.isolated(() => {
    _ = Graph(node_count, []) catch _ {}
  }) catch stop {
    return stop.reason is :panic
  }

  false
}

test "a negative count of nodes panics" { expect panics_on_count(-1) and not panics_on_count(0) }

test "adding an edge makes a new graph, and checks the edge" {
  graph = Graph(3, [(1, 2)])
  larger = graph.with_edge(1, 0).with_edge(0, 1)
  expect larger.neighbors(1) == [0, 2] and larger.neighbors(0) == [1]
  expect not graph.has_edge(0, 1)
  expect graph.with_edge(0, 3) fails :unknown_node(0, 3)
  expect graph.with_edge(1, 1) fails :self_loop(1)
}

test "a refusal says what's wrong with the edge" {
  expect "{BadEdge.self_loop(2)}" == "an edge joins node 2 to itself"
  expect "{BadEdge.unknown_node(1, 3)}"
    == "the edge (1, 3) has an end that isn't a node of the graph"
}
