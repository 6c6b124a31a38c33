# chordal
A Stet package that recognizes chordal graphs, in which every loop of four or more nodes has an edge
across it. Given a graph, it returns either a *hole*, which is a loop with no such edge, or a checked
structure. The structure gives exact answers to problems that are hard on other graphs: the maximal
cliques, a best coloring and a heaviest independent set. It also says which edges are safe to add.

Add it to a project with `stet add PATH/TO/THIS/FOLDER graphs/chordal`, and then:

```stet
import graphs/chordal { Graph, recognize }

fn main() {
  // The nodes are 0 to 4: a triangle, with a tail of two edges.
  graph = Graph(5, [(0, 1), (1, 2), (2, 0), (2, 3), (3, 4)])
  match recognize(graph) {
    :hole(nodes) => Console.print("no edge crosses the loop {nodes}")
    :chordal(structure) => {
      Console.print("{structure.maximal_cliques()}")  // [[0, 1, 2], [2, 3], [3, 4]]
      Console.print("{structure.best_coloring().colors}")  // [0, 1, 2, 0, 1]

      best = structure.heaviest_independent_set([1, 2, 9, 5, 1])
      Console.print("{best.nodes} weighs {best.weight}")  // [2, 4] weighs 10
      Console.print("{structure.safe_edges()}")  // [(0, 3), (1, 3), (2, 4)]
    }
  }
}
```

demo/main.stet is a longer example, which gives registers to a program's variables. Build it with
`stet build demo/main.stet -o tmp/demo`.

## Calls
| Call | What it returns |
|-|-|
| `Graph(node_count, edges)` | An undirected graph on the nodes `0..node_count`. A repeated edge counts once. It fails with `BadEdge` if an edge has an unknown end, or joins a node to itself. |
| `graph.with_edge(a, b)` | A copy with that edge added. It fails in the same ways. |
| `graph.node_count()`, `nodes()`, `neighbors(node)`, `has_edge(a, b)` | What's in the graph. |
| `recognize(graph)` | `:chordal(structure)`, or `:hole(nodes)` with the nodes in order around the loop. |
| `structure.graph` | The graph that was recognized. |
| `structure.elimination_order()` | An order in which each node's later neighbors form a clique. |
| `structure.maximal_cliques()` | Each clique that no node could be added to. |
| `structure.largest_clique()` | A clique with as many members as any. |
| `structure.best_coloring()` | `colors`, with one for each node, and their `color_count`. |
| `structure.heaviest_independent_set(weights)` | Its `nodes` and their total `weight`. It fails with `WrongWeightCount` unless there's one Int for each node. |
| `structure.largest_independent_set()` | As many nodes as possible, of which no two are joined. |
| `structure.is_safe_edge(a, b)` | Whether the graph lacks this edge, and would still be chordal with it. |
| `structure.safe_partners(node)`, `safe_edges()` | The safe edges at one node, or all of them. |

**Edges are safe one at a time.** Two safe edges may close a hole together, so after you add one,
call `recognize` on the new graph and ask again.

`neighbors`, `is_safe_edge` and `safe_partners` panic if they're given a number that isn't a node, as
a list does with a bad index. `Graph` panics on a negative count, and takes memory for every node, so
check a count that comes from outside.

## Speed
Recognition, cliques, coloring and independent sets take time linear in the graph's size, apart from
sorting and binary searches. `is_safe_edge` takes a few binary searches for each member of one
clique, and `safe_partners` asks it about every node.

`safe_edges` usually takes time that goes by the graph's size and the number of edges that it lists,
with each edge costing more where cliques are large. A star, or a graph in many pieces, has a
quadratic number of them, which takes that much memory too.

**It can also take quadratic time when it lists few edges,** if many nodes are each joined to a
different part of one large clique, since it compares those nodes in pairs. Take a clique of 20
nodes, and m more that are each joined to a different 10 of those. There are only 10m safe edges,
but listing them took 0.5 s, 2 s and 9 s for m of 5,000, 10,000 and 20,000. On the largest,
`safe_partners` took 4 ms for one node.

On a graph of a million nodes and ten million edges, numbered at random, one core took about 1 s to
build it, 2 s to recognize it, 0.2 s each for the cliques, the coloring and an independent set, and
2 s to list its million safe edges, in under 1 GB. test/large_graphs.stet times other shapes too.

## How far to trust it
The claims use the definitions in src/definitions.stet.

**Proved,** for every graph and all weights:
- A graph has exactly the edges that it was given, and only a bad edge is refused.
- A `BadEdge` holds one of your edges that has the fault it names, and a `WrongWeightCount` holds
  the two counts.
- `recognize` always reaches a verdict, and it's the right one. A refusal shows a loop of at least
  four different nodes with no edge across it, and a graph that's accepted has no such loop.
- The search that `recognize` runs is lexicographic: the first visited node to be joined to just one
  of two waiting nodes puts that one ahead.
- The order of the edges, their directions and their repeats make no difference, and nor does adding
  one later by `with_edge`. You get the identical hole or structure, from which every other answer
  is worked out.
- The structure's elimination order has every node, and each one's later neighbors form a clique.
- The maximal cliques are all there, each once, with nothing else. No clique is larger than the
  largest one.
- No edge joins two nodes of one color. The coloring uses exactly as many colors as the largest
  clique has members, and no coloring has fewer.
- No edge joins two nodes of an independent set, its weight is their total, and no other such set is
  heavier (or, for the largest, larger).
- A missing edge is called safe if and only if the graph is still chordal with it, whether you ask
  about one edge or list them.
- Every call in the table above ends, and without a panic, given nodes that exist and a count that
  isn't negative.

**Where the proofs stop.** They assume that memory doesn't run out, and that Stet's standard library
keeps its own claims. They show that a call ends, but not how soon. They don't say which hole you're
shown, or which of several equally good answers you get.

**Checked on every call:** `neighbors`, `is_safe_edge` and `safe_partners` check that they're given
nodes. `recognize` also checks a hole before it returns one, and that check is proved to pass.

**Only tested:**
- That the definitions mean what the textbooks do. The answers are compared with brute force on
  every graph of up to six nodes, and the numbers of graphs accepted with the published ones, up to
  seven nodes.
- That those three calls panic on a number that isn't a node.
- The messages of `BadEdge` and `WrongWeightCount`.
- The speeds above. test/speed.stet sets time limits on chordal graphs with hubs and large cliques.
  test/large_graphs.stet checks answers on graphs of up to a million nodes, some with a hole deep
  inside, and only prints their times.
