# chordal
This Stet package recognizes chordal graphs, in which every loop of four or more nodes has an edge
across it. The conflict graphs of compilers, hierarchies and sparse equations are often chordal, and
on such a graph some hard problems can be solved exactly and quickly.

You give it a graph, and it returns either a *hole*, which is a loop with no edge across it, or a
checked *structure*. The structure gives you the maximal cliques, a best coloring, a heaviest
independent set and the edges that are safe to add. If your graph isn't chordal, the package can
[complete it](#completing-a-graph) by adding a few edges. Most of what it promises is
[proved](#what-is-proved-and-what-is-only-tested), and [a few inputs are slow](#speed).

## Recognizing a graph
Add the package to your project with `stet add PATH/TO/THIS/FOLDER graphs/chordal`. Then put this in
src/main.stet, and run it with `stet run src/main.stet`.

```stet
import graphs/chordal { Graph, recognize }

fn main() {
  // The nodes are 0 to 4: a triangle, with a tail of two edges.
  graph = Graph(5, [(0, 1), (1, 2), (2, 0), (2, 3), (3, 4)])
  match recognize(graph) {
    :hole(nodes) => Console.print("no edge crosses the loop {nodes}")
    :chordal(structure) => {
      Console.print("{structure.maximal_cliques()}")  // [[0, 1, 2], [2, 3], [3, 4]]
      Console.print("{structure.best_coloring().colors}")  // [0, 1, 2, 0, 1]

      best = structure.heaviest_independent_set([1, 2, 9, 5, 1])
      Console.print("{best.nodes} weighs {best.weight}")  // [2, 4] weighs 10
      Console.print("{structure.safe_edges()}")  // [(0, 3), (1, 3), (2, 4)]
    }
  }
}
```

demo/main.stet is a longer example, which gives registers to a program's variables. Build it with
`stet build demo/main.stet -o tmp/demo`.

## Calls
| Call | What it does |
|-|-|
| `Graph(node_count, edges)` | It makes an undirected graph on the nodes `0..node_count`, and counts a repeated edge once. It fails with `BadEdge` at the first edge that has an unknown end or joins a node to itself. |
| `graph.with_edge(a, b)` | It returns a copy with that edge added, and fails in the same ways. |
| `graph.node_count()`, `nodes()`, `neighbors(node)`, `has_edge(a, b)` | These say what's in the graph. |
| `recognize(graph)` | It returns `:chordal(structure)`, or `:hole(nodes)` with the nodes in order around the loop. |
| `complete(graph)` | It returns a completion. Its `fill` is edges that make the graph chordal, and its `structure` is that of the graph with them. |
| `complete_in_order(graph, order)` | It does the same, with only edges that eliminating in that order would add. It fails with `BadOrder` unless the order has each node once, even if the graph is chordal. |
| `completion.with_edge(a, b)` | It returns a completion of your graph with that edge, and carries the old fill over. It fails with `BadEdge`, as a graph does. |
| `structure.graph` | This is the graph that was recognized. |
| `structure.elimination_order()` | It returns an order in which each node's later neighbors form a clique. |
| `structure.maximal_cliques()` | It lists each clique that no node could be added to. |
| `structure.largest_clique()` | It returns a clique with as many members as any. |
| `structure.best_coloring()` | It returns `colors`, with one for each node, and their `color_count`. |
| `structure.heaviest_independent_set(weights)` | It returns the set's `nodes` and their total `weight`. It fails with `WrongWeightCount` unless there's one Int for each node. |
| `structure.largest_independent_set()` | It returns as many nodes as possible, of which no two are joined. |
| `structure.is_safe_edge(a, b)` | It says whether the graph lacks this edge, and would still be chordal with it. |
| `structure.safe_partners(node)`, `safe_edges()` | These list the safe edges at one node, or all of them. |

**Edges are safe one at a time.** Two safe edges may close a hole together, so after you add one,
call `recognize` on the new graph and ask again.

`neighbors`, `is_safe_edge` and `safe_partners` panic if they're given a number that isn't a node,
as a list does with a bad index. `Graph` panics on a negative count, and takes memory for every
node, so check a count that comes from outside.

## Completing a graph
To *eliminate* a node, as a sparse solver does, is to join every two of its remaining neighbors and
then take it out. The edges that this adds are the *fill*, and they make any graph chordal.

```stet
import graphs/chordal { Graph, complete, complete_in_order }

fn main() {
  // A square, with a tail at node 0.
  graph = Graph(5, [(0, 1), (1, 2), (2, 3), (3, 0), (0, 4)])
  completion = complete(graph)
  Console.print("{completion.fill}")  // [(1, 3)]
  Console.print("{completion.structure.elimination_order()}")  // [2, 4, 3, 1, 0]

  // This order would also add (1, 4), (2, 4) and (3, 4), which are waste.
  Console.print("{complete_in_order(graph, [0, 1, 2, 3, 4]).fill}")  // [(1, 3)]
}
```

The fill is *minimal*: without any one of its edges, the graph isn't chordal. It isn't always the
smallest possible. Eliminating your graph in the structure's order, which may differ from one that
you gave, adds exactly that fill. With no order, the package always eliminates a node with the
fewest remaining neighbors, and then takes out the waste.

**The structure's answers are about the completed graph.** Its colorings and independent sets are
valid for your original graph, but may not be the best there. Its cliques may use fill edges.

A `BadOrder` is `:wrong_length(entry_count, node_count)` if the length is wrong. Otherwise it's
`:unknown_node(entry)` or `:repeated_node(node)`, for the first entry that's at fault.

## Adding an edge to a completion
Completing afresh can reshuffle much of the fill. `with_edge` carries it over, and returns a new
completion that can take further edges. The old one stays as it was.

```stet
import graphs/chordal { Graph, complete }

fn main() {
  // A square, with a tail of two edges at node 2.
  first = complete(Graph(6, [(0, 1), (1, 2), (2, 3), (3, 0), (2, 4), (4, 5)]))
  Console.print("{first.fill}")  // [(1, 3)]

  // This edge isn't safe, so there's new fill at one of its ends.
  second = first.with_edge(0, 5)
  Console.print("{second.fill}")  // [(1, 3), (1, 5), (2, 5), (3, 5)]

  // This one was fill, and is now your own.
  Console.print("{second.with_edge(5, 2).fill}")  // [(1, 3), (1, 5), (3, 5)]
}
```

- If the edge was in your graph, nothing changes.
- If it was fill, it leaves the fill, and the structure stays as it was.
- If it's safe in the old structure, there's no new fill.
- Any other edge brings some new fill, and each new fill edge touches one of its ends.

**Some old fill may go, even for a safe edge,** since the fill stays minimal. If you add one
diagonal to a square, it no longer needs the other. All of the old fill stays whenever these rules
allow that. Otherwise the new fill goes at whichever end keeps more of the old, which isn't always
the most that could be kept. On a mesh little is lost, but an edge across a ring frees all the fill
that it crosses.

The result may differ from completing afresh, and an order that you gave earlier doesn't limit it.

A completion is read-only: code that changes one, moves a field out of one or builds one from parts
doesn't compile. To use up the fill, make your own list with `var mine = copy completion.fill`. A
pattern on a call's result moves its fields, so name the result first, and then write
`Completion { fill, structure } = completion`.

## What is proved and what is only tested
The compiler proves the rules below for every input. The terms that they're stated in, such as what
counts as a hole, are in src/definitions/.

**These are proved** of graphs and of recognizing them:
- Every call in the table of calls ends, and without a panic, given nodes that exist and a node
  count that isn't negative.
- A graph has exactly the edges that it was given. Only a bad edge is refused, and the `BadEdge`
  holds one of your edges that has the fault it names.
- `recognize` always gives the right verdict. A refusal shows a loop of at least four different
  nodes with no edge across it, and a graph that's accepted has no such loop.
- The search that `recognize` runs is a lexicographic breadth-first search.
- The same edges always give the same hole, structure or completion, whatever their order,
  directions and repeats, and even if one came later by `graph.with_edge`.

**These are proved** of a structure:
- Its elimination order has every node, and each one's later neighbors form a clique.
- The maximal cliques are all there, each once, with nothing else. No clique has more members than
  `largest_clique()`.
- No edge joins two nodes of one color. The coloring uses exactly as many colors as the largest
  clique has members, and no coloring has fewer.
- No edge joins two nodes of an independent set, its weight is their total, and no other such set is
  heavier (or, for the largest, larger). A `WrongWeightCount` holds the two counts.
- A missing edge is called safe if and only if the graph is still chordal with it, whether you ask
  about one edge or list them.

**These are proved** of a completion:
- Every graph has one. It's chordal, and is exactly your graph plus the fill. The fill has only
  edges that you lacked, in rising order, each once and with its lower node first.
- Without any one fill edge, the graph isn't chordal. A chordal graph gets no fill, and no fill
  joins two separate pieces.
- Eliminating your graph in the structure's order adds exactly the fill.
- `complete` and `complete_in_order` give the very structure that you'd get by adding the fill
  yourself and calling `recognize`.
- `complete_in_order` gives only fill that eliminating in your order would add. It refuses an order
  just when that doesn't have each node once, and the `BadOrder` holds the first fault.

**These are proved** of adding an edge to a completion:
- However many edges you add, the result is a completion of your graph with them, so the first three
  rules of a completion hold. Only a bad edge is refused, and the `BadEdge` names a fault that it
  has.
- An edge that was yours, was fill or was safe brings no new fill. Every new fill edge touches an
  end of the added one.
- An edge that was yours changes nothing. One that was fill is taken off that list, and nothing else
  changes.
- It makes no difference which end you name first.

**The proofs have limits.**
- They assume that memory doesn't run out, and that Stet's standard library keeps its own claims.
- They show that a call ends, but not how soon.
- They don't say which hole you're shown, which of several equally good answers you get, or how
  small a minimal fill is.
- They don't say how much of the old fill stays when you add an edge that was neither yours nor
  fill.
- After `completion.with_edge`, they don't say that the structure is the very one that `recognize`
  would give. Its answers are still proved right.

**A few things are checked on every call.** `neighbors`, `is_safe_edge` and `safe_partners` check
that they're given nodes. `recognize` also checks a hole before it returns one, and a completed
graph gets its structure from `recognize`. Both of those checks are proved to pass.

**These are only tested:**
- The definitions mean what the textbooks do. The answers are compared with brute force on every
  graph of up to six nodes, and the numbers of graphs accepted with the published ones, up to seven
  nodes. Completions of those small graphs are checked against a plain elimination.
- With no order, a node with the fewest remaining neighbors goes next, which leaves little fill on
  grids.
- An unsafe edge always brings some new fill, at the end that keeps more of the old. Old fill is
  lost only where no result could keep it all, which is compared with brute force on graphs of eight
  nodes.
- After `completion.with_edge`, the structure has the graph and the order that `recognize` would
  give.
- The compiler refuses a caller's code that changes a completion, builds one or moves its fill out.
  test/misuse.sh tries the ways.
- A question about a number that isn't a node panics, and so does a negative count of nodes.
- A `BadEdge` names the first bad edge, and each failure's message says what was wrong.
- Calls are quick. The scripts in test/ set time limits on large chordal graphs, meshes, rings and
  graphs with hubs, and check answers on up to a million nodes.

## Speed
These times were measured by hand, on one core. Recognition, cliques, coloring and independent sets
take about linear time. On a million nodes and ten million edges, recognizing took 2 s, and each of
the others 0.2 s. Completing a chordal graph takes about as long as recognizing it.

Otherwise, completing and adding an edge take time that goes by the fill, and completing a large
mesh needs 70 to 100 bytes for each fill edge. With no order, a 200 by 200 grid took 0.4 s for 1.1
million fill edges, and a 1,000 by 1,000 grid took 30 s for 56 million. Adding an edge to them took
0.4 s and 14 s. It takes under 30 s to complete a 200 by 200 torus row by row, to add an edge to it,
to complete a grid of that size with the fewest neighbors first, or to complete a ladder of 5,000
rungs and a hub in reversed breadth-first order.

Four kinds of input can be slow:
- **An order that makes tens of millions of fill edges can take minutes.** The risk is in one that
  starts with a 3D mesh's surface, takes a 3D mesh at random, or takes hubs early. The worst
  measured time is **311 s**, for 68 million fill edges on a 30 by 30 by 30 grid with the fewest
  neighbors first. That grid took 36 s in a random order, and 30,000 nodes with many hubs took 116 s
  breadth first. With no order, each took under 2 s.
- **The fill itself can be quadratic,** and then so are time and memory. A random graph of 20,000
  nodes and 60,000 edges got 25 million fill edges in 4 s, with no order. If two hubs share 10,000
  neighbors and your order starts with a hub, the only fill within it has 50 million.
- **Adding an edge is slower if it frees millions of fill edges.** Two 140 by 140 grids that meet
  only at two nodes were completed row by row, in step. Joining those nodes freed half of the 11
  million fill edges, and took 4 s.
- **`safe_edges` can take a minute on a few thousand nodes,** if many are each joined to much of one
  large clique, since it compares those in pairs. The worst measured time is **70 s**, to list 2,000
  edges for a clique of 2,000, with 2,000 more nodes that each miss a different member. A clique of
  200 with 5,000 more nodes joined to all of it took 62 s, and a clique of 20 with 20,000 more, each
  joined to a different half, took 9 s. A star, or a graph in many pieces, also has a quadratic
  number of safe edges. If you only need one node's, `safe_partners` took at most 0.2 s.
