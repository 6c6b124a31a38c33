// Chooses which node to eliminate next, by its degree: its number of remaining neighbors.

import ./degree_queue { Queue }
import ./elimination { Elimination }
import ./graphs { Graph }
import ./order_fill { OrderFill }

// Always eliminates a node of the least degree, and of those the lowest.
pub fn eliminate_all(graph: Graph) -> Elimination {
  claim result.extends(graph) and result.done == graph.node_count()
  claim never panics
  claim terminates

  var elimination = Elimination(graph), queue = Queue(graph.node_count())
  for done in 0..graph.node_count() {
    invariant elimination.extends(graph) and elimination.done == done and queue.tracks(elimination)
    invariant every other in 0..graph.node_count() {
      if elimination.is_remaining(other) { queue.has(other) }
    }

    prove queue.has(elimination.order.nodes[done])
    node = queue.pop(edit elimination, max_degree: Int.max_value())
      else panic("each remaining node is in the queue")
    elimination.eliminate(node)
    queue.note_elimination(elimination.rows[node], to_retry: elimination.rows[node])
  }

  elimination
}

// Adds only edges that the given order would. A node of low degree may go ahead of its turn if it
// keeps to those, which saves making most of a poor order's waste just to take it out again.
pub fn eliminate_within(graph: Graph, allowed: OrderFill) -> Elimination {
  proved require allowed.describes(graph)
  claim result.extends(graph) and result.done == graph.node_count()
  claim keeps_within(graph, allowed, result)
  claim never panics
  claim terminates

  var run = Run {
    elimination: Elimination(graph),
    queue: Queue(graph.node_count()),
    last_gaps: List<(Int, Int)?>.filled(graph.node_count(), none),
  }

  for turn, due in allowed.order.nodes {
    invariant run.is_sound(graph, allowed) and run.has_reached(allowed, turn)

    if run.elimination.remains(due) { run.take_turn(graph, allowed, turn) }
  }

  prove run.elimination.done == graph.node_count() by {
    if run.elimination.done < graph.node_count() {
      prove run.elimination.is_remaining(run.elimination.order.nodes[run.elimination.done])
    }
  }

  take run.elimination
}

// An elimination within an order, while it's under way. A gap is two nodes that the order wouldn't
// join, so a node with a gap among its neighbors can't go ahead. `last_gaps[node]` is the one that
// last stopped it.
type Run { elimination: Elimination, queue: Queue, last_gaps: List<(Int, Int)?> }

// Eliminates the node that's due, after any that can go ahead of it.
fn Run.take_turn(edit self, graph: Graph, allowed: OrderFill, turn: Int) {
  proved require allowed.describes(graph), @is_sound(graph, allowed), @has_reached(allowed, turn)
  proved require 0 <= turn < graph.node_count(),
    @elimination.is_remaining(allowed.order.nodes[turn])
  claim @is_sound(graph, allowed) and @has_reached(allowed, turn + 1)
  claim never panics
  claim terminates

  due = allowed.order.nodes[turn]
  @elimination.update(due)

  // Without this margin, each node on a mesh's wide front would be tried after every elimination.
  max_degree = @elimination.rows[due].size * 7 / 8
  while @elimination.remains(due) {
    invariant @is_sound(graph, allowed) and @has_reached(allowed, turn)
    invariant @elimination.done <= graph.node_count()
    decreases graph.node_count() - @elimination.done

    node = @choose(graph, allowed, due, max_degree)

    // The node that's due comes first of those that remain, so the order would join its neighbors.
    prove @can_go(graph, allowed, node) by {
      prove every a in 0..graph.node_count(), b in 0..graph.node_count() {
        order_fill.closes(graph, allowed.order, node, a, b)
      }
    }

    @eliminate(graph, allowed, node)
  }
}

// Returns a node of at most this degree that can go ahead, or else the one that's due. Those that
// it passes over leave the queue, and may come back when one of their neighbors goes.
fn Run.choose(edit self, graph: Graph, allowed: OrderFill, due: Int, max_degree: Int) -> Int {
  proved require allowed.describes(graph), @is_sound(graph, allowed), @elimination.is_remaining(due)
  claim @is_sound(graph, allowed) and @elimination.only_updates(old @elimination)
  claim @elimination.is_remaining(result) and (result == due or @can_go(graph, allowed, result))
  claim never panics
  claim terminates

  loop {
    decreases @queue.size()

    node = @queue.pop(edit @elimination, max_degree) else due
    if node == due { return due }
    gap = allowed.find_gap(@elimination.rows[node]) else return node
    @last_gaps[node] = gap
  }
}

fn Run.eliminate(edit self, graph: Graph, allowed: OrderFill, node: Int) {
  proved require allowed.describes(graph), @is_sound(graph, allowed)
  proved require @elimination.is_remaining(node), @can_go(graph, allowed, node)
  claim @is_sound(graph, allowed) and @elimination.eliminates(old @elimination, node)
  claim never panics

  @elimination.eliminate(node)
  row = @elimination.rows[node]
  to_retry = @worth_trying(allowed, row)
  @queue.note_elimination(row, to_retry)
}

// Returns those of an eliminated node's neighbors that may now be able to go ahead. Searching all
// of each one's neighbors for a gap would take time for every pair of them, so we try just four.
//
// Two are its last gap, which still stops it while both remain. In case one has gone, the other two
// are from the row, all of which it's now joined to. Any of those would give the right answer, but
// the first and last in the order lie furthest apart, and so are likely to show a new gap.
fn Run.worth_trying(self, allowed: OrderFill, row: [Int]) -> List<Int> {
  proved require allowed.order.nodes.size == @elimination.rows.size
  proved require are_gaps(@elimination.rows.size, @last_gaps)
  proved require every node in row { 0 <= node < @last_gaps.size }
  claim every node in result { row.has(node) }
  claim never panics

  first = row.min_by(node => allowed.order.ranks[node]) else return []
  last = row.max_by(node => allowed.order.ranks[node]) else first
  row.filter(node => {
    (a, b) = @last_gaps[node] else return true
    allowed.find_gap([a, b, first, last].filter(other => @elimination.remains(other))) is none
  })
}

spec fn Run.is_sound(self, graph: Graph, allowed: OrderFill) -> Bool {
  @elimination.extends(graph)
    and keeps_within(graph, allowed, @elimination)
    and @queue.tracks(@elimination)
    and are_gaps(graph.node_count(), @last_gaps)
}

// Each node whose turn came before this one has gone.
spec fn Run.has_reached(self, allowed: OrderFill, turn: Int) -> Bool {
  every node: Int {
    if @elimination.is_remaining(node) { allowed.order.rank(node) >= turn }
  }
}

// The order would join every two of the node's remaining neighbors.
spec fn Run.can_go(self, graph: Graph, allowed: OrderFill, node: Int) -> Bool {
  every a: Int, b: Int {
    if a != b
        and @elimination.is_remaining(a)
        and @elimination.is_remaining(b)
        and @elimination.joins(node, a)
        and @elimination.joins(node, b) {
      order_fill.joins(graph, allowed.order, a, b)
    }
  }
}

spec fn are_gaps(node_count: Int, gaps: [(Int, Int)?]) -> Bool {
  gaps.size == node_count and every gap in gaps {
    if gap is some((a, b)) { 0 <= a < node_count and 0 <= b < node_count }
  }
}

pub spec fn keeps_within(graph: Graph, allowed: OrderFill, elimination: Elimination) -> Bool {
  every a: Int, b: Int {
    if elimination.joins(a, b) { order_fill.joins(graph, allowed.order, a, b) }
  }
}
