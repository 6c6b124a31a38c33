// Finds a node of the least degree, which is its number of remaining neighbors, as an elimination
// goes on.

import ./elimination { Elimination }

// Nodes wait under a key that's no more than their degree, which is only worked out once they reach
// the front. An entry whose key has changed since stays in the heap, and is skipped.
pub type Queue { entries: Heap<(Int, Int)>, keys: List<Int>, is_exact: List<Bool> }
  claim @keys.size == @is_exact.size
  claim every (_, node) in @entries.items() { 0 <= node < @keys.size }

pub fn Queue.new(node_count: Size) -> Queue {
  claim result.keys.size == node_count
  claim every node in 0..node_count { result.has(node) and not result.is_exact[node] }

  var queue = Queue {
    entries: Heap(),
    keys: List.filled(node_count, 0),
    is_exact: List.filled(node_count, false),
  }

  for node in 0..node_count { queue.push(node, 0, is_exact: false) }

  queue
}

fn Queue.push(edit self, node: Int, key: Int, is_exact: Bool) {
  proved require 0 <= node < @keys.size
  claim @entries.size == old @entries.size + 1
  claim @is_exact == (old @is_exact).with_item_at(node, is_exact)
  claim @has(node) and @keeps(old self)

  @entries.push((key, node), (a, b) => a < b)
  @keys[node] = key
  @is_exact[node] = is_exact
}

// Takes out a node of the least degree, unless that's over `max_degree`, and updates its row.
pub fn Queue.pop(edit self, edit elimination: Elimination, max_degree: Int) -> Int? {
  proved require @tracks(elimination)
  claim @tracks(elimination) and elimination.only_updates(old elimination)
  claim every node in 0..@keys.size {
    if elimination.is_remaining(node) and (old self).has(node) { @has(node) or result == node }
  }

  claim if result is some(node) {
    elimination.is_remaining(node)
      and elimination.is_current(node)
      and @entries.size < old @entries.size
  }

  claim if result is none and max_degree == Int.max_value() { @entries.size == 0 }
  claim never panics
  claim terminates

  while @entries.peek() is some((key, node)) and key <= max_degree {
    invariant @tracks(elimination) and elimination.only_updates(old elimination)
    invariant @entries.size <= old @entries.size
    invariant every other in 0..@keys.size {
      if elimination.is_remaining(other) and (old self).has(other) { @has(other) }
    }

    decreases (@is_exact.count(is_exact => not is_exact), @entries.size)

    @entries.pop((a, b) => a < b)
    if key != @keys[node] or not elimination.remains(node) { continue }
    if @is_exact[node] { return node }
    elimination.update(node)
    @push(node, elimination.rows[node].size, is_exact: true)
  }

  none
}

// Has to follow each elimination, with the eliminated node's neighbors. They've each lost one
// neighbor, and are now joined to each other. Only those in `to_retry` are sure to come up again.
pub fn Queue.note_elimination(edit self, neighbors: [Int], to_retry: [Int]) {
  proved require every node in neighbors { 0 <= node < @keys.size }
  proved require every node in to_retry { 0 <= node < @keys.size }
  claim @keys.size == old @keys.size and every node in to_retry { @has(node) }
  claim every node in 0..@keys.size {
    @has(node) or neighbors.has(node) or not (old self).has(node)
  }

  claim every node, is_exact in @is_exact {
    is_exact == ((old @is_exact)[node] and not neighbors.has(node) and not to_retry.has(node))
  }

  claim never panics

  for node in neighbors {
    @keys[node] = max(@keys[node], neighbors.size) - 1
    @is_exact[node] = false
  }

  for node in to_retry { @push(node, @keys[node], is_exact: false) }
}

// How many entries there are, counting those that are out of date.
pub spec fn Queue.size(self) -> Int { @entries.size }

pub spec fn Queue.has(self, node: Int) -> Bool {
  0 <= node < @keys.size and @entries.items().has((@keys[node], node))
}

spec fn Queue.keeps(self, before: Queue) -> Bool {
  @keys.size == before.keys.size
    and every node in 0..@keys.size { @has(node) or not before.has(node) }
}

// Each key that's exact comes from a row that's still up to date.
pub spec fn Queue.tracks(self, elimination: Elimination) -> Bool {
  @keys.size == elimination.rows.size
    and every node, is_exact in @is_exact { not is_exact or elimination.is_current(node) }
}
