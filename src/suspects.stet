// The nodes that thinning has yet to check for wasted edges.

import ./covers { Cover }

// Those in the fewest cliques go first, so that a hub waits until the other ends of its edges have
// been dealt with, and isn't checked again for each of them.
pub type Suspects { by_cost: Heap<(Int, Int)>, pub readonly is_waiting: List<Bool> }
  claim every (_, node) in @by_cost.items() { 0 <= node < @is_waiting.size }
  claim every node, is_waiting in @is_waiting {
    not is_waiting or any entry in @by_cost.items() { entry.1 == node }
  }

pub fn Suspects.new(node_count: Size) -> Suspects {
  claim result.is_waiting.size == node_count

  Suspects { by_cost: Heap(), is_waiting: List.filled(node_count, false) }
}

pub fn Suspects.count(self) -> Size { @by_cost.size }

pub fn Suspects.add_all(edit self, cover: Cover, nodes: [Int]) {
  proved require cover.ids_at.size == @is_waiting.size
  proved require every node in nodes { 0 <= node < @is_waiting.size }
  claim @is_waiting.size == old @is_waiting.size
  claim every node: Int { @has(node) == ((old self).has(node) or nodes.has(node)) }
  claim never panics

  for node in nodes { @add(node, cover.ids_at[node].size) }
}

fn Suspects.add(edit self, node: Int, cost: Int) {
  proved require 0 <= node < @is_waiting.size
  claim @is_waiting == (old @is_waiting).with_item_at(node, true)

  if @is_waiting[node] { return }
  @is_waiting[node] = true
  @by_cost.push((cost, node), (a, b) => a < b)
}

pub fn Suspects.pop(edit self) -> Int {
  proved require @count() > 0
  claim 0 <= result < old @is_waiting.size
    and @is_waiting == (old @is_waiting).with_item_at(result, false)
  claim @count() < (old self).count()
  claim never panics

  (_, node) = @by_cost.pop((a, b) => a < b) else panic("there's a suspect")
  @is_waiting[node] = false
  node
}

pub spec fn Suspects.has(self, node: Int) -> Bool {
  0 <= node < @is_waiting.size and @is_waiting[node]
}
