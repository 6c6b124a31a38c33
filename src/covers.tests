import random

test "tidying leaves just the cliques that each node is in" (seed: u32) {
  var rng = random.new(seed), cover = Cover(6)
  nodes = List.filled_by(6, node => node)
  for _ in 0..60 {
    cover.add(nodes.filter(_ => rng.below(2) == 0))
    cover.drop(rng.below(cover.cliques.size))
    is_due = cover.slack <= 0
    cover.tidy()

    ids = List.filled_by(cover.cliques.size, id => id)
    live = nodes.map(node => ids.filter(id => cover.cliques[id].has(node)))
    expect cover.ids_at == live or not is_due
  }
}

test "dropped cliques don't pile up" {
  var cover = Cover(3)
  for id in 0..1000 {
    cover.add([0, 1, 2])
    cover.drop(id)
    cover.tidy()
    expect cover.ids_at[0].size <= 2
  }
}
