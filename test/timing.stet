// Times the scripts' calls.

import chordal { Graph, recognize }

// Returns the work's answer, and how long it took.
pub fn timed<T>(work: fn() -> T) -> (T, Duration) {
  start = Clock.monotonic()
  answer = work()
  (answer, Clock.monotonic() - start)
}

// The work gets three tries, in case the machine stalls. The limit is worked out after each, so it
// can go by the answer, and by how fast the machine is just then.
pub fn expect_quick<T>(name: Str, work: fn() -> T, limit_for: fn(T) -> Duration) -> T {
  for _ in 0..3 {
    (answer, spent) = timed(work)
    limit = limit_for(answer)
    Console.print("{name}: {spent.ms()} ms of {limit.ms()} ms")
    if spent < limit { return answer }
  }

  panic("{name} took too long")
}

// This is linear in a chordal graph's size, and so makes a yardstick.
pub fn time_to_recognize(graph: Graph) -> Duration {
  (is_chordal, spent) = timed(() => recognize(copy graph) is :chordal(_))
  if not is_chordal { panic("expected a chordal graph, but found a hole") }
  spent
}
