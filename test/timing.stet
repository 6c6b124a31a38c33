// Times the scripts' calls.

import chordal { Completion }

// The work gets three tries, in case the machine stalls.
pub fn timed(name: Str, work: fn() -> Completion, limit: Duration = 10s) -> Completion {
  for _ in 0..3 {
    start = Clock.monotonic()
    completion = work()
    spent = Clock.monotonic() - start
    Console.print("{name}: {completion.fill.size.with_commas()} fill edges in {spent.ms()} ms")
    if spent < limit { return completion }
  }

  panic("{name} took too long")
}
