// Checks `memory()` against the heap, by keeping many indexes under a limit that the runtime sets.

import shelfmark { Full, Index }
import tasks

const index_count = 200
const long_size = 200_000

// A list can have as much room again as it uses, and every index has a few small ones besides.
fn expect_holds_what_it_reports(make: fn() -> Index fails Full) {
  memory = make().memory()
  limits = tasks.Limits { memory: index_count * (2 * (memory.used + memory.free) + 16_000) }
  kept = tasks.isolated(limits: limits, () => List.filled_by(index_count, _ => make()).size)
  expect kept == index_count
}

test "a long mark's memory is given back once it's withdrawn" {
  long = "x".repeat(long_size)
  expect_holds_what_it_reports(() => {
    var index = Index.new()
    index.put(long, 1)
    index.remove(long)
    index.compact()
    index
  })
}
