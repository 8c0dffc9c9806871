// Checks `memory()` against the heap, by keeping many indexes under a limit that the runtime sets.

import shelfmark { Full, Index, Loader, OutOfOrder, Range }
import tasks

const index_count = 30
const long_size = 200_000

// For the one index that is being changed.
const working_room = 12 * long_size

// A list can have as much room again as it uses, and every index has a few small ones besides.
fn expect_holds_what_it_reports(make: fn() -> Index fails Full | OutOfOrder) {
  memory = make().memory()
  allowance = 2 * (memory.used + memory.free) + 16_000
  limits = tasks.Limits { memory: index_count * allowance + working_room }
  kept = tasks.isolated(limits: limits, () => List.filled_by(index_count, _ => make()).size)
  expect kept == index_count
}

test "a long mark's memory is given back once it's withdrawn" {
  long = "x".repeat(long_size)
  expect_holds_what_it_reports(() => {
    var index = Index.new()
    index.put(long, 1)
    index.remove(long)
    index.compact()
    index
  })
}

test "no way of splitting or joining a long path leaves memory behind" {
  long = "x".repeat(long_size)
  marks = [long, each("", "xy", "y", long[..long_size / 2], long + "y")].sorted()
  (is_loaded, first) = (each(false, true), each(0, 1))
  expect_holds_what_it_reports(() => {
    var loader = Loader.new()
    if is_loaded {
      for mark in marks { loader.add(mark, 1) }
    }

    var index = loader.finish()
    for n in [first, 1 - first] { index.put(marks[n], 2) }
    for n in [first, 1 - first] { index.remove(marks[n]) }
    index
  })
}

test "withdrawing a range beside or around a long mark leaves no memory behind" {
  long = "x".repeat(long_size)
  expect_holds_what_it_reports(() => {
    var index = Index.new()
    for mark in ["x", long[..], "xy"] { index.put(mark, 1) }
    index.remove_range(Range.prefix("xy"))
    index.remove_range(Range.prefix("xx"))
    index
  })
}
