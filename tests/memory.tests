// The memory that an index takes: that it's reused and compacted, that it stays near that of a
// fresh load, and that `memory()` agrees with the heap.

import random
import shelfmark { Full, Index, Loader, OutOfOrder, Range }
import tasks
import ./support/indexes { reloaded }
import ./support/marks { padded, sorted_unique }

test "an arrival takes the node that a withdrawal freed" {
  var index = Index.new()
  for n in 0..100 { index.put(padded(n, 20), 1) }
  before = index.memory()
  index.remove(padded(42, 20))
  expect index.memory().free > 0
  index.put("042 another book, v2", 2)
  expect index.memory() == before
}

test "free nodes don't pile up when marks keep changing in size" {
  var index = Index.new()
  for size in 200..4000 by 200 {
    for n in 0..50 { index.put(padded(n, size), 1) }
    for n in 0..50 { index.remove(padded(n, size)) }
    expect index.memory().used == Index.new().memory().used and index.memory().free < 66_000
  }
}

test "withdrawing a range compacts the index once over half of it is free" {
  var index = Index.new()
  for n in 0..200 { index.put(padded(n, 1000), u32(n)) }
  expect index.remove_range(Range.half_open("010", "090")) == 80 and index.memory().free > 80_000
  expect index.remove_range(Range.prefix("1")) == 100 and index.memory().free == 0
  expect index.count(Range.prefix("09")) == 10
}

// The last has a long mark beside each short one, so that one withdrawal can nearly empty a leaf.
type Scheme = shelved | counted | binary | scattered | prefixes | long | mixed

fn Scheme.mark(self, n: Size, edit rng: random.Rng) -> List<u8> {
  match self {
    :shelved => concat(["QA{n / 160}.{n / 4 % 40 * 17} K53 {1990 + n % 4}"])
    :counted => copy u32(n).be_bytes()[..]
    :binary => List.filled_by(rng.below(24), _ => u8(rng.below(2)))
    :scattered => List.filled_by(16, _ => u8(rng.below(256)))
    :prefixes => List.filled(n % 200, u8(n / 200))
    :long => List.filled_by(rng.between(100, 400), _ => u8(rng.below(4)))
    :mixed => concat(["{n / 2}", List.filled(n % 2 * rng.between(100, 300), u8('x'))])
  }
}

// How many percent larger a thinned index may be. A mark that's a prefix of many others takes a
// whole node until their leaf has plenty of room, where a loader fills that leaf.
fn Scheme.thinning_allowance(self) -> Int {
  if self == :prefixes { 70 } else { 30 }
}

type Order = rising | falling | shuffled

fn marks_in(order: Order, scheme: Scheme, seed: u64) -> List<List<u8>> {
  var rng = random.new(seed), marks = List<List<u8>>()
  for n in 0..1500 { marks.push(scheme.mark(n, edit rng)) }
  marks = sorted_unique(marks)
  match order {
    :rising => {}
    :falling => marks.reverse()
    :shuffled => rng.shuffle(edit marks)
  }

  marks
}

// Where leaves are cut depends on the order of the changes, so the two needn't be the same size.
fn expect_near_fresh(index: Index, percent_more: Int) {
  fresh = reloaded(index).memory().used
  expect index.memory().used <= fresh + fresh * percent_more / 100 + 128
}

fn expect_memory_follows_books(order: Order, scheme: Scheme, seed: u64) {
  marks = marks_in(order, scheme, seed)
  var filled = Index.new()
  for mark in marks { filled.put(mark, 1) }
  expect_near_fresh(filled, percent_more: 10)

  percent_more = scheme.thinning_allowance()
  for full in [reloaded(filled), filled] {
    var thinned = copy full
    for kept in [2, 4, 16, 64, 256] {
      for i, mark in marks {
        if i % kept != 0 { thinned.remove(mark) }
      }

      expect_near_fresh(thinned, percent_more)
    }

    var shortened = copy full
    for mark in marks {
      if mark.size > 16 { shortened.remove(mark) }
    }

    expect_near_fresh(shortened, percent_more)
  }
}

test "a filled or thinned index is about the size of a loaded one" {
  expect_memory_follows_books(each(Order.all), each(Scheme.all), 1)
}

test "so is one that's filled and thinned at random" (scheme: Scheme, seed: u64) {
  set_time_limit(120s)
  expect_memory_follows_books(:shuffled, scheme, seed)
}

test "so is one that's thinned by withdrawing ranges" {
  scheme = each(Scheme.all)
  var filled = Index.new()
  for mark in marks_in(:shuffled, scheme, 1) { filled.put(mark, 1) }

  marks = marks_in(:rising, scheme, 1)
  for full in [reloaded(filled), filled] {
    for gap in [2, 4, 16, 64, 256] {
      var thinned = copy full
      for first in 1..marks.size by gap {
        thinned.remove_range(
          Range.between(marks[first], marks[min(first + gap - 2, marks.size - 1)])
        )
      }

      expect thinned.size() == marks.size.ceil_div(gap)
      expect_near_fresh(thinned, scheme.thinning_allowance())
    }
  }
}

// This is the worst case that's known. The long mark keeps the leaf too full to move back up.
test "a thinned chain of prefixes takes no more than a small node for each mark" {
  var index = Index.new()
  for size in 1..200 { index.put("b".repeat(size), 1) }
  index.put("b".repeat(50) + "a".repeat(192), 1)
  for size in 50..200 { index.remove("b".repeat(size)) }
  expect index.memory().used <= reloaded(index).memory().used + 48 * index.size()
}

const index_count = 30
const long_size = 200_000

// For the one index that is being changed.
const working_room = 12 * long_size

// Checks `memory()` against the heap, by keeping many indexes under a limit that the runtime sets.
// A list can have as much room again as it uses, and every index has a few small ones besides.
fn expect_holds_what_it_reports(make: fn() -> Index fails Full | OutOfOrder) {
  memory = make().memory()
  allowance = 2 * (memory.used + memory.free) + 16_000
  limits = tasks.Limits { memory: index_count * allowance + working_room }
  kept = tasks.isolated(limits: limits, () => List.filled_by(index_count, _ => make()).size)
  expect kept == index_count
}

test "a long mark's memory is given back once it's withdrawn" {
  long = "x".repeat(long_size)
  expect_holds_what_it_reports(() => {
    var index = Index.new()
    index.put(long, 1)
    index.remove(long)
    index.compact()
    index
  })
}

test "no way of splitting or joining a long path leaves memory behind" {
  long = "x".repeat(long_size)
  marks = [long, each("", "xy", "y", long[..long_size / 2], long + "y")].sorted()
  (is_loaded, first) = (each(false, true), each(0, 1))
  expect_holds_what_it_reports(() => {
    var loader = Loader.new()
    if is_loaded {
      for mark in marks { loader.add(mark, 1) }
    }

    var index = loader.finish()
    for n in [first, 1 - first] { index.put(marks[n], 2) }
    for n in [first, 1 - first] { index.remove(marks[n]) }
    index
  })
}

test "withdrawing a range beside or around a long mark leaves no memory behind" {
  long = "x".repeat(long_size)
  expect_holds_what_it_reports(() => {
    var index = Index.new()
    for mark in ["x", long[..], "xy"] { index.put(mark, 1) }
    index.remove_range(Range.prefix("xy"))
    index.remove_range(Range.prefix("xx"))
    index
  })
}
