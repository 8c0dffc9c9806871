// Compares the memory of an index that changed a book at a time with a fresh load of its books.

import random
import shelfmark { Index, Range }
import ./support/indexes { reloaded }

// The last has a long mark beside each short one, so that one withdrawal can nearly empty a leaf.
type Scheme = shelved | counted | binary | scattered | prefixes | long | mixed

fn Scheme.mark(self, n: Size, edit rng: random.Rng) -> List<u8> {
  match self {
    :shelved => concat(["QA{n / 160}.{n / 4 % 40 * 17} K53 {1990 + n % 4}"])
    :counted => copy u32(n).be_bytes()[..]
    :binary => List.filled_by(rng.below(24), _ => u8(rng.below(2)))
    :scattered => List.filled_by(16, _ => u8(rng.below(256)))
    :prefixes => List.filled(n % 200, u8(n / 200))
    :long => List.filled_by(rng.between(100, 400), _ => u8(rng.below(4)))
    :mixed => concat(["{n / 2}", List.filled(n % 2 * rng.between(100, 300), u8('x'))])
  }
}

// How many percent larger a thinned index may be. A mark that's a prefix of many others takes a
// whole node until their leaf has plenty of room, where a loader fills that leaf.
fn Scheme.thinning_allowance(self) -> Int {
  if self == :prefixes { 70 } else { 30 }
}

type Order = rising | falling | shuffled

fn marks_in(order: Order, scheme: Scheme, seed: u64) -> List<List<u8>> {
  var rng = random.new(seed), marks = List<List<u8>>()
  for n in 0..1500 { marks.push(scheme.mark(n, edit rng)) }
  marks.sort()
  marks.dedup()
  match order {
    :rising => {}
    :falling => marks.reverse()
    :shuffled => rng.shuffle(edit marks)
  }

  marks
}

// Where leaves are cut depends on the order of the changes, so the two needn't be the same size.
fn expect_near_fresh(index: Index, percent_more: Int) {
  fresh = reloaded(index).memory().used
  expect index.memory().used <= fresh + fresh * percent_more / 100 + 128
}

fn expect_memory_follows_books(order: Order, scheme: Scheme, seed: u64) {
  marks = marks_in(order, scheme, seed)
  var filled = Index.new()
  for mark in marks { filled.put(mark, 1) }
  expect_near_fresh(filled, percent_more: 10)

  percent_more = scheme.thinning_allowance()
  for full in [reloaded(filled), filled] {
    var thinned = copy full
    for kept in [2, 4, 16, 64, 256] {
      for i, mark in marks {
        if i % kept != 0 { thinned.remove(mark) }
      }

      expect_near_fresh(thinned, percent_more)
    }

    var shortened = copy full
    for mark in marks {
      if mark.size > 16 { shortened.remove(mark) }
    }

    expect_near_fresh(shortened, percent_more)
  }
}

test "a filled or thinned index is about the size of a loaded one" {
  expect_memory_follows_books(each(Order.all), each(Scheme.all), 1)
}

test "so is one that's filled and thinned at random" (scheme: Scheme, seed: u64) {
  set_time_limit(120s)
  expect_memory_follows_books(:shuffled, scheme, seed)
}

test "so is one that's thinned by withdrawing ranges" {
  scheme = each(Scheme.all)
  var filled = Index.new()
  for mark in marks_in(:shuffled, scheme, 1) { filled.put(mark, 1) }

  marks = marks_in(:rising, scheme, 1)
  for full in [reloaded(filled), filled] {
    for gap in [2, 4, 16, 64, 256] {
      var thinned = copy full
      for first in 1..marks.size by gap {
        thinned.remove_range(
          Range.between(marks[first], marks[min(first + gap - 2, marks.size - 1)])
        )
      }

      expect thinned.size() == marks.size.ceil_div(gap)
      expect_near_fresh(thinned, scheme.thinning_allowance())
    }
  }
}

// This is the worst case that's known. The long mark keeps the leaf too full to move back up.
test "a thinned chain of prefixes takes no more than a small node for each mark" {
  var index = Index.new()
  for size in 1..200 { index.put("b".repeat(size), 1) }
  index.put("b".repeat(50) + "a".repeat(192), 1)
  for size in 50..200 { index.remove("b".repeat(size)) }
  expect index.memory().used <= reloaded(index).memory().used + 48 * index.size()
}
