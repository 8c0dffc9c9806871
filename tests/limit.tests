// What README.md says about `max_bytes`, and the memory to allow for it.

import random
import shelfmark { Full, Index, Range }
import tasks
import ./support/marks { similar_marks }

const few_nodes = 8 << 10

test "a withdrawal that joins two long paths passes the limit" {
  var index = Index.new(max_bytes: 1_050_000)
  for size in [400, 1_048_956] { index.put("x".repeat(size), 1) }
  expect index.remove("x".repeat(400)) == 1
  expect index.memory().used == 1_114_144 and index.memory().free == 1_049_472
}

test "no change passes the limit by more than a sixteenth and a few nodes" (seed: u64) {
  var rng = random.new(seed), marks = similar_marks(edit rng, 150)
  max_bytes = rng.between(0, 1 << rng.between(8, 20))
  for _ in 0..20 {
    marks.push(List.filled(rng.between(0, max_bytes), u8(rng.below(2))))
  }

  var index = Index.new(max_bytes)
  for _ in 0..400 {
    (mark, before) = (marks[rng.below(marks.size)], index.memory().used)
    if index.get(mark) is none {
      _ = index.put(mark, 1) catch Full(_) { continue }
      expect index.memory().used <= max_bytes + mark.size / 16 + few_nodes
    } else {
      if rng.below(8) == 0 { index.remove_range(Range.prefix(mark)) }
      index.remove(mark)
      expect index.memory().used <= before + before / 16
    }

    expect index.memory().used <= max_bytes + max_bytes / 16 + few_nodes
  }
}

// This is the most that's known: each of the leaf's marks gets a node, and most get a leaf too.
test "an arrival that takes a whole leaf apart needs only a few KiB" {
  var index = Index.new()
  ending = each("", "a")
  for size in 1..=64 { index.put("x".repeat(size) + ending, 1) }
  before = index.memory().used
  index.put("x".repeat(400), 1)
  expect index.memory().used <= before + 400 + few_nodes
}

test "a full index can refuse a shorter mark, or a book that has just left" {
  var index = Index.new(max_bytes: 10_000)
  for n in 0..769 { index.put("QA{n} K53", u32(n)) }
  expect index.relabel("QA16 K53", "QA16 K5") fails Full { max_bytes: 10_000 }
  expect index.remove("QA16 K53") == 16
  expect index.put("QA16 K53", 16) fails Full { max_bytes: 10_000 }
}

// A task's limit counts the room that lists keep to grow into, so it's the larger allowance.
fn allowance(max_bytes: Size, longest: Size) -> tasks.Limits {
  tasks.Limits { memory: 2 * (max_bytes * 7 / 2 + 4 * longest + (256 << 10)) }
}

test "a full index keeps to the advised memory as freed blocks pile up" {
  max_bytes = each(2_000_000, 2_700_000)
  most_free = tasks.isolated(limits: allowance(max_bytes, 4000), () => {
    var index = Index.new(max_bytes), oldest = 0, next = 0, most = 0
    for size in [500, 1000, 2000, 4000] {
      // Each book that leaves makes room for larger ones, which can't reuse its block.
      for _ in 0..=index.size() {
        if index.size() > 0 {
          oldest += index.remove_range(Range.prefix(oldest.zero_pad(5)))
        }

        loop {
          _ = index.put(next.zero_pad(5).pad_end(size, 'x'), 1) catch Full(_) { break }
          next += 1
        }

        most = max(most, index.memory().free)
      }
    }

    index.compact()
    most
  })

  expect most_free > max_bytes * 9 / 10
}

test "so does one whose only long mark is split and joined" {
  long = "x".repeat(2_000_000)
  size = tasks.isolated(limits: allowance(2_200_000, long.size), () => {
    var index = Index.new(max_bytes: 2_200_000)
    index.put(long, 1)
    for cut in 400..100_000 by 10_000 {
      index.put(long[..cut], 2)
      index.remove(long[..cut])
    }

    index.size()
  })

  expect size == 1
}
