// Compares each forecast with the withdrawal itself.

import random
import /tests/support/marks { Run, lone, similar_marks, sorted_unique }
import /tests/support/trees { built_from }

// Withdraws a book, and checks the bytes in use against what was foretold.
fn Tree.remove_as_forecast(edit self, mark: [u8]) {
  (foretold, most) = (@used_size_without(mark), @most_used_after_removal())
  expect @remove(mark) is not none
  expect @used_size() == foretold and foretold <= most
}

test "a forecast finds the bytes that a withdrawal leaves in use" (seed: u64, run: Run, size: u8) {
  var rng = random.new(seed)
  var marks =
    sorted_unique(similar_marks(edit rng, 200) + run.marks().map(mark => lone(mark, size)))

  // It's drained as it was loaded, and again after being filled a book at a time.
  var tree = built_from(marks)
  for is_filled in [false, true] {
    if is_filled {
      for mark in marks { _ = tree.put(mark, 1) }
    }

    rng.shuffle(edit marks)
    for mark in marks { tree.remove_as_forecast(mark) }
  }
}

test "a forecast foresees that joining two long paths takes more bytes" {
  var tree = Tree.new()
  (short, long) = (lone("", 400), lone("", 400 + (1 << 20) - 20))
  for mark in [short, long] { _ = tree.put(mark, 1) }
  before = tree.used_size()
  tree.remove_as_forecast(short)
  expect tree.used_size() > before + 60_000
}

test "a forecast of a mark that isn't there frees nothing" {
  var tree = Tree.new()
  for size in [400, 800] { _ = tree.put(lone("", size), 1) }
  absent = each(lone("", 0), lone("", 600), lone("", 900), lone("A"))
  expect tree.used_size_without(absent) == tree.used_size()
}

// Ranges leave nodes and leaves that single withdrawals would have tidied, and so do arrivals.
test "a forecast is right for every book, whatever has come and gone" (
  seed: u64,
  run: Run,
  size: u8,
) {
  var rng = random.new(seed), tree = Tree.new()
  marks = similar_marks(edit rng, 150) + run.marks().map(mark => lone(mark, rng.between(0, size)))
  for _ in 0..3 {
    for mark in marks {
      if rng.chance(0.5) { _ = tree.put(mark, 1) }
    }

    if tree.size == 0 { continue }
    first = rng.below(tree.size)
    tree.remove_stretch(first, rng.between(1, tree.size - first))
    for mark in marks {
      var twin = copy tree
      _ = twin.remove(mark)
      expect tree.used_size_without(mark) == twin.used_size()
    }
  }
}
