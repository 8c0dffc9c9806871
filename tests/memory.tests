import shelfmark { Index, Range }
import ./support/marks { padded }

test "an arrival takes the node that a withdrawal freed" {
  var index = Index.new()
  for n in 0..100 { index.put(padded(n, 20), 1) }
  before = index.memory()
  index.remove(padded(42, 20))
  expect index.memory().free > 0
  index.put("042 another book, v2", 2)
  expect index.memory() == before
}

test "free nodes don't pile up when marks keep changing in size" {
  var index = Index.new()
  for size in 200..4000 by 200 {
    for n in 0..50 { index.put(padded(n, size), 1) }
    for n in 0..50 { index.remove(padded(n, size)) }
    expect index.memory().used == Index.new().memory().used and index.memory().free < 66_000
  }
}

test "withdrawing a range compacts the index once over half of it is free" {
  var index = Index.new()
  for n in 0..200 { index.put(padded(n, 1000), u32(n)) }
  expect index.remove_range(Range.half_open("010", "090")) == 80 and index.memory().free > 80_000
  expect index.remove_range(Range.prefix("1")) == 100 and index.memory().free == 0
  expect index.count(Range.prefix("09")) == 10
}
