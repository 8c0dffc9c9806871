import shelfmark { Full, Index, Loader, Range }
import ./support/marks { padded }

test "an arrival takes the node that a withdrawal freed" {
  var index = Index.new()
  for n in 0..100 { index.put(padded(n, 20), 1) }
  before = index.memory()
  index.remove(padded(42, 20))
  expect index.memory().free > 0
  index.put("042 another book, v2", 2)
  expect index.memory() == before
}

test "free nodes don't pile up when marks keep changing in size" {
  var index = Index.new()
  for size in 200..4000 by 200 {
    for n in 0..50 { index.put(padded(n, size), 1) }
    for n in 0..50 { index.remove(padded(n, size)) }
    expect index.memory().used == Index.new().memory().used and index.memory().free < 66_000
  }
}

test "a full index refuses arrivals, and still lets books move and leave" {
  var index = Index.new(max_bytes: 1000)
  for n in 0..4 { index.put(padded(n, 200), 1) }
  before = index.memory()
  expect index.put(padded(4, 200), 1) fails Full { max_bytes: 1000 }
  expect index.size() == 4 and index.get(padded(4, 200)) is none and index.memory() == before
  expect index.put(padded(3, 200), 2) == 1 and index.remove(padded(0, 200)) == 1
  expect index.put(padded(4, 200), 1) is none
}

test "a full index lets a range leave, and arrivals take its room" {
  var index = Index.new(max_bytes: 1000)
  for n in 0..4 { index.put(padded(n, 200), 1) }
  expect index.put(padded(4, 200), 1) fails Full { max_bytes: 1000 }
  expect index.remove_range(Range.half_open("001", "003")) == 2
  for n in 4..6 { expect index.put(padded(n, 200), 1) is none }
}

test "withdrawing a range compacts the index once over half of it is free" {
  var index = Index.new()
  for n in 0..200 { index.put(padded(n, 1000), u32(n)) }
  expect index.remove_range(Range.half_open("010", "090")) == 80 and index.memory().free > 80_000
  expect index.remove_range(Range.prefix("1")) == 100 and index.memory().free == 0
  expect index.count(Range.prefix("09")) == 10
}

test "a loader keeps to its limit, and passes it on" {
  var loader = Loader.new(max_bytes: 1000)
  for n in 0..4 { loader.add(padded(n, 200), 1) }
  expect loader.add(padded(4, 200), 1) fails Full { max_bytes: 1000 }
  loader.add("004", 2)
  var index = loader.finish()
  expect index.size() == 5 and index.get("004") == 2
  expect index.put(padded(5, 200), 1) fails Full { max_bytes: 1000 }
}

expect "{Full { max_bytes: 9 }}" == "the index has no room for the mark within max_bytes (9)"

// A chain of prefixes is the hardest case, since each mark takes a node for just one more byte.
test "a loader stops near its limit, whatever the marks are like" {
  (max_bytes, kind) = (each(2000, 20_000), each(0..4))
  var loader = Loader.new(max_bytes)
  for n in 0..max_bytes {
    mark = match kind {
      0 => n.zero_pad(5)
      1 => n.zero_pad(5).pad_end(300, 'x')
      2 => "x".repeat(n)
      else => "x".repeat(n) + "a"
    }

    loader.add(mark, 1) catch Full(_) { break }
  }

  // The mark that's refused can have some 600 bytes.
  expect max_bytes - 600 <= loader.finish().memory().used <= max_bytes + 100
}

test "a loader stops near its limit when many large nodes are unfinished" {
  var loader = Loader.new(max_bytes: 100_000)
  for n in 0..1000 {
    // Each level has 49 leaves and then the next level, so its node is of the largest kind.
    mark = concat(["z".repeat(n / 49), [u8(n % 49)], "x".repeat(111)])
    loader.add(mark, 1) catch Full(_) { break }
  }

  expect 99_000 <= loader.finish().memory().used <= 102_000
}
