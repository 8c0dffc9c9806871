// Full indexes and loaders: what they refuse, how far they pass `max_bytes`, and the memory that
// README.md says to allow for it.

import random
import shelfmark { Full, Index, Loader, OutOfOrder, Range, Taken }
import tasks
import ./support/indexes { index_of }
import ./support/marks { padded, similar_marks }
import ./support/scans { scan }

test "a full index refuses arrivals, and still lets books move and leave" {
  var index = Index.new(max_bytes: 1000)
  for n in 0..4 { index.put(padded(n, 200), 1) }
  before = index.memory()
  expect index.put(padded(4, 200), 1) fails Full { max_bytes: 1000 }
  expect index.size() == 4 and index.get(padded(4, 200)) is none and index.memory() == before
  expect index.put(padded(3, 200), 2) == 1 and index.remove(padded(0, 200)) == 1
  expect index.put(padded(4, 200), 1) is none
}

test "a full index lets a range leave, and arrivals take its room" {
  var index = Index.new(max_bytes: 1000)
  for n in 0..4 { index.put(padded(n, 200), 1) }
  expect index.put(padded(4, 200), 1) fails Full { max_bytes: 1000 }
  expect index.remove_range(Range.half_open("001", "003")) == 2
  for n in 4..6 { expect index.put(padded(n, 200), 1) is none }
}

expect "{Full { max_bytes: 9 }}" == "the index has no room for the mark within max_bytes (9)"

test "a full index can refuse a shorter mark, or a book that has just left" {
  var index = Index.new(max_bytes: 10_000)
  for n in 0..769 { index.put("QA{n} K53", u32(n)) }
  expect index.relabel("QA16 K53", "QA16 K5") fails Full { max_bytes: 10_000 }
  expect index.remove("QA16 K53") == 16
  expect index.put("QA16 K53", 16) fails Full { max_bytes: 10_000 }
}

// It has "aaa…" to "ddd…" at 1 to 4, and no room for a fifth mark of that size.
fn full_index() -> Index {
  marks = ["a", "b", "c", "d"].map(letter => letter.repeat(200))
  var index = index_of(marks.map(mark => mark.bytes), max_bytes: 1000)
  expect index.put("e".repeat(200), 5) fails Full { max_bytes: 1000 }
  index
}

test "in a full index, a new mark can take the room of the old one" {
  var index = full_index()
  expect index.relabel("a".repeat(200), "e".repeat(200)) == 1
  expect scan(index).locations() == [2, 3, 4, 1]
}

test "a book keeps its old mark if there's no room for the new one" {
  var index = full_index()
  (old_mark, new_mark, before) = ("a".repeat(200), "e".repeat(400), index.memory())
  expect index.relabel(old_mark, new_mark) fails Full { max_bytes: 1000 }
  expect index.get(old_mark) == 1 and index.get(new_mark) is none
  expect scan(index).locations() == [1, 2, 3, 4] and index.memory() == before
}

test "room doesn't matter if the book isn't there, or the new mark is the same or taken" {
  // The long mark's node takes the index past its limit. With "a2" in its leaf, "a" frees little.
  var index = Index.new(max_bytes: 1000)
  index.put("a", 1)
  index.put("a2", 3)
  long = "b".repeat(1000 - index.memory().used)
  index.put(long, 2)
  expect index.relabel("a", "c") fails Full { max_bytes: 1000 }
  expect index.relabel("c", long + "c") is none and index.relabel("a", "a") == 1
  expect index.relabel("a", long) fails Taken { location: 2 }
}

// The index is filled until it refuses marks, so that only some relabellings have room.
test "a relabelling has room just when its arrival would, and harms no book" (seed: u64) {
  var rng = random.new(seed), index = Index.new(max_bytes: rng.between(100, 3000))
  var marks = similar_marks(edit rng, 200)
  rng.shuffle(edit marks)
  for i, mark in marks {
    _ = index.put(mark, u32(i)) catch Full(_) { none }
  }

  for new_mark in marks.filter(mark => index.get(mark) is none).first_items(30) {
    before = scan(index).books
    book = rng.choice(before) else return
    var twin = copy index
    twin.remove(book.mark)
    _ = twin.put(new_mark, book.location) catch Full(_) {
      expect index.relabel(book.mark, new_mark) fails Full { .. }
      expect scan(index).books == before
      continue
    }

    expect index.relabel(book.mark, new_mark) == book.location
    after = scan(index).books
    expect after == scan(twin).books and index.memory() == twin.memory()
    expect after.filter(other => other.mark != new_mark) == before.filter(other => other != book)
  }
}

test "an index or a loader that's limited to 0 bytes takes no book" {
  var index = Index.new(max_bytes: 0), loader = Loader.new(max_bytes: 0)
  for mark in ["A", ""] { expect index.put(mark, 1) fails Full { max_bytes: 0 } }
  expect index.remove("") is none and index.remove_range(Range.all()) == 0
  expect index.relabel("A", "B") is none
  expect loader.add("", 1) fails Full { max_bytes: 0 }
  expect loader.finish().size() == 0
}

test "a loader looks at a mark's order before its room, and forgets a mark that it refused" {
  var loader = Loader.new(max_bytes: 1000)
  loader.add("B", 1)
  expect loader.add("A".repeat(2000), 2) fails OutOfOrder { position: 1, is_repeat: false }
  expect loader.add("D".repeat(2000), 3) fails Full { max_bytes: 1000 }
  loader.add("C", 4)
  expect loader.add("C", 5) fails OutOfOrder { position: 2, is_repeat: true }
  expect scan(loader.finish()).locations() == [1, 4]
}

test "a loader keeps to its limit, and passes it on" {
  var loader = Loader.new(max_bytes: 1000)
  for n in 0..4 { loader.add(padded(n, 200), 1) }
  expect loader.add(padded(4, 200), 1) fails Full { max_bytes: 1000 }
  loader.add("004", 2)
  var index = loader.finish()
  expect index.size() == 5 and index.get("004") == 2
  expect index.put(padded(5, 200), 1) fails Full { max_bytes: 1000 }
}

// A chain of prefixes is the hardest case, since each mark takes a node for just one more byte.
test "a loader stops near its limit, whatever the marks are like" {
  (max_bytes, kind) = (each(2000, 20_000), each(0..4))
  var loader = Loader.new(max_bytes)
  for n in 0..max_bytes {
    mark = match kind {
      0 => n.zero_pad(5)
      1 => n.zero_pad(5).pad_end(300, 'x')
      2 => "x".repeat(n)
      else => "x".repeat(n) + "a"
    }

    loader.add(mark, 1) catch Full(_) { break }
  }

  // The mark that's refused can have some 600 bytes.
  expect max_bytes - 600 <= loader.finish().memory().used <= max_bytes + 100
}

test "a loader stops near its limit when many large nodes are unfinished" {
  var loader = Loader.new(max_bytes: 100_000)
  for n in 0..1000 {
    // Each level has 49 leaves and then the next level, so its node is of the largest kind.
    mark = concat(["z".repeat(n / 49), [u8(n % 49)], "x".repeat(111)])
    loader.add(mark, 1) catch Full(_) { break }
  }

  expect 99_000 <= loader.finish().memory().used <= 102_000
}

const few_nodes = 8 << 10

test "a withdrawal that joins two long paths passes the limit" {
  var index = Index.new(max_bytes: 1_050_000)
  for size in [400, 1_048_956] { index.put("x".repeat(size), 1) }
  expect index.remove("x".repeat(400)) == 1
  expect index.memory().used == 1_114_144 and index.memory().free == 1_049_472
}

test "no change passes the limit by more than a sixteenth and a few nodes" (seed: u64) {
  var rng = random.new(seed), marks = similar_marks(edit rng, 150)
  max_bytes = rng.between(0, 1 << rng.between(8, 20))
  for _ in 0..20 {
    marks.push(List.filled(rng.between(0, max_bytes), u8(rng.below(2))))
  }

  var index = Index.new(max_bytes)
  for _ in 0..400 {
    (mark, before) = (marks[rng.below(marks.size)], index.memory().used)
    if index.get(mark) is none {
      _ = index.put(mark, 1) catch Full(_) { continue }
      expect index.memory().used <= max_bytes + mark.size / 16 + few_nodes
    } else {
      if rng.below(8) == 0 { index.remove_range(Range.prefix(mark)) }
      index.remove(mark)
      expect index.memory().used <= before + before / 16
    }

    expect index.memory().used <= max_bytes + max_bytes / 16 + few_nodes
  }
}

// This is the most that's known: each of the leaf's marks gets a node, and most get a leaf too.
test "an arrival that takes a whole leaf apart needs only a few KiB" {
  var index = Index.new()
  ending = each("", "a")
  for size in 1..=64 { index.put("x".repeat(size) + ending, 1) }
  before = index.memory().used
  index.put("x".repeat(400), 1)
  expect index.memory().used <= before + 400 + few_nodes
}

// A task's limit counts the room that lists keep to grow into, so it's the larger allowance.
fn allowance(max_bytes: Size, longest: Size) -> tasks.Limits {
  tasks.Limits { memory: 2 * (max_bytes * 7 / 2 + 4 * longest + (256 << 10)) }
}

test "a full index keeps to the advised memory as freed blocks pile up" {
  max_bytes = each(2_000_000, 2_700_000)
  most_free = tasks.isolated(limits: allowance(max_bytes, 4000), () => {
    var index = Index.new(max_bytes), oldest = 0, next = 0, most = 0
    for size in [500, 1000, 2000, 4000] {
      // Each book that leaves makes room for larger ones, which can't reuse its block.
      for _ in 0..=index.size() {
        if index.size() > 0 {
          oldest += index.remove_range(Range.prefix(oldest.zero_pad(5)))
        }

        loop {
          _ = index.put(next.zero_pad(5).pad_end(size, 'x'), 1) catch Full(_) { break }
          next += 1
        }

        most = max(most, index.memory().free)
      }
    }

    index.compact()
    most
  })

  expect most_free > max_bytes * 9 / 10
}

test "so does one whose only long mark is split and joined" {
  long = "x".repeat(2_000_000)
  size = tasks.isolated(limits: allowance(2_200_000, long.size), () => {
    var index = Index.new(max_bytes: 2_200_000)
    index.put(long, 1)
    for cut in 400..100_000 by 10_000 {
      index.put(long[..cut], 2)
      index.remove(long[..cut])
    }

    index.size()
  })

  expect size == 1
}
