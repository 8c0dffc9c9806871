// Counts, withdraws, jumps and relabels among five million marks, each at its own number.
import shelfmark { Cursor, Index, Loader, Range, most_bytes }
import ./support/checks { check }

fn load(max_bytes: Int) -> Index {
  var loader = Loader.new(max_bytes)
  for n in 0..5_000_000 { loader.add(n.zero_pad(7), u32(n)) }
  loader.finish()
}

fn withdraw_three_million(take index: Index) {
  (narrow, wide) = (Range.prefix("12"), Range.between("0999990", "3000009"))
  check("counts", index.count(narrow) == 100_000 and index.count(wide) == 2_000_020)

  used = index.memory().used
  check("withdrawal", index.remove_range(Range.half_open("1000000", "4000000")) == 3_000_000)
  check("bytes in use", 2 * index.memory().used < used)
  check("later counts", index.count(narrow) == 0 and index.count(wide) == 10)
  check("position", index.position("4500000") == 1_500_000)

  var cursor = Cursor.new()
  check("jump", cursor.jump(index, 1_000_000) == 4_000_000)
  check("step back", cursor.previous(index) == 999_999)
}

fn relabel_million(take index: Index) {
  start = Clock.monotonic()
  for n in 1_000_000..2_000_000 {
    check("relabelling", index.relabel(n.zero_pad(7), "X{n}") == u32(n))
  }

  check("time", Clock.monotonic() - start < 30s)
  check("size", index.size() == 5_000_000)
  check("old count", index.count(Range.prefix("1")) == 0)
  check("new count", index.count(Range.prefix("X")) == 1_000_000)
  check("lookup", index.get("X1234567") == 1_234_567)
  check("position", index.position("X1234567") == 4_234_567)
}

fn main() {
  index = load(most_bytes)
  used = index.memory().used
  withdraw_three_million(copy index)
  relabel_million(index)

  // This one is so near its limit that each relabelling has to find what its withdrawal frees.
  relabel_million(load(used + used / 20))
}
