// Relabels a million of five million marks, each of which is at its own number.
import shelfmark { Index, Loader, Range, most_bytes }
import ./support/checks { check }

fn load(max_bytes: Int) -> Index {
  var loader = Loader.new(max_bytes)
  for n in 0..5_000_000 { loader.add(n.zero_pad(7), u32(n)) }
  loader.finish()
}

fn relabel_million(take index: Index) {
  start = Clock.monotonic()
  for n in 1_000_000..2_000_000 {
    check("relabelling", index.relabel(n.zero_pad(7), "X{n}") == u32(n))
  }

  check("time", Clock.monotonic() - start < 30s)
  check("size", index.size() == 5_000_000)
  check("old count", index.count(Range.prefix("1")) == 0)
  check("new count", index.count(Range.prefix("X")) == 1_000_000)
  check("lookup", index.get("X1234567") == 1_234_567)
  check("position", index.position("X1234567") == 4_234_567)
}

fn main() {
  index = load(most_bytes)
  used = index.memory().used
  relabel_million(index)

  // This one is so near its limit that each relabelling has to find what its withdrawal frees.
  relabel_million(load(used + used / 20))
}
